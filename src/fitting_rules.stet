// The terms that the claims on a fit are written in. They don't call the checks in fitting.stet or
// read its limits, so that a slip there can't change them too.
part of fitting

// Every piece counts, once.
pub spec fn length_of_all(pieces: [Spline]) -> Length {
  arc_length.total(pieces.map(piece => arc_length.measure(piece)))
}

pub spec fn draft_at(request: Request, height: F64) -> Spline {
  cap.stretched(request.cap, height / cap.height(request.cap))
}

spec fn has_height(curve: Spline, height: F64) -> Bool {
  (cap.height(curve) - height).abs() <= arc_length.measure(curve).high * 1e-9
}

pub spec fn has_room(notches: Notches, seam: Length) -> Bool {
  notches.front + notches.back < seam.low
}

pub spec fn is_surely_within(request: Request, length: Length, armhole: Length) -> Bool {
  length.low - armhole.high - request.ease >= -request.tolerance
    and length.high - armhole.low - request.ease <= request.tolerance
}

pub spec fn has_true_figures(request: Request, fitted: Fit) -> Bool {
  identical(fitted.cap_length, arc_length.measure(fitted.cap).estimate())
    and identical(fitted.armhole_length, length_of_all(request.armhole).estimate())
    and identical(fitted.error, fitted.cap_length - fitted.armhole_length - request.ease)
}

pub spec fn has_true_notches(request: Request, fitted: Fit) -> Bool {
  front = arc_length.point_along(fitted.cap, request.notches.front)
  back = arc_length.point_along(fitted.cap.reversed(), request.notches.back)
  identical(front, some(fitted.front_notch))
    and identical(back, some(fitted.back_notch))
    and shoulder.notch(request, fitted.cap, fitted.cap_length, fitted.armhole_length) returns notch
    and identical(notch, fitted.shoulder_notch)
}

// Nothing is wrong with the pattern as it was drawn.
pub spec fn is_sound(request: Request) -> Bool {
  not (cap.width(request.cap) < 1e-100)
    and not (cap.height(request.cap) <= cap.width(request.cap) * 1e-9)
    and crossing.find(request.cap) is none
    and has_room(request.notches, length_of_all(request.armhole))
    and every piece in request.armhole { crossing.find(piece) is none }
}

spec fn fits_at(request: Request, height: F64) -> Bool {
  curve = draft_at(request, height)
  length = arc_length.measure(curve)
  has_height(curve, height)
    and is_surely_within(request, length, length_of_all(request.armhole))
    and has_room(request.notches, length)
    and crossing.find(curve) is none
}

// It's the draft at a height that fits, and the lengths that come with it are its own.
spec fn is_fitting_draft(request: Request, found: Measured) -> Bool {
  fits_at(request, found.height)
    and identical(found.cap, draft_at(request, found.height))
    and identical(found.length, arc_length.measure(found.cap))
    and identical(found.armhole, length_of_all(request.armhole))
}

pub spec fn is_allowed(request: Request, height: F64) -> Bool {
  request.cap_height.min <= height <= request.cap_height.max
}

// How much longer than the target the cap is at a height, by a measurement that's good to `aim`.
spec fn excess_at(request: Request, height: F64, target: F64, aim: F64) -> F64 {
  arc_length.measure(draft_at(request, height), within: aim).estimate() - target
}

// The height is within `aim` of the target length, or is the end of the range that the target is
// beyond, or is the first float at which the cap stops being too short.
spec fn is_nearest(request: Request, height: F64, target: F64, aim: F64) -> Bool {
  excess = excess_at(request, height, target, aim)
  is_allowed(request, height)
    and (excess.abs() <= aim
      or (height == request.cap_height.min and excess >= 0)
      or (height == request.cap_height.max and excess <= 0)
      or any below: F64 {
        search.is_next_to(below, height)
          and not (excess_at(request, below, target, aim) >= 0)
          and not (excess < 0)
      })
}

// The refusal is for something that's wrong with the pattern as it was drawn.
spec fn is_true_of_pattern(request: Request, refusal: Refusal) -> Bool {
  match refusal {
    :no_width => cap.width(request.cap) < 1e-100
    :flat_draft => cap.height(request.cap) <= cap.width(request.cap) * 1e-9
    :draft_crosses(near) => identical(crossing.find(request.cap), some(near))
    :armhole_crosses(index, near) =>
      index < request.armhole.size and identical(crossing.find(request.armhole[index]), some(near))
    :notches_overlap(:armhole, reach, length) =>
      is_true_overlap(request.notches, length_of_all(request.armhole), reach, length)
    else => false
  }
}

// The refusal is for something that's wrong with the cap at this height.
spec fn is_true_of_cap(request: Request, height: F64, refusal: Refusal) -> Bool {
  curve = draft_at(request, height)
  length = arc_length.measure(curve)
  armhole = length_of_all(request.armhole)
  miss = Miss { height, length: length.estimate(), target: armhole.estimate() + request.ease }

  // The cap is too long by an amount that's between these two.
  least = length.low - armhole.high - request.ease
  most = length.high - armhole.low - request.ease
  is_short_at_greatest = height == request.cap_height.max and most < 0
  is_long_at_least = height == request.cap_height.min and least > 0
  is_within = is_surely_within(request, length, armhole)

  if not has_height(curve, height) {
    return refusal is :too_far_from_origin(told) and identical(told, height)
  }

  match refusal {
    :too_short(told) => identical(told, miss) and is_short_at_greatest and most < -request.tolerance
    :too_long(told) => identical(told, miss) and is_long_at_least and least > request.tolerance
    :too_close_to_call(told) => identical(told, miss)
      and not is_within
      and ((is_short_at_greatest and most >= -request.tolerance)
        or (is_long_at_least and least <= request.tolerance))
    :beyond_precision => not (is_within or is_short_at_greatest or is_long_at_least)
    :notches_overlap(:cap, reach, told) =>
      is_within and is_true_overlap(request.notches, length, reach, told)
    :fit_crosses(told, near) =>
      is_within and identical(told, height) and identical(crossing.find(curve), some(near))
    else => false
  }
}

spec fn is_true_overlap(notches: Notches, seam: Length, reach: F64, length: F64) -> Bool {
  not has_room(notches, seam)
    and identical(reach, notches.front + notches.back)
    and identical(length, seam.estimate())
}
