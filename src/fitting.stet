// Fits a cap to its armhole. The search proposes a height, and the curve at that height is then
// measured again, as closely as it can be, before it's accepted.
part fitting_rules

import ./arc_length { Length }
import ./cap { Draft }
import ./crossing
import ./noise
import ./refusal { Miss, Refusal, Seam }
import ./request { Distance, Notches, Request }
import ./search
import ./shoulder
import ./spline { Point, Spline }

// A cap with all of its notches and figures.
pub data Fit {
  cap: Spline,
  height: F64,
  front_notch: Point,
  back_notch: Point,
  shoulder_notch: Point?,  // There's one just when the pattern has a shoulder.
  armhole_length: F64,
  cap_length: F64,
  error: F64,  // This is the cap's length, less the armhole's and the ease.
}

// A curve that has passed its checks, and what they measured. `marked_out` makes a Fit of it.
pub data Measured { cap: Spline, height: F64, length: Length, armhole: Length }

// The search aims well inside the tolerance, which leaves room for its own quick measurements.
pub const share_of_tolerance = 0.1

type Fallback =
  | off_by(share: F64)  // The cap is too long by this share of the tolerance.
  | as_drawn            // The height is the draft's, or the allowed one that's nearest to it.
  | just_past_notches   // The cap is just long enough to have seam between its notches.

// If the nearest cap can't be used, these are tried in turn.
//
// A fold that a stretch makes only gets worse as the stretch goes on, and the draft has none. So if
// any height fits, then so does the one that's nearest to the draft's, of those that the range, the
// tolerance and the notches allow. That's always one of the last four.
const fallbacks: List<Fallback> = [
  :off_by(0),
  :off_by(0.5),
  :off_by(-0.5),
  :off_by(1),
  :off_by(-1),
  :as_drawn,
  :just_past_notches,
]

// The square of anything much narrower would be lost.
const smallest_width = 1e-100

pub fn fit(request: Request) -> Fit {
  // The cap is the user's own draft, stretched to the height that's reported.
  claim if succeeds { identical(result.cap, draft_at(request, result.height)) }

  // The cap measures the armhole plus the ease, wherever in their bounds the true lengths are.
  claim if succeeds {
    is_surely_within(request, arc_length.measure(result.cap), length_of_all(request.armhole))
  }

  // The figures that are reported come from those same measurements.
  claim if succeeds { has_true_figures(request, result) }

  // The width is kept, and the height is an allowed one.
  claim if succeeds {
    identical(result.cap.start(), request.cap.start())
      and identical(result.cap.end(), request.cap.end())
      and request.cap_height.min <= result.height <= request.cap_height.max
  }

  // The curve really has the height that's reported, but for noise.
  claim if succeeds { has_height(result.cap, result.height) }

  // Each notch is walked to along the fitted cap.
  claim if succeeds { has_true_notches(request, result) }

  // There's seam between the notches, on both of the edges that are sewn together.
  claim if succeeds {
    has_room(request.notches, arc_length.measure(result.cap))
      and has_room(request.notches, length_of_all(request.armhole))
  }

  // No crossing is found in the cap, or in any piece of the armhole.
  claim if succeeds { crossing.find(result.cap) is none }
  claim if succeeds {
    every piece in request.armhole { crossing.find(piece) is none }
  }

  // A cap is only blamed if nothing is wrong with the pattern as it's drawn.
  claim if succeeds or (fails refusal and refusal.is_for_one_cap()) { is_sound(request) }

  // The cap or the refusal is the one that `reshape` gives, unless the shoulder is refused.
  claim if reshape(request) fails refusal { fails told and identical(told, refusal) }
  claim if reshape(request) returns found {
    (length, armhole) = (found.length.estimate(), found.armhole.estimate())
    if shoulder.notch(request, found.cap, length, armhole) fails refusal {
      fails told and identical(told, refusal)
    } else {
      succeeds and identical(result.cap, found.cap)
    }
  }

  marked_out(request, reshape(request))
}

// Finds the height. The shoulder has no say in that.
fn reshape(request: Request) -> Measured {
  claim if succeeds {
    is_fitting_draft(request, result) and is_allowed(request, result.height)
  }

  // A refusal's reason is true, and so are the figures and places that it gives.
  claim if fails refusal {
    is_true_of_pattern(request, refusal)
      or is_true_of_cap(request, nearest_height(request, length_of_all(request.armhole)), refusal)
  }

  // A cap is only blamed if nothing is wrong with the pattern as it's drawn.
  claim if succeeds or (fails refusal and refusal.is_for_one_cap()) { is_sound(request) }

  // A sound pattern is never refused if the height that the search finds passes the checks.
  claim if is_sound(request)
      and fits_at(request, nearest_height(request, length_of_all(request.armhole))) {
    succeeds
  }

  // Nor is it refused for a fold or for its notches until the rest of the tolerance has been tried.
  claim if fails refusal {
    armhole = length_of_all(request.armhole)
    longest = armhole.high + request.ease + request.tolerance
    if refusal is :fit_crosses(_, _)
        or (refusal is :notches_overlap(:cap, reach, _) and reach < longest) {
      not fits_at(request, fallback_height(request, armhole, :as_drawn))
        and not fits_at(request, fallback_height(request, armhole, :just_past_notches))
        and every share in [0.0, 0.5, -0.5, 1.0, -1.0] {
          not fits_at(request, fallback_height(request, armhole, :off_by(share)))
        }
    }
  }

  // If the draft fits at the height that it's drawn at, no other height's fold gets it refused.
  claim if fails refusal {
    drawn = cap.height(request.cap)
    if refusal is :fit_crosses(_, _) and is_allowed(request, drawn) { not fits_at(request, drawn) }
  }

  check_armhole(request.armhole)
  armhole = armhole_length(request.armhole)
  check_notches(request.notches, :armhole, armhole)
  check_draft(request.cap)

  reshape_to(request, armhole, nearest_height(request, armhole)) catch refusal {
    if not may_another_length_fit(request, armhole, refusal) { fail refusal }
    first_fallback(request, armhole) else fail refusal
  }
}

fn first_fallback(request: Request, armhole: Length) -> Measured? {
  proved require identical(armhole, length_of_all(request.armhole))
  claim if result is some(found) {
    is_fitting_draft(request, found) and is_allowed(request, found.height)
  }

  claim if result is none {
    every fallback in fallbacks {
      not fits_at(request, fallback_height(request, armhole, fallback))
    }
  }

  for fallback in fallbacks {
    return reshape_to(request, armhole, fallback_height(request, armhole, fallback)) catch _ {
      continue
    }
  }

  none
}

// Another length within the tolerance may open a fold, or leave room for the notches.
fn may_another_length_fit(request: Request, armhole: Length, refusal: Refusal) -> Bool {
  refusal is :fit_crosses(_, _)
    or (refusal is :notches_overlap(_, reach, _) and reach < request.longest(armhole))
}

// Reshapes the draft to one height, and accepts the result only if it passes every check.
fn reshape_to(request: Request, armhole: Length, height: F64) -> Measured {
  proved require identical(armhole, length_of_all(request.armhole))
  claim succeeds == fits_at(request, height)
  claim if succeeds {
    is_fitting_draft(request, result) and identical(result.height, height)
  }

  claim if fails refusal { is_true_of_cap(request, height, refusal) }

  curve = Draft(request.cap).at(height)
  length = arc_length.measure(curve)

  // Far from the origin, coordinates can be too coarse to hold the height that was chosen. This
  // comes first, since the length of such a curve says nothing about that height.
  is_at_height = (cap.height(curve) - height).abs() <= length.high * noise.share
  if not is_at_height { fail Refusal.too_far_from_origin(height) }

  check_length(request, height, length, armhole)
  check_notches(request.notches, :cap, length)

  // A stretch can't make a crossing, but it can press two parts of the curve together.
  if crossing.find(curve) is some(near) { fail Refusal.fit_crosses(height, near) }

  Measured { cap: curve, height, length, armhole }
}

// Gives a curve its notches and figures. It's refused if its shoulder isn't between the other two.
pub fn marked_out(request: Request, measured: Measured) -> Fit {
  curve = measured.cap
  (cap_length, armhole_length) = (measured.length.estimate(), measured.armhole.estimate())
  shoulder_notch = shoulder.notch(request, curve, cap_length, armhole_length)
  Fit {
    cap: curve,
    height: measured.height,
    front_notch: mark(curve, request.notches.front),
    back_notch: mark(curve.reversed(), request.notches.back),
    shoulder_notch,
    armhole_length,
    cap_length,
    error: request.error_of(measured.length, measured.armhole).estimate,
  }
}

fn check_armhole(pieces: [Spline]) {
  claim if succeeds {
    every piece in pieces { crossing.find(piece) is none }
  }

  claim if fails refusal {
    refusal is :armhole_crosses(index, near)
      and index < pieces.size
      and identical(crossing.find(pieces[index]), some(near))
  }

  for index, piece in pieces {
    if crossing.find(piece) is some(near) { fail Refusal.armhole_crosses(index, near) }
  }
}

pub fn armhole_length(pieces: [Spline]) -> Length {
  claim identical(result, length_of_all(pieces))

  arc_length.measure_all(pieces)
}

fn check_draft(draft: Spline) {
  if cap.width(draft) < smallest_width { fail Refusal.no_width }
  if cap.height(draft) <= cap.width(draft) * noise.share { fail Refusal.flat_draft }
  if crossing.find(draft) is some(near) { fail Refusal.draft_crosses(near) }
}

fn nearest_height(request: Request, armhole: Length) -> F64 {
  claim is_nearest(request, result, armhole.estimate() + request.ease, request.tolerance * 0.1)

  height_for(request, request.target(armhole), request.tolerance * share_of_tolerance)
}

// Each search stops a little inside its limit, so that its own error can't take the cap past that.
fn fallback_height(request: Request, armhole: Length, fallback: Fallback) -> F64 {
  claim is_allowed(request, result)
  claim if fallback is :as_drawn and is_allowed(request, cap.height(request.cap)) {
    identical(result, cap.height(request.cap))
  }

  // The others go by the length that they name, to within a few billionths.
  claim if fallback is :off_by(share) {
    aim = (armhole.high + max(request.ease + request.tolerance, 0)) * 1e-9
    error = max(request.tolerance - 3 * aim, 0) * share
    is_nearest(request, result, armhole.estimate() + request.ease + error, aim)
  }

  claim if fallback is :just_past_notches {
    reach = request.notches.front + request.notches.back
    is_nearest(request, result, reach + 3 * (reach * 1e-9), reach * 1e-9)
  }

  match fallback {
    :off_by(share) => {
      aim = (armhole.high + max(request.ease + request.tolerance, 0)) * noise.share
      slack = max(request.tolerance - 3 * aim, 0)
      height_for(request, request.target(armhole) + slack * share, aim)
    }
    :as_drawn => {
      (drawn, range) = (cap.height(request.cap), request.cap_height)
      if drawn > range.max { range.max } else if drawn >= range.min { drawn } else { range.min }
    }
    :just_past_notches => {
      reach = request.notches.reach()
      aim = reach * noise.share
      height_for(request, reach + 3 * aim, aim)
    }
  }
}

// Returns the allowed height at which the cap comes nearest to the target length, or within `aim`.
pub fn height_for(request: Request, target: F64, aim: F64) -> F64 {
  claim is_nearest(request, result, target, aim)

  draft = Draft(request.cap)
  search.best_height(request.cap_height, aim, tried => {
    arc_length.measure(draft.at(tried), within: aim).estimate() - target
  })
}

// Passes only if the cap fits wherever in their bounds the two true lengths are, and calls it too
// short or too long only if it surely is.
fn check_length(request: Request, height: F64, length: Length, armhole: Length) {
  error = request.error_of(length, armhole)
  if error.is_surely_within(request.tolerance) { return }

  miss = Miss { height, length: length.estimate(), target: request.target(armhole) }
  if height == request.cap_height.max and error.most < 0 {
    if error.most < -request.tolerance { fail Refusal.too_short(miss) }
    fail Refusal.too_close_to_call(miss)
  }

  if height == request.cap_height.min and error.least > 0 {
    if error.least > request.tolerance { fail Refusal.too_long(miss) }
    fail Refusal.too_close_to_call(miss)
  }

  fail Refusal.beyond_precision
}

fn check_notches(notches: Notches, seam: Seam, length: Length) {
  reach = notches.reach()
  if not (reach < length.low) { fail Refusal.notches_overlap(seam, reach, length.estimate()) }
}

fn mark(curve: Spline, distance: Distance) -> Point {
  arc_length.point_along(curve, distance)
    else panic("a notch that was checked is past the cap's end")
}
