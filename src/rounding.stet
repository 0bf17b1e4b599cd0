// Rounds a fitted cap's points. That moves the curve, so it has to pass a fit's checks again.
part rounding_heights

import math
import ./arc_length { Length }
import ./cap { Draft }
import ./crossing
import ./decimals { Places }
import ./fitting { Fit, Measured }
import ./noise
import ./refusal { Harm, Refusal }
import ./request { HeightRange, Request }
import ./search
import ./spline { Point, Spline }

// These shares of the length take a hundredth and a tenth of the time of the closest measurement.
const finest_rough_share = 1e-6
const reported_share = 1e-8

// Checking a cap closely takes as long as all the rest of a fit. So the caps that get that far may
// only have this many segments between them, counting the armhole's, though there's always one.
const segments_to_check = 4000

// Rounds the cap of `exact`, or if that would spoil it, the draft at a height that's found to
// survive. The figures and notches are the rounded cap's, and are only rounded as they're written.
pub fn round(request: Request, exact: Fit, places: Places) -> Fit {
  claim if succeeds { is_sound_rounding(request, result, places) }

  // What's rounded is the fit that was given, or the draft at another allowed height.
  spec plain = rounded_curve(exact.cap, places)
  claim if succeeds {
    identical(result.cap, plain) or is_rounded_draft(request, result.cap, places)
  }

  // If the fit survives rounding, it's the one that's used.
  claim if checked(request, fitting.length_of_all(request.armhole), plain, places) succeeds {
    succeeds and identical(result.cap, plain)
  }

  // But for its notches, a cap is only refused if rounding it does break a rule.
  claim if fails refusal {
    refusal is :too_few_places(_, harm) and (harm is :notches_meet or breaks_rule(request, plain))
  }

  armhole = fitting.armhole_length(request.armhole)
  checked(request, armhole, rounded_curve(exact.cap, places), places) catch harm {
    at_another_height(request, armhole, places) else fail Refusal.too_few_places(places, harm)
  }
}

// Looks for a rounded cap that keeps the rules, though the first cap met with this `refusal`.
pub fn round_despite(request: Request, refusal: Refusal, places: Places) -> Fit? {
  claim if result is some(fit) {
    refusal.is_for_one_cap()
      and is_sound_rounding(request, fit, places)
      and is_rounded_draft(request, fit.cap, places)
  }

  if not refusal.is_for_one_cap() { return none }

  // No two caps that fit have their shoulders farther apart than this.
  leeway = 2 * request.tolerance
  if refusal is :shoulder_outside(_, distance, front, back)
      and not (front - leeway <= distance <= back + leeway) {
    return none
  }

  at_another_height(request, fitting.armhole_length(request.armhole), places)
}

fn at_another_height(request: Request, armhole: Length, places: Places) -> Fit? {
  proved require identical(armhole, fitting.length_of_all(request.armhole))
  claim if result is some(fit) {
    is_sound_rounding(request, fit, places) and is_rounded_draft(request, fit.cap, places)
  }

  // The ends are the same at every height.
  check_ends(request, rounded_curve(request.cap, places)) catch _ { return none }

  segment_count = request.cap.segments().size + request.armhole.sum(piece => piece.segments().size)
  draft = Draft(request.cap)
  var tried = List<Spline>()
  for height in heights_to_try(request, armhole, places) {
    if tried.size >= max(segments_to_check / segment_count, 1) { break }

    curve = rounded_curve(draft.at(height), places)
    if tried.has(curve) or is_plainly_spoiled(request, armhole, curve) { continue }

    tried.push(curve)
    return checked(request, armhole, curve, places) catch _ { continue }
  }

  none
}

// Rules out most caps without measuring them closely.
fn is_plainly_spoiled(request: Request, armhole: Length, curve: Spline) -> Bool {
  if is_plainly_off(request, armhole, curve) { return true }

  length = arc_length.measure(curve, within: request.longest(armhole) * finest_rough_share)
  check_shape(request, curve, length) catch _ { return true }
  length.high <= request.notches.reach()
}

// Rounding makes a cap of many segments jagged, and so slow to measure closely. Rough bounds are
// usually enough to show that it's too long or too short.
fn is_plainly_off(request: Request, armhole: Length, curve: Spline) -> Bool {
  claim if result { is_surely_off(request, armhole, curve) }

  for share in [1e-2, 1e-4, finest_rough_share] {
    length = arc_length.measure(curve, within: request.longest(armhole) * share)
    if request.error_of(length, armhole).is_surely_beyond(request.tolerance) { return true }
  }

  false
}

// Accepts a rounded curve only if it keeps the rules, and then measures it and finds its notches.
fn checked(request: Request, armhole: Length, curve: Spline, places: Places) -> Fit {
  proved require identical(armhole, fitting.length_of_all(request.armhole))
  claim if succeeds {
    identical(result.cap, curve) and is_sound_rounding(request, result, places)
  }

  claim if fails harm { harm is :notches_meet or breaks_rule(request, curve) }

  length = check_cap(request, armhole, curve)

  measured = Measured { cap: curve, height: cap.height(curve), length, armhole }
  fit = fitting.marked_out(request, measured) catch _ { fail Harm.notches_meet }

  (front, back) = (rounded_point(fit.front_notch, places), rounded_point(fit.back_notch, places))
  middle = fit.shoulder_notch.map(notch => rounded_point(notch, places))
  if front == back or middle == front or middle == back { fail Harm.notches_meet }

  fit
}

// Returns the curve's length, if it keeps the rules.
fn check_cap(request: Request, armhole: Length, curve: Spline) -> Length {
  proved require identical(armhole, fitting.length_of_all(request.armhole))
  claim if succeeds {
    keeps_rules(request, curve) and identical(result, arc_length.measure(curve))
  }

  claim if fails { breaks_rule(request, curve) }

  check_ends(request, curve)
  if is_plainly_off(request, armhole, curve) {
    rough = arc_length.measure(curve, within: request.longest(armhole) * reported_share)
    fail Harm.misses_length(request.error_of(rough, armhole).estimate)
  }

  length = arc_length.measure(curve)
  error = request.error_of(length, armhole)
  if not error.is_surely_within(request.tolerance) { fail Harm.misses_length(error.estimate) }

  check_shape(request, curve, length)
  if not (request.notches.reach() < length.low) { fail Harm.notches_meet }

  length
}

fn check_ends(request: Request, curve: Spline) {
  if curve.start() != request.cap.start() { fail Harm.moves_end(request.cap.start()) }
  if curve.end() != request.cap.end() { fail Harm.moves_end(request.cap.end()) }
}

fn check_shape(request: Request, curve: Spline, length: Length) {
  (height, range) = (cap.height(curve), request.cap_height)
  margin = length.high * noise.share
  if not (height - range.max <= margin) { fail Harm.too_high(height - range.max) }
  if not (range.min - height <= margin) { fail Harm.too_low(range.min - height) }

  if crossing.find(curve) is some(near) { fail Harm.crosses(near) }
}

fn rounded_curve(curve: Spline, places: Places) -> Spline {
  Spline { points: curve.points.map(point => rounded_point(point, places)) }
}

fn rounded_point(point: Point, places: Places) -> Point {
  point.map(number => decimals.rounded(number, places))
}

// Rounding hasn't cost the cap its fit, or put two notches on one point. The figures and the
// notches are found on the cap that they come with, so the sheet's marks start on the seam.
spec fn is_sound_rounding(request: Request, fit: Fit, places: Places) -> Bool {
  keeps_rules(request, fit.cap)
    and has_notches_apart(fit, places)
    and has_own_figures(request, fit)
    and fitting.has_true_notches(request, fit)
}

spec fn keeps_rules(request: Request, curve: Spline) -> Bool {
  length = arc_length.measure(curve)
  curve.start() == request.cap.start()
    and curve.end() == request.cap.end()
    and fitting.is_surely_within(request, length, fitting.length_of_all(request.armhole))
    and cap.height(curve) - request.cap_height.max <= length.high * 1e-9
    and request.cap_height.min - cap.height(curve) <= length.high * 1e-9
    and crossing.find(curve) is none
    and fitting.has_room(request.notches, length)
}

spec fn breaks_rule(request: Request, curve: Spline) -> Bool {
  not keeps_rules(request, curve)
    or is_surely_off(request, fitting.length_of_all(request.armhole), curve)
}

// However roughly a curve is measured, its length is between the bounds.
spec fn is_surely_off(request: Request, armhole: Length, curve: Spline) -> Bool {
  any within: F64 {
    length = arc_length.measure(curve, within)
    length.high - armhole.low - request.ease < -request.tolerance
      or length.low - armhole.high - request.ease > request.tolerance
  }
}

spec fn has_own_figures(request: Request, fit: Fit) -> Bool {
  identical(fit.height, cap.height(fit.cap)) and fitting.has_true_figures(request, fit)
}

spec fn has_notches_apart(fit: Fit, places: Places) -> Bool {
  front = rounded_point(fit.front_notch, places)
  back = rounded_point(fit.back_notch, places)
  front != back
    and if fit.shoulder_notch is some(notch) {
      rounded_point(notch, places) != front and rounded_point(notch, places) != back
    }
}

spec fn is_rounded_draft(request: Request, curve: Spline, places: Places) -> Bool {
  any height: F64 {
    fitting.is_allowed(request, height)
      and identical(curve, rounded_curve(fitting.draft_at(request, height), places))
  }
}
