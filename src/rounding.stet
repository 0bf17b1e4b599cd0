// Finds the cap to print with --places. Rounding moves a curve, so it has to pass a fit's checks
// again. If the fit's rounding doesn't, or there's no fit, the draft is rounded at other heights.
part rounding_checks, rounding_heights, rounding_rules, rounding_sieve

import math
import ./arc_length { Length }
import ./cap { Draft }
import ./crossing
import ./decimals { Places, rounded_curve, rounded_point }
import ./fitting { Fit, Measured }
import ./noise
import ./refusal { Harm, Refusal }
import ./request { HeightRange, Request }
import ./search
import ./shoulder
import ./spline { Point, Spline }

// Checking a cap closely takes as long as all the rest of a fit. So the caps that get that far may
// only have this many segments between them, counting the armhole's, though there's always one.
const segments_to_check = 4000

// Rounds the cap of `exact`, or if that would spoil it, the draft at a height that's found to
// survive. The figures and notches are the rounded cap's, and are only rounded as they're written.
pub fn round(request: Request, exact: Fit, places: Places) -> Fit {
  claim if succeeds { is_sound_rounding(request, result, places) }

  // What's rounded is the fit that was given, or the draft at another allowed height.
  spec plain = rounded_curve(exact.cap, places)
  claim if succeeds {
    identical(result.cap, plain) or is_rounded_draft(request, result.cap, places)
  }

  // If the fit survives rounding, it's the one that's used.
  claim if accept_as_fit(request, fitting.length_of_all(request.armhole), plain, places) succeeds {
    succeeds and identical(result.cap, plain)
  }

  // But for its notches, a cap is only refused if rounding it does break a rule.
  claim if fails refusal {
    refusal is :too_few_places(_, harm) and (harm is :notches_meet or breaks_rule(request, plain))
  }

  armhole = fitting.armhole_length(request.armhole)
  accept_as_fit(request, armhole, rounded_curve(exact.cap, places), places) catch harm {
    at_another_height(request, armhole, places) else fail Refusal.too_few_places(places, harm)
  }
}

// Looks for a rounded cap that keeps the rules, though the first cap met with this `refusal`.
pub fn round_despite(request: Request, refusal: Refusal, places: Places) -> Fit? {
  claim if result is some(fit) {
    refusal.is_for_one_cap()
      and is_sound_rounding(request, fit, places)
      and is_rounded_draft(request, fit.cap, places)
  }

  if not may_another_cap_escape(request, refusal) { return none }
  at_another_height(request, fitting.armhole_length(request.armhole), places)
}

fn may_another_cap_escape(request: Request, refusal: Refusal) -> Bool {
  match refusal {
    :shoulder_outside(:cap, distance, front, back) =>
      shoulder.may_another_cap_clear(request, distance, front, back)
    else => refusal.is_for_one_cap()
  }
}

fn at_another_height(request: Request, armhole: Length, places: Places) -> Fit? {
  proved require identical(armhole, fitting.length_of_all(request.armhole))
  claim if result is some(fit) {
    is_sound_rounding(request, fit, places) and is_rounded_draft(request, fit.cap, places)
  }

  // The ends are the same at every height.
  check_ends(request, rounded_curve(request.cap, places)) catch _ { return none }

  segment_count = request.cap.segments().size + request.armhole.sum(piece => piece.segments().size)
  draft = Draft(request.cap)
  var tried = List<Spline>()
  for height in heights_to_try(request, armhole, places) {
    if tried.size >= max(segments_to_check / segment_count, 1) { break }

    curve = rounded_curve(draft.at(height), places)
    if tried.has(curve) or fails_rough_checks(request, armhole, curve) { continue }

    tried.push(curve)
    return accept_as_fit(request, armhole, curve, places) catch _ { continue }
  }

  none
}
