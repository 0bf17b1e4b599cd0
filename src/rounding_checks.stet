// The close checks, which every rounded cap has to pass. Each fails with the Harm that it finds.
part of rounding

// Measuring to this share of the length takes a tenth of the time of the closest measurement.
const reported_share = 1e-8

// Accepts a rounded curve only if it keeps the rules, and then measures it and finds its notches.
fn accept_as_fit(request: Request, armhole: Length, curve: Spline, places: Places) -> Fit {
  proved require identical(armhole, fitting.length_of_all(request.armhole))
  claim if succeeds {
    identical(result.cap, curve) and is_sound_rounding(request, result, places)
  }

  claim if fails harm { harm is :notches_meet or breaks_rule(request, curve) }

  length = check_rules_closely(request, armhole, curve)
  measured = Measured { cap: curve, height: cap.height(curve), length, armhole }
  fit = fitting.marked_out(request, measured) catch _ { fail Harm.notches_meet }
  check_notches_apart(fit, places)
  fit
}

// Returns the curve's length, if it keeps the rules.
fn check_rules_closely(request: Request, armhole: Length, curve: Spline) -> Length {
  proved require identical(armhole, fitting.length_of_all(request.armhole))
  claim if succeeds {
    keeps_rules(request, curve) and identical(result, arc_length.measure(curve))
  }

  claim if fails { breaks_rule(request, curve) }

  check_ends(request, curve)
  length = check_length(request, armhole, curve)
  check_height(request, curve, length)
  check_no_crossing(curve)
  if not (request.notches.reach() < length.low) { fail Harm.notches_meet }

  length
}

fn check_ends(request: Request, curve: Spline) {
  if curve.start() != request.cap.start() { fail Harm.moves_end(request.cap.start()) }
  if curve.end() != request.cap.end() { fail Harm.moves_end(request.cap.end()) }
}

// Returns the curve's length. It's only measured closely if it could be within the tolerance.
fn check_length(request: Request, armhole: Length, curve: Spline) -> Length {
  if fails_rough_length_check(request, armhole, curve) {
    rough = arc_length.measure(curve, within: request.longest(armhole) * reported_share)
    fail Harm.misses_length(request.error_of(rough, armhole).estimate)
  }

  length = arc_length.measure(curve)
  error = request.error_of(length, armhole)
  if not error.is_surely_within(request.tolerance) { fail Harm.misses_length(error.estimate) }

  length
}

fn check_height(request: Request, curve: Spline, length: Length) {
  (height, range) = (cap.height(curve), request.cap_height)
  margin = length.high * noise.share
  if not (height - range.max <= margin) { fail Harm.too_high(height - range.max) }
  if not (range.min - height <= margin) { fail Harm.too_low(range.min - height) }
}

fn check_no_crossing(curve: Spline) {
  if crossing.find(curve) is some(near) { fail Harm.crosses(near) }
}

fn check_notches_apart(fit: Fit, places: Places) {
  (front, back) = (rounded_point(fit.front_notch, places), rounded_point(fit.back_notch, places))
  middle = fit.shoulder_notch.map(notch => rounded_point(notch, places))
  if front == back or middle == front or middle == back { fail Harm.notches_meet }
}
