// The close checks, which every rounded cap has to pass. Each fails with the Harm that it finds.
part of rounding

// Measuring to this share of the length takes a tenth of the time of the closest measurement.
const reported_share = 1e-8

// Accepts a rounded curve only if it keeps the rules, and then measures it and finds its notches.
fn checked(request: Request, armhole: Length, curve: Spline, places: Places) -> Fit {
  proved require identical(armhole, fitting.length_of_all(request.armhole))
  claim if succeeds {
    identical(result.cap, curve) and is_sound_rounding(request, result, places)
  }

  claim if fails harm { harm is :notches_meet or breaks_rule(request, curve) }

  length = check_cap(request, armhole, curve)

  measured = Measured { cap: curve, height: cap.height(curve), length, armhole }
  fit = fitting.marked_out(request, measured) catch _ { fail Harm.notches_meet }

  (front, back) = (rounded_point(fit.front_notch, places), rounded_point(fit.back_notch, places))
  middle = fit.shoulder_notch.map(notch => rounded_point(notch, places))
  if front == back or middle == front or middle == back { fail Harm.notches_meet }

  fit
}

// Returns the curve's length, if it keeps the rules.
fn check_cap(request: Request, armhole: Length, curve: Spline) -> Length {
  proved require identical(armhole, fitting.length_of_all(request.armhole))
  claim if succeeds {
    keeps_rules(request, curve) and identical(result, arc_length.measure(curve))
  }

  claim if fails { breaks_rule(request, curve) }

  check_ends(request, curve)
  if is_plainly_off(request, armhole, curve) {
    rough = arc_length.measure(curve, within: request.longest(armhole) * reported_share)
    fail Harm.misses_length(request.error_of(rough, armhole).estimate)
  }

  length = arc_length.measure(curve)
  error = request.error_of(length, armhole)
  if not error.is_surely_within(request.tolerance) { fail Harm.misses_length(error.estimate) }

  check_shape(request, curve, length)
  if not (request.notches.reach() < length.low) { fail Harm.notches_meet }

  length
}

fn check_ends(request: Request, curve: Spline) {
  if curve.start() != request.cap.start() { fail Harm.moves_end(request.cap.start()) }
  if curve.end() != request.cap.end() { fail Harm.moves_end(request.cap.end()) }
}

fn check_shape(request: Request, curve: Spline, length: Length) {
  (height, range) = (cap.height(curve), request.cap_height)
  margin = length.high * noise.share
  if not (height - range.max <= margin) { fail Harm.too_high(height - range.max) }
  if not (range.min - height <= margin) { fail Harm.too_low(range.min - height) }

  if crossing.find(curve) is some(near) { fail Harm.crosses(near) }
}
