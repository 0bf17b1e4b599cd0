// Quick checks, by rough measurements. They can rule a rounded cap out, but never accept one.
part of rounding

// Measuring to this share of the length takes a hundredth of the time of the closest measurement.
const finest_rough_share = 1e-6

// Most of the caps that the search tries stop here.
fn fails_rough_checks(request: Request, armhole: Length, curve: Spline) -> Bool {
  if fails_rough_length_check(request, armhole, curve) { return true }

  length = arc_length.measure(curve, within: request.longest(armhole) * finest_rough_share)
  check_height(request, curve, length) catch _ { return true }
  check_no_crossing(curve) catch _ { return true }
  length.high <= request.notches.reach()
}

// Rounding makes a cap of many segments jagged, and so slow to measure closely. Rough bounds are
// usually enough to show that it's too long or too short.
fn fails_rough_length_check(request: Request, armhole: Length, curve: Spline) -> Bool {
  claim if result { is_surely_off(request, armhole, curve) }

  for share in [1e-2, 1e-4, finest_rough_share] {
    length = arc_length.measure(curve, within: request.longest(armhole) * share)
    if request.error_of(length, armhole).is_surely_beyond(request.tolerance) { return true }
  }

  false
}
