// Rounds a fitted cap's points. That moves the curve, so it has to pass a fit's checks again.
import ./arc_length
import ./cap
import ./crossing
import ./decimals { Places }
import ./fitting { Fit }
import ./refusal { Harm, Refusal }
import ./request { Request }
import ./spline { Point, Spline }

// A fit with all of its notches.
pub data Marked { fit: Fit, shoulder_notch: Point? }

// As in a fit, a height is only good to this share of the cap's length.
const noise_share = 1e-9

// The four figures are left in full, since nothing depends on how they're written.
pub fn round(request: Request, exact: Marked, places: Places) -> Marked {
  rounded(request, exact, places) catch harm { fail Refusal.too_few_places(places, harm) }
}

fn rounded(request: Request, exact: Marked, places: Places) -> Marked {
  curve = Spline { points: exact.fit.cap.points.map(point => rounded_point(point, places)) }
  check_cap(request, curve)

  with_rounded_notches(Marked { ..exact, fit: Fit { ..exact.fit, cap: curve } }, places)
}

fn check_cap(request: Request, curve: Spline) {
  if curve.start() != request.cap.start() { fail Harm.moves_end(request.cap.start()) }
  if curve.end() != request.cap.end() { fail Harm.moves_end(request.cap.end()) }

  (length, armhole) = (arc_length.measure(curve), fitting.armhole_length(request.armhole))
  least_error = length.low - armhole.high - request.ease
  most_error = length.high - armhole.low - request.ease
  if not (-request.tolerance <= least_error and most_error <= request.tolerance) {
    fail Harm.misses_length(length.estimate() - armhole.estimate() - request.ease)
  }

  (height, range) = (cap.height(curve), request.cap_height)
  noise = length.high * noise_share
  if not (height - range.max <= noise) { fail Harm.too_high(height - range.max) }
  if not (range.min - height <= noise) { fail Harm.too_low(range.min - height) }

  if crossing.find(curve) is some(near) { fail Harm.crosses(near) }
}

fn with_rounded_notches(marked: Marked, places: Places) -> Marked {
  Marked {
    fit: Fit {
      ..marked.fit,
      front_notch: rounded_point(marked.fit.front_notch, places),
      back_notch: rounded_point(marked.fit.back_notch, places),
    },
    shoulder_notch: marked.shoulder_notch.map(notch => rounded_point(notch, places)),
  }
}

fn rounded_point(point: Point, places: Places) -> Point {
  point.map(number => decimals.rounded(number, places))
}
