// A cap's width and height, and the stretch that changes one without the other.
//
// Both go by the underarm line, which joins the cap's ends. So a cap may be drawn at any angle, and
// on either side of that line.
import ./spline { Point, Spline }

// Returns the distance between the underarm ends.
pub fn width(cap: Spline) -> F64 { (cap.end() - cap.start()).length() }

// Returns the curve's greatest distance from the underarm line. The cap has to have some width.
pub fn height(cap: Spline) -> F64 {
  up = upward(cap)
  var highest = 0.0
  for segment in cap.segments() {
    rises = segment.points().map(point => (point - cap.start()).dot(up))
    highest = max(highest, peak(rises))
  }

  highest
}

// Multiplies each point's distance from the underarm line. Stretching the control points stretches
// the curve exactly, so a smooth joint stays smooth.
pub fn stretched(cap: Spline, factor: F64) -> Spline {
  claim identical(result.start(), cap.start()), identical(result.end(), cap.end())

  up = upward(cap)
  last = cap.points.size - 1
  points = List.filled_by(cap.points.size, index => {
    point = cap.points[index]
    rise = up * (point - cap.start()).dot(up)

    // The ends are on the line, but rounding would move them.
    if index == 0 or index == last { point } else { point - rise + rise * factor }
  })

  Spline { points }
}

fn upward(cap: Spline) -> Point { (cap.end() - cap.start()).perpendicular() / width(cap) }

// Returns the farthest from 0 that a cubic with these control values gets.
fn peak(values: [F64]) -> F64 {
  require values.size == 4

  (v0, v1, v2, v3) = (values[0], values[1], values[2], values[3])

  // The cubic is v0 + 3ct + 3bt² + at³, so it's level where at² + 2bt + c = 0.
  a = v3 - v0 + 3 * (v1 - v2)
  b = v0 - 2 * v1 + v2
  c = v1 - v0

  // This form of the roots stays accurate as `a` nears 0. One that doesn't exist is NaN or
  // infinite.
  q = -(b + (b * b - a * c).sqrt().copysign(b))
  var farthest = max(v0.abs(), v3.abs())
  for t in [q / a, c / q] {
    if 0 < t < 1 {
      farthest = max(farthest, (v0 + t * (3 * c + t * (3 * b + t * a))).abs())
    }
  }

  farthest
}
