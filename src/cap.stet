// A cap's width and height, and the stretch that changes one without the other.
//
// Both go by the underarm line, which joins the cap's ends. So a cap may be drawn at any angle, and
// on either side of that line.
import ./noise
import ./spline { Point, Spline }

// Returns the distance between the underarm ends.
pub fn width(cap: Spline) -> F64 { (cap.end() - cap.start()).length() }

// Returns the curve's greatest distance from the underarm line. The cap has to have some width.
pub fn height(cap: Spline) -> F64 {
  (left, right) = reaches(cap)
  max(left, right)
}

// Returns the unit vector from the underarm line to the side that gives the height, or to the left
// if they only differ by noise.
pub fn toward_crown(cap: Spline) -> Point {
  (left, right) = reaches(cap)
  if right - left > max(width(cap), right) * noise.share { -upward(cap) } else { upward(cap) }
}

// Returns how far the curve gets to the left and the right of the line, going from front to back.
fn reaches(cap: Spline) -> (F64, F64) {
  up = upward(cap)
  var lowest = 0.0, highest = 0.0
  segments = cap.segments()
  for index, segment in segments {
    var rises = segment.points().map(point => (point - cap.start()).dot(up))

    // The far end is on the line, and a stretch leaves it there, so its noise mustn't count.
    if index == segments.size - 1 { rises[3] = 0 }
    (low, high) = extremes(rises)
    lowest = min(lowest, low)
    highest = max(highest, high)
  }

  (highest.abs(), lowest.abs())
}

// A cap with the height that it's drawn at, which a search only needs to find once.
pub type Draft { curve: read Spline, height: F64 }

pub fn Draft.new(curve: Spline) -> Draft { Draft { curve, height: height(curve) } }

pub fn Draft.at(self, wanted: F64) -> Spline { stretched(@curve, wanted / @height) }

// Multiplies each point's distance from the underarm line. Stretching the control points stretches
// the curve exactly, so a smooth joint stays smooth.
pub fn stretched(cap: Spline, factor: F64) -> Spline {
  claim identical(result.start(), cap.start()), identical(result.end(), cap.end())

  // No point is added or lost, and all of those between the ends are stretched alike.
  claim result.points.size == cap.points.size
  claim every index in 1..cap.points.size - 1 {
    identical(result.points[index], moved(cap.points[index], cap.start(), upward(cap), factor))
  }

  up = upward(cap)
  last = cap.points.size - 1
  points = List.filled_by(cap.points.size, index => {
    point = cap.points[index]

    // The ends are on the line, but noise would move them.
    if index == 0 or index == last { point } else { moved(point, cap.start(), up, factor) }
  })

  Spline { points }
}

fn moved(point: Point, start: Point, up: Point, factor: F64) -> Point {
  rise = up * (point - start).dot(up)
  point - rise + rise * factor
}

// Returns a unit vector at right angles to the underarm line.
fn upward(cap: Spline) -> Point {
  claim if is_on_table(cap.start()) and is_on_table(cap.end()) and width(cap) >= 0.01 {
    (result.x * result.x + result.y * result.y - 1).abs() <= 1e-14
      and result.dot(cap.end() - cap.start()).abs() <= 1e-9
  }

  (cap.end() - cap.start()).perpendicular() / width(cap)
}

// Returns the least and the greatest that a cubic with these control values gets.
fn extremes(values: [F64]) -> (F64, F64) {
  require values.size == 4

  (v0, v1, v2, v3) = (values[0], values[1], values[2], values[3])

  // The cubic is v0 + 3ct + 3bt² + at³, so it's level where at² + 2bt + c = 0.
  a = v3 - v0 + 3 * (v1 - v2)
  b = v0 - 2 * v1 + v2
  c = v1 - v0

  // This form of the roots stays accurate as `a` nears 0. One that doesn't exist is NaN or
  // infinite.
  q = -(b + (b * b - a * c).sqrt().copysign(b))
  var low = min(v0, v3), high = max(v0, v3)
  for t in [q / a, c / q] {
    if 0 < t < 1 {
      value = v0 + t * (3 * c + t * (3 * b + t * a))
      low = min(low, value)
      high = max(high, value)
    }
  }

  (low, high)
}

// Noise can only be bounded for numbers of a known size. This is 10 m, if they're millimeters.
pub spec fn is_on_table(point: Point) -> Bool { point.x.abs() <= 1e4 and point.y.abs() <= 1e4 }

// A stretch moves no point sideways, and multiplies each one's distance from the underarm line by
// the factor. Both hold to within a millionth.
pub proof fn stretch_keeps_shape(cap: Spline, factor: F64, index: Size) {
  require 0 < index < cap.points.size - 1, 0 <= factor <= 100, width(cap) >= 0.01
  require is_on_table(cap.start()), is_on_table(cap.end()), is_on_table(cap.points[index])

  spec (start, up) = (cap.start(), upward(cap))
  spec before = cap.points[index]
  spec after = stretched(cap, factor).points[index]
  claim (after - before).cross(up).abs() <= 1e-6
  claim ((after - start).dot(up) - (before - start).dot(up) * factor).abs() <= 1e-6

  move_scales_rise(before, start, up, factor)
}

proof fn move_scales_rise(point: Point, start: Point, up: Point, factor: F64) {
  require is_on_table(point), is_on_table(start), 0 <= factor <= 100
  require up.x.abs() <= 2, up.y.abs() <= 2, (up.x * up.x + up.y * up.y - 1).abs() <= 1e-14

  spec after = moved(point, start, up, factor)
  claim ((after - start).dot(up) - (point - start).dot(up) * factor).abs() <= 1e-6
}
