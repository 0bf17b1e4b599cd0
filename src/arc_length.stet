// Measures along splines.
//
// A Bézier curve is never shorter than its chord, and never longer than its control polygon.
// Halving it again and again brings the two together, so a measurement comes with bounds that hold
// for any shape. A quadrature rule would be quicker, but can be fooled by a sharp turn.
import math
import ./spline { Point, Segment, Spline }

// The true length is between `low` and `high`.
pub data Length { low: F64, high: F64 }

// The closest that the bounds are brought, as a share of the control polygon's length.
const finest_share = 1e-10

// Each halving and each sum is off by about 1e-16 of the polygon's length, so this is ample.
const padding_share = 1e-13

// Distances below 1e-154 are lost when they're squared, so nothing is measured closer than this.
const smallest_length = 1e-120

// Each halving at least halves the bounds' total gap, so `finest_share` is reached well before
// this.
const max_halvings = 48

// For a cubic, this is far nearer to the truth than either bound is.
pub fn Length.estimate(self) -> F64 { (@low + @high) / 2 }

// Adds up lengths without letting noise build up over a long list.
pub fn total(lengths: [Length]) -> Length {
  Length {
    low: math.exact_sum(lengths.map(length => length.low)),
    high: math.exact_sum(lengths.map(length => length.high)),
  }
}

// Returns bounds that are about `within` apart at most, or as close as they can be brought.
pub fn measure(curve: Spline, within: F64 = 0.0) -> Length {
  segments = curve.segments()
  total(segments.map(segment => measure_segment(segment, within / F64(segments.size))))
}

// Measures each curve as closely as it can be, and adds them up.
pub fn measure_all(curves: [Spline]) -> Length { total(curves.map(curve => measure(curve))) }

// Returns the point that's `distance` along the curve from its start, or none if the curve ends
// first.
pub fn point_along(curve: Spline, distance: F64) -> Point? {
  require distance >= 0

  // This is added up exactly, as `total` is, so that any distance that was measured can be walked.
  var walked = math.ExactSum.new()
  for segment in curve.segments() {
    left = distance - walked.value()
    length = measure_segment(segment, 0).estimate()
    if left <= length { return point_in_segment(segment, left) }
    walked.add(length)
  }

  none
}

// Keeps halving the segment, and goes on in the half that holds the point.
fn point_in_segment(segment: Segment, distance: F64) -> Point {
  var legs = Legs.of(segment), passed = Point.zero(), left = distance
  var within = legs.closest_gap()
  for _ in 0..max_halvings {
    (first, second) = legs.halves()
    within /= 2
    length = first.measure(within, max_halvings).estimate()
    if left <= length {
      legs = first
    } else {
      legs = second
      passed += first.chord()
      left -= length
    }
  }

  segment.start + passed
}

fn measure_segment(segment: Segment, within: F64) -> Length {
  legs = Legs.of(segment)
  length = legs.measure(max(within, legs.closest_gap()), max_halvings)
  padding = legs.bounds().high * padding_share + smallest_length
  Length { low: length.low - padding, high: length.high + padding }
}

// The sides of a control polygon. Halving these, and not its corners, keeps noise in proportion
// to each small piece, however far it is from the origin.
data Legs { first: Point, second: Point, third: Point }

fn Legs.of(segment: Segment) -> Legs {
  [first, second, third] = segment.legs()
  Legs { first, second, third }
}

fn Legs.chord(self) -> Point { @first + @second + @third }

fn Legs.bounds(self) -> Length {
  Length { low: @chord().length(), high: @first.length() + @second.length() + @third.length() }
}

fn Legs.closest_gap(self) -> F64 { @bounds().high * finest_share + smallest_length }

fn Legs.halves(self) -> (Legs, Legs) {
  before = (@first + @second) / 4
  after = (@second + @third) / 4
  middle = (before + after) / 2

  (
    Legs { first: @first / 2, second: before, third: middle },
    Legs { first: middle, second: after, third: @third / 2 },
  )
}

fn Legs.measure(self, within: F64, halvings_left: Size) -> Length {
  bounds = @bounds()
  is_loose = bounds.high - bounds.low > within
  if not is_loose or halvings_left == 0 { return bounds }

  (first_half, second_half) = @halves()
  first = first_half.measure(within / 2, halvings_left - 1)
  second = second_half.measure(within / 2, halvings_left - 1)
  Length { low: first.low + second.low, high: first.high + second.high }
}
