import random
import ./model { Scribble, curve, polyline }

// Each case is also tried turned, moved and resized, which brings in noise.
fn find_in_each_position(shape: Spline) -> Point? {
  angle: F64 = each(0.0, 0.7, 2.0)
  scale: F64 = each(1.0, 1e-20, 3e20)
  turn = vec2(angle.cos(), angle.sin())
  offset = vec2(1000.0, -300.0)
  moved = Spline { points: shape.points.map(point => (point + offset).rotate(turn) * scale) }
  meeting = try find(moved)
  (meeting / scale).rotate(vec2(turn.x, -turn.y)) - offset
}

fn expect_meeting(shape: Spline, x: F64, y: F64) {
  expect find_in_each_position(shape) is some(point) and (point - vec2(x, y)).length() < 0.01
}

fn expect_clear(shape: Spline) { expect find_in_each_position(shape) is none }

test "a loop inside one segment" {
  expect_meeting(curve([(0, 0), (20, 10), (-10, 10), (10, 0)]), 5, 3)
}

test "two segments that cross" {
  expect_meeting(polyline([(0, 0), (4, 4), (4, 0), (0, 4)]), 2, 2)
}

test "a loop that's a thousandth of the curve" {
  expect_meeting(polyline([(0, 0), (5.01, 0), (5, 0.01), (5, -0.01), (10, -1)]), 5, 0)
}

test "a corner that only touches" {
  expect_meeting(polyline([(0, 0), (9, 0), (9, 4), (3, 0), (0, 4)]), 3, 0)
}

test "an arch that only grazes" {
  shape = curve([(0, 0), (0, 4), (4, 4), (4, 0), (9, 0), (9, 3), (6, 3), (5, 3), (1, 3), (0, 3)])
  expect_meeting(shape, 2, 3)
}

test "a closed curve" {
  expect_meeting(curve([(0, 0), (5, 5), (-5, 5), (0, 0)]), 0, 0)
}

test "a cusp" {
  expect_meeting(curve([(0, 0), (4, 4), (0, 4), (4, 0)]), 2, 3)
}

test "a line that doubles back" {
  expect find_in_each_position(polyline([(0, 0), (5, 0), (3, 0)])) is some(point)
    and 2.99 < point.x < 5.01
}

test "an arch that overhangs its ends is clear" {
  expect_clear(curve([(0, 0), (-10, 10), (20, 10), (10, 0)]))
}

test "a very sharp corner is clear" { expect_clear(polyline([(0, 0), (10, 0), (0, 0.1)])) }

test "a repeated corner is clear" {
  expect_clear(polyline([(0, 0), (5, 5), (5, 5), (5, 5 + 1e-12), (0, 9)]))
  expect_clear(polyline([(1, 1), (1, 1)]))
}

test "a handle that's rounded to just behind its end is clear" {
  expect_clear(curve([(0, 0), (0, 3), (2, 5), (5, 5), (5 - 1e-12, 5), (9, 3), (9, 0)]))
}

// Goes over an arch, turns around within `reach`, and comes back a hair above it.
fn there_and_back(reach: F64) -> Spline {
  hair = 1e-6
  there = curve([(0, 0), (1, 1), (2, 1), (3, 0), (3 + reach, -reach), (3 + reach, hair), (3, hair)])
  back = curve([(3, hair), (2, 1 + hair), (1, 1 + hair), (0, hair)])
  Spline { points: there.points + back.points[1..] }
}

test "two arches a hair apart are clear" { expect_clear(there_and_back(1)) }
test "turning around within a hair is a fold" { expect_meeting(there_and_back(0), 3, 0) }

// A grid is full of touches, which the model can't see, so its points are jostled off the grid.
test "finds a crossing or a fold just when the model does" (scribble: Scribble, seed: u32) {
  var rng = random.new(seed)
  shape = Spline {
    points: scribble.curve().points.map(point => point + vec2(rng.float(), rng.float())),
  }

  match find(shape) {
    some(point) => expect model.crosses_near(shape, point) or model.folds_near(shape, point)
    none => expect not model.crosses(shape)
  }
}

test "a crossing just beside a sharp corner" {
  shape = curve([
    (0.647, 0.219),
    (4.609, 2.749),
    (-0.254, 2.355),
    (-1.32, 2.961),
    (3.998, 0.105),
    (-4.331, -5.275),
    (0.396, 0.391),
  ])
  expect find(shape) is some(point) and model.crosses_near(shape, point)
}

test "a curve that ends a millionth short of itself is clear" {
  shape = curve([
    (0.102179113, 6.725517289),
    (0.183962445, 0.747852229),
    (1.686149733, 1.235986812),
    (0.647125114, 2.219052458),
  ])
  expect find(shape) is none and not model.crosses(shape)
}

test "the sides of a corner of 0.005 degrees touch" {
  shape = curve([
    (0.601263, 0.747774),
    (0.10302, 0.416589),
    (7.732997, 6.999748),
    (0.422212, 0.535655),
    (0.855517, 0.918858),
    (0.114297, 3.067232),
    (0.106675, 0.654833),
  ])
  expect find(shape) is some(point) and model.folds_near(shape, point)
}

test "a corner of 0.46 degrees beside a short handle is a fold" {
  shape = curve([
    (0.102179, 0.725517),
    (0.183962, 1.747852),
    (2.68615, 0.235987),
    (2.647125, 0.219052),
    (8.608938, 2.749114),
    (0.745608, -1.644549),
    (0.680487, 0.96076),
  ])
  expect find(shape) is some(point) and model.folds_near(shape, point)
}

test "a cusp is found wherever it is in its segment, and however it's stretched" {
  // This is (t², t³) for one unit of t, with the cusp at 0.
  t = -F64(each(1..40)) / 40
  u = t + 1
  factor: F64 = each(0.05, 1.0, 20.0)
  shape = curve([
    (t * t, factor * t * t * t),
    (t * (t + 2 * u) / 3, factor * t * t * u),
    (u * (u + 2 * t) / 3, factor * t * u * u),
    (u * u, factor * u * u * u),
  ])
  expect find(shape) is some(point) and point.length() < 1e-3
}

test "a hairpin that's tighter than a speck is a fold" {
  shape =
    curve([(5.263433, 5.91153), (5.443367, 1.977554), (5.225821, 0.611875), (5.48403, 7.724117)])
  expect find(shape) is some(point) and model.folds_near(shape, point)
}

test "a crossing through the middle of a very short segment" {
  gap: F64 = each(1e-8, 1e-7, 4e-6)
  shape = polyline([(0, 0), (5 - gap, 0), (5 + gap, 0), (9, 0), (9, 4), (5, 4), (5, -4)])
  expect_meeting(shape, 5, 0)
}

test "a loop that's made only of very short segments" {
  // This is (t³ - t, t²), shrunk to a ten-thousandth of the curve.
  var corners: List<(F64, F64)> = [(-5, 5)]
  for step in -1300..=1300 {
    t = F64(step) / 1000
    corners.push(((t * t * t - t) / 1000, t * t / 1000))
  }

  expect_meeting(polyline(corners + [(5, 5)]), 0, 0.001)
}

test "a very short segment is clear, whichever way it points" {
  angle = F64(each(0..8)) * 0.785
  size: F64 = each(1e-10, 1e-7, 4e-6)
  beside = (5 + size * angle.cos(), 5 + size * angle.sin())
  expect_clear(polyline([(0, 0), (5, 5), beside, (10, 3)]))
}

test "a very short segment doesn't blur a touch or a near miss after it" {
  start: List<(F64, F64)> = [(0, -4), (0, -4e-6), (0, 0), (9, 0), (9, 4)]
  expect_meeting(polyline(start + [(3, 0), (0, 4)]), 3, 0)
  expect_clear(polyline(start + [(3, 1e-7), (0, 4)]))
}

// Halves the segment `depth` times, and goes on in one half or the other at random.
fn cut_finely(segment: Segment, depth: Int, edit rng: random.Rng) -> List<Segment> {
  if depth == 0 { return [segment] }

  (first, second) = segment.halves()
  if rng.below(2) == 0 { return cut_finely(first, depth - 1, edit rng) + [second] }
  [first] + cut_finely(second, depth - 1, edit rng)
}

test "cutting a curve down to specks doesn't change the answer" (scribble: Scribble, seed: u32) {
  var rng = random.new(seed)
  shape = Spline {
    points: scribble.curve().points.map(point => point + vec2(rng.float(), rng.float())),
  }

  var points: List<Point> = [shape.start()]
  for segment in shape.segments() {
    for piece in cut_finely(segment, 32, edit rng) { points.extend(piece.points()[1..]) }
  }

  // A hairpin that's tighter than a speck may or may not count as a fold.
  expect match (find(shape), find(Spline { points })) {
    (some(point), none) | (none, some(point)) =>
      model.folds_near(shape, point) and not model.crosses(shape)
    else => true
  }
}

test "a cusp is found among very short segments" {
  // This is (t², t³), in segments that shrink toward the cusp from both sides. A much taller one is
  // only a fold within a speck of its tip.
  ratio: F64 = each(0.3, 0.5, 0.77, 0.9, 0.98)
  factor: F64 = each(0.05, 1.0)
  steps = List.filled_by(600, index => ratio.powi(index)).filter(t => t > 1e-6)
  cuts = steps.map(t => -t) + steps.reversed().map(t => t * 0.9)
  var points: List<(F64, F64)> = [(1, -factor)]
  for at in 1..cuts.size {
    (t, u) = (cuts[at - 1], cuts[at])
    points.extend([
      (t * (t + 2 * u) / 3, factor * t * t * u),
      (u * (u + 2 * t) / 3, factor * t * u * u),
      (u * u, factor * u * u * u),
    ])
  }

  expect find(curve(points)) is some(point) and point.length() < 1e-3
}

test "a corner whose sides are made of very short segments is clear" {
  angle = F64(each(1..=6)) * 0.5
  step: F64 = each(3e-8, 7e-7, 1.9e-6)
  var corners: List<(F64, F64)> = [(-5, 0)]
  for index in reverse 0..200 { corners.push((-step * F64(index), 0)) }
  for index in 1..200 {
    corners.push((step * F64(index) * angle.cos(), step * F64(index) * angle.sin()))
  }

  expect_clear(polyline(corners + [(5 * angle.cos(), 5 * angle.sin())]))
}

test "a crossing that's made by a very short last segment" {
  shape = polyline([(0, 0), (9, 0), (9, 4), (5, 3e-6), (5, -3e-6)])
  expect_meeting(shape, 5, 0)
}

test "a very small tip that pokes through another part" {
  tip: List<(F64, F64)> = [(5 + 1e-6, 3e-6), (5, -3e-6), (5 - 1e-6, 3e-6)]
  expect_meeting(polyline([(0, 0), (9, 0), (9, 4)] + tip + [(0, 4)]), 5, 0)
}

type Digits = Int where 3 <= it <= 10
type StepCount = Int where 1 <= it <= 6

// The curve goes over an arch, and comes back down to it in a few steps of any size.
data Probe { step_digits: Digits, step_count: StepCount, goes_on: Bool, is_reversed: Bool }

// Returns the curve, with the lowest of its steps at `tip`.
fn Probe.curve(self, arch: Spline, tip: Point, edit rng: random.Rng) -> Spline {
  step = F64(10).powi(-@step_digits)
  lowest = rng.below(@step_count)
  var corners: List<(F64, F64)> = [(9, 0), (12, 9)]
  for index in 0..@step_count {
    rise = if index == lowest { 0.0 } else { step * (1 + rng.float()) }
    corners.push((tip.x - step * F64(index - lowest), tip.y + rise))
  }

  if @goes_on { corners.push((-3, 9)) }
  shape = Spline { points: arch.points + polyline(corners).points[1..] }
  if @is_reversed { shape.reversed() } else { shape }
}

test "a large loop is found, however small the steps that close it" (probe: Probe, seed: u32) {
  var rng = random.new(seed)
  arch = curve([(0, 0), (3, rng.float()), (6, rng.float()), (9, 0)])
  place = model.samples(arch, 100)[10 + rng.below(80)]

  depth = F64(10).powi(-probe.step_digits) * each(0.0, 0.5)
  expect find(probe.curve(arch, place - vec2(0.0, depth), edit rng)) is some(point)
    and (point - place).length() < 0.01

  // Beside a speck, a near miss is only sure to be clear at a few times its size.
  expect find(probe.curve(arch, place + vec2(0.0, 5e-5), edit rng)) is none
}

test "a corner of 20 degrees is clear, though its handle is rounded to just past it" {
  expect_clear(curve([(0, 0), (3, 0), (10 + 1e-9, -1e-10), (10, 0), (10, 0), (0, 3.6), (0, 3.6)]))
}

type RoundingDigits = Int where 6 <= it <= 15

test "a corner is judged by its angle, wherever rounding leaves the points at its tip" (
  digits: RoundingDigits,
  is_rounded: [Bool; 5],
  has_two_tips: Bool,
  seed: u32,
) {
  var rng = random.new(seed)
  degrees: F64 = each(0.1, 1.0, 5.0, 20.0, 90.0, 179.0)
  side = vec2(degrees.to_radians().cos(), degrees.to_radians().sin()) * 10

  // These are the corner and its two handles, with a segment of no length between if it's doubled.
  var tip = List.filled_by(if has_two_tips { 5 } else { 2 }, index => {
    error = vec2(rng.float() - 0.5, rng.float() - 0.5) * F64(10).powi(-digits)
    if is_rounded[index] { error } else { Point.zero() }
  })

  // If the second side started below the first, the two really would cross, some way from the tip.
  if has_two_tips { tip[3].y = tip[3].y.abs() }

  shape = Spline {
    points: [vec2(10.0, 0.0), vec2(7.0, 0.0), tip[0], Point.zero()] + tip[1..] + [side / 2, side],
  }

  // Two tips that don't touch make a blunt end, which may or may not count as a fold.
  is_blunt = has_two_tips and tip[3].length() > 1e-8
  if degrees > 0.4 { expect find(shape) is none }
  if degrees < 0.4 and not is_blunt { expect find(shape) is not none }
}
