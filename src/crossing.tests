import random
import ./model { Scribble, curve }

// Joins the corners by straight segments, whose handles sit on their ends.
fn polyline(corners: [(F64, F64)]) -> Spline {
  var points: List<(F64, F64)> = [corners[0]]
  for at in 1..corners.size { points.extend([corners[at - 1], corners[at], corners[at]]) }
  curve(points)
}

// Each case is also tried turned, moved and resized, which brings in rounding.
fn find_in_each_position(shape: Spline) -> Point? {
  angle: F64 = each(0.0, 0.7, 2.0)
  scale: F64 = each(1.0, 1e-20, 3e20)
  turn = vec2(angle.cos(), angle.sin())
  offset = vec2(1000.0, -300.0)
  moved = Spline { points: shape.points.map(point => (point + offset).rotate(turn) * scale) }
  meeting = try find(moved)
  (meeting / scale).rotate(vec2(turn.x, -turn.y)) - offset
}

fn expect_meeting(shape: Spline, x: F64, y: F64) {
  expect find_in_each_position(shape) is some(point) and (point - vec2(x, y)).length() < 0.01
}

fn expect_clear(shape: Spline) { expect find_in_each_position(shape) is none }

test "a loop inside one segment" {
  expect_meeting(curve([(0, 0), (20, 10), (-10, 10), (10, 0)]), 5, 3)
}

test "two segments that cross" {
  expect_meeting(polyline([(0, 0), (4, 4), (4, 0), (0, 4)]), 2, 2)
}

test "a loop that's a thousandth of the curve" {
  expect_meeting(polyline([(0, 0), (5.01, 0), (5, 0.01), (5, -0.01), (10, -1)]), 5, 0)
}

test "a corner that only touches" {
  expect_meeting(polyline([(0, 0), (9, 0), (9, 4), (3, 0), (0, 4)]), 3, 0)
}

test "an arch that only grazes" {
  shape = curve([(0, 0), (0, 4), (4, 4), (4, 0), (9, 0), (9, 3), (6, 3), (5, 3), (1, 3), (0, 3)])
  expect_meeting(shape, 2, 3)
}

test "a closed curve" {
  expect_meeting(curve([(0, 0), (5, 5), (-5, 5), (0, 0)]), 0, 0)
}

test "a cusp" {
  expect_meeting(curve([(0, 0), (4, 4), (0, 4), (4, 0)]), 2, 3)
}

test "a line that doubles back" {
  expect find_in_each_position(polyline([(0, 0), (5, 0), (3, 0)])) is some(point)
    and 2.99 < point.x < 5.01
}

test "an arch that overhangs its ends is clear" {
  expect_clear(curve([(0, 0), (-10, 10), (20, 10), (10, 0)]))
}

test "a very sharp corner is clear" { expect_clear(polyline([(0, 0), (10, 0), (0, 0.1)])) }

test "a repeated corner is clear" {
  expect_clear(polyline([(0, 0), (5, 5), (5, 5), (5, 5 + 1e-12), (0, 9)]))
  expect_clear(polyline([(1, 1), (1, 1)]))
}

test "a handle that's rounded to just behind its end is clear" {
  expect_clear(curve([(0, 0), (0, 3), (2, 5), (5, 5), (5 - 1e-12, 5), (9, 3), (9, 0)]))
}

// Goes over an arch, turns around within `reach`, and comes back a hair above it.
fn there_and_back(reach: F64) -> Spline {
  hair = 1e-6
  there = curve([(0, 0), (1, 1), (2, 1), (3, 0), (3 + reach, -reach), (3 + reach, hair), (3, hair)])
  back = curve([(3, hair), (2, 1 + hair), (1, 1 + hair), (0, hair)])
  Spline { points: there.points + back.points[1..] }
}

test "two arches a hair apart are clear" { expect_clear(there_and_back(1)) }
test "turning around within a hair is a fold" { expect_meeting(there_and_back(0), 3, 0) }

// A grid is full of touches, which the model can't see, so its points are jostled off the grid.
test "finds a crossing or a fold just when the model does" (scribble: Scribble, seed: u32) {
  var rng = random.new(seed)
  shape = Spline {
    points: scribble.curve().points.map(point => point + vec2(rng.float(), rng.float())),
  }

  match find(shape) {
    some(point) => expect model.crosses_near(shape, point) or model.folds_near(shape, point)
    none => expect not model.crosses(shape)
  }
}

test "a crossing just beside a sharp corner" {
  shape = curve([
    (0.647, 0.219),
    (4.609, 2.749),
    (-0.254, 2.355),
    (-1.32, 2.961),
    (3.998, 0.105),
    (-4.331, -5.275),
    (0.396, 0.391),
  ])
  expect find(shape) is some(point) and model.crosses_near(shape, point)
}

test "a curve that ends a millionth short of itself is clear" {
  shape = curve([
    (0.102179113, 6.725517289),
    (0.183962445, 0.747852229),
    (1.686149733, 1.235986812),
    (0.647125114, 2.219052458),
  ])
  expect find(shape) is none and not model.crosses(shape)
}

test "the sides of a corner of 0.005 degrees touch" {
  shape = curve([
    (0.601263, 0.747774),
    (0.10302, 0.416589),
    (7.732997, 6.999748),
    (0.422212, 0.535655),
    (0.855517, 0.918858),
    (0.114297, 3.067232),
    (0.106675, 0.654833),
  ])
  expect find(shape) is some(point) and model.folds_near(shape, point)
}

test "a cusp is found wherever it is in its segment, and however it's stretched" {
  // This is (t², t³) for one unit of t, with the cusp at 0.
  t = -F64(each(1..40)) / 40
  u = t + 1
  factor: F64 = each(0.05, 1.0, 20.0)
  shape = curve([
    (t * t, factor * t * t * t),
    (t * (t + 2 * u) / 3, factor * t * t * u),
    (u * (u + 2 * t) / 3, factor * t * u * u),
    (u * u, factor * u * u * u),
  ])
  expect find(shape) is some(point) and point.length() < 1e-3
}

test "a hairpin that's tighter than a speck is a fold" {
  shape =
    curve([(5.263433, 5.91153), (5.443367, 1.977554), (5.225821, 0.611875), (5.48403, 7.724117)])
  expect find(shape) is some(point) and model.folds_near(shape, point)
}
