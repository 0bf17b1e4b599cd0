import vectors { vec2 }
import ./model { Scribble, curve }

fn expect_length(shape: Spline, truth: F64) {
  length = measure(shape)
  expect length.low <= truth <= length.high
  expect length.high - length.low <= truth * 1e-9
}

test "a straight line, however its handles are spaced" {
  expect_length(curve([(0, 0), (0, 0), (3, 4), (30, 40)]), 50)
}

test "a parabola has its textbook length" {
  // This is y = x²/3, from x = 0 to 3.
  truth = 3 * (2 * F64(5).sqrt() + F64(2).asinh()) / 4
  expect_length(curve([(0, 0), (1, 0), (2, 1), (3, 3)]), truth)
}

test "a curve with a cusp, at any size" {
  // This is (3t², 3t³), from t = -1 to 2.
  truth = (F64(13).pow(1.5) + F64(40).pow(1.5) - 16) / 9
  shape = curve([(3, -3), (-3, 6), (0, -12), (12, 24)])
  scale = each(1.0, 1e-90, 1e90)
  expect_length(Spline { points: shape.points.map(point => point * scale) }, truth * scale)
}

test "distance from the origin costs no accuracy" {
  expect_length(curve([(1e12, 0), (1e12, 1), (1e12 + 1, 1), (1e12 + 1, 0)]), 2)
}

test "a point has no length" {
  expect measure(curve([(1, 1), (1, 1), (1, 1), (1, 1)])).estimate() == 0
}

test "the bounds hold the model's length, and are as close as asked" (scribble: Scribble) {
  within = each(1.0, 1e-2, 1e-5)
  length = measure(scribble.curve(), within)

  // The model's chords cut corners, so it falls a little short.
  expect length.low - 1e-5 <= model.length(scribble.curve()) <= length.high + 1e-11
  expect length.high - length.low <= within + 1e-10
}

test "a distance is walked from either end, and around a corner" {
  corner = curve([(0, 0), (0, 0), (1, 0), (10, 0), (10, 5), (10, 5), (10, 5)])
  expect point_along(corner, 0) == vec2(0.0, 0.0)
  expect point_along(corner, 4) is some(point) and (point - vec2(4.0, 0.0)).length() < 1e-12
  expect point_along(corner, 12) is some(point) and (point - vec2(10.0, 2.0)).length() < 1e-12
  expect point_along(corner.reversed(), 6) is some(point)
    and (point - vec2(9.0, 0.0)).length() < 1e-12
  expect point_along(corner, 15.001) is none
}

type Percent = Int where 0 <= it < 100

test "a point along a curve is where the model walks to" (scribble: Scribble, percent: Percent) {
  shape = scribble.curve()
  distance = model.length(shape) * F64(percent) / 100
  expect point_along(shape, distance) is some(point)
    and (point - model.point_along(shape, distance)).length() < 1e-5
}

test "the walk reaches the far end of a very long spline" {
  var points: List<(F64, F64)> = [(0, 0)]
  for index in 1..=100_001 {
    corner = (F64(index) * 0.003, F64(index % 2) * 0.004)
    points.extend([points[points.size - 1], corner, corner])
  }

  zigzag = curve(points)
  expect point_along(zigzag, measure(zigzag).low) is some(point)
    and (point - zigzag.end()).length() < 1e-9
}
