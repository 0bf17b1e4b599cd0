import ./model { Scribble, curve }

fn expect_length(shape: Spline, truth: F64) {
  length = measure(shape)
  expect length.low <= truth <= length.high
  expect length.high - length.low <= truth * 1e-9
}

test "a straight line, however its handles are spaced" {
  expect_length(curve([(0, 0), (0, 0), (3, 4), (30, 40)]), 50)
}

test "a parabola has its textbook length" {
  // This is y = x²/3, from x = 0 to 3.
  truth = 3 * (2 * F64(5).sqrt() + F64(2).asinh()) / 4
  expect_length(curve([(0, 0), (1, 0), (2, 1), (3, 3)]), truth)
}

test "a curve with a cusp, at any size" {
  // This is (3t², 3t³), from t = -1 to 2.
  truth = (F64(13).pow(1.5) + F64(40).pow(1.5) - 16) / 9
  shape = curve([(3, -3), (-3, 6), (0, -12), (12, 24)])
  scale = each(1.0, 1e-90, 1e90)
  expect_length(Spline { points: shape.points.map(point => point * scale) }, truth * scale)
}

test "distance from the origin costs no accuracy" {
  expect_length(curve([(1e12, 0), (1e12, 1), (1e12 + 1, 1), (1e12 + 1, 0)]), 2)
}

test "a point has no length" {
  expect measure(curve([(1, 1), (1, 1), (1, 1), (1, 1)])).estimate() == 0
}

test "the bounds hold the model's length, and are as close as asked" (scribble: Scribble) {
  within = each(1.0, 1e-2, 1e-5)
  length = measure(scribble.curve(), within)

  // The model's chords cut corners, so it falls a little short.
  expect length.low - 1e-5 <= model.length(scribble.curve()) <= length.high + 1e-11
  expect length.high - length.low <= within + 1e-10
}
