import ./model { Scribble, curve }

test "the height is the curve's, and not its handles'" {
  side: F64 = each(1.0, -1.0)
  arch = curve([(0, 0), (1, 4 * side), (9, 4 * side), (10, 0)])
  expect width(arch) == 10 and height(arch) == 3
  expect stretched(arch, 2) == curve([(0, 0), (1, 8 * side), (9, 8 * side), (10, 0)])
}

test "the height matches the model's" (scribble: Scribble) {
  shape = scribble.curve()
  if width(shape) > 0 { expect height(shape).is_near(model.height(shape), 1e-5) }
}

type Quarters = Int where 0 <= it <= 40

test "a stretch scales the height, and moves nothing sideways" (
  scribble: Scribble,
  quarters: Quarters,
) {
  before = scribble.curve()
  if width(before) == 0 { return }

  factor = F64(quarters) / 4
  after = stretched(before, factor)
  expect height(after).is_near(height(before) * factor, 1e-11)
  expect after.points.size == before.points.size
  for index, point in after.points {
    expect (point - before.points[index]).dot(before.end() - before.start()).abs() < 1e-11
  }
}
