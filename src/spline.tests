import ./model { Scribble }

test "each segment starts where the last one ended" (scribble: Scribble) {
  curve = scribble.curve()
  var points: List<Point> = [curve.start()]
  for segment in curve.segments() {
    expect points.last() == segment.start
    points.extend(segment.points()[1..])
  }

  expect points == curve.points
  expect points.last() == curve.end()
}

test "two halves trace the whole segment" (scribble: Scribble) {
  whole = scribble.curve().segments()[0]
  (first, second) = whole.halves()
  halves = Spline { points: copy first.points()[..] + second.points()[1..] }

  // Sixteenths of small whole numbers are exact.
  expect model.samples(halves, 8) == model.samples(Spline { points: copy whole.points()[..] }, 16)
}
