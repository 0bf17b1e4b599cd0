import vectors { vec2 }
import ./model { GridPoint }

fn through(corners: [(F64, F64)]) -> Polyline {
  Polyline { points: corners.map(((x, y)) => vec2(x, y)) }
}

test "a loop is cut out where the line crosses itself" {
  looped = through([(0, 0), (4, 0), (4, -2), (2, -2), (2, 2)])
  expect find(looped, 1e-9) == vec2(2.0, 0.0)
  expect cut_out(looped, 1e-9) == through([(0, 0), (2, 0), (2, 2)])
}

test "going back along the same line is a loop too" {
  slit = through([(0, 0), (2, 0), (2, -5), (2, 0), (4, 0)])
  expect cut_out(slit, 1e-9) == through([(0, 0), (2, 0), (4, 0)])
  expect find(through([(0, 0), (4, 0), (each(-1.0, 1.0), 0)]), 1e-9) == vec2(4.0, 0.0)
}

test "a sharp corner isn't a loop" {
  sharp = through([(0, 1), (0, 0), (100, 0), (0, -0.001), (0, -1)])
  expect find(sharp, 1e-9) is none and cut_out(sharp, 1e-9) == sharp
}

test "what's left of a tangle is part of it, and has no loop" (corners: List<GridPoint>) {
  var points: List<Point> = [vec2(-9.1, 0.123)]
  for corner in corners { points.push(vec2(F64(corner.x), F64(corner.y))) }
  points.push(vec2(9.2, 0.456))

  tangle = Polyline { points }
  if model.line_crosses(points) { expect find(tangle, 1e-9) is not none }

  left = cut_out(tangle, 1e-9)
  expect find(left, 1e-9) is none and not model.line_crosses(left.points)
  expect left.points[0] == points[0] and left.points.last() == points.last()
  for index in 0..left.edge_count() {
    edge = left.edge(index)
    expect model.distance(points, edge.start.mix(edge.end, 0.37)) < 1e-9
  }
}
