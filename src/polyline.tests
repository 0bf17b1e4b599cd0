import vectors { vec2 }
import ./model { Scribble }

test "a line that follows a curve stays near it, and misses no part of it" (scribble: Scribble) {
  shape = scribble.curve()
  line = following(shape, 0.02)
  expect line.points[0] == shape.start() and line.points.last() == shape.end()
  for point in model.samples(shape, 50) { expect model.distance(line.points, point) <= 0.02 }

  samples = model.samples(shape, 300)
  for index in 0..line.edge_count() {
    edge = line.edge(index)
    expect model.distance(samples, (edge.start + edge.end) / 2) <= 0.02
  }
}

test "straight sides keep only their corners" {
  sides = model.polyline([(0, 0), (1, 1), (1, 1), (3, 3), (5, 0)])
  expect following(sides, 0.001).points == [vec2(0.0, 0.0), vec2(3.0, 3.0), vec2(5.0, 0.0)]
}
