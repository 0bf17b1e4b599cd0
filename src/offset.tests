import math { pi }
import ./model { GridPoint }
import ./polyline { Polyline }

fn pieces_beside(points: List<Point>, distance: F64) -> List<Edge> {
  line = Polyline { points }
  tree = EdgeTree(line)
  Offset { tree, distance, within: 0.001 }.pieces(
    line.edge(0).heading(),
    line.edge(line.edge_count() - 1).heading(),
  )
}

fn length_beside(corners: [(F64, F64)], distance: F64) -> F64 {
  pieces = pieces_beside(corners.map(((x, y)) => vec2(x, y)), distance)
  math.exact_sum(pieces.map(piece => piece.length()))
}

test "an outward corner gains an arc, and an inward one loses its overlap" {
  expect length_beside([(0, 0), (10, 0), (10, -10)], 2).is_near(20 + pi, 0.001)
  expect length_beside([(0, 0), (10, 0), (10, 10)], 2).is_near(16, 1e-6)
}

test "a slot that's too narrow has no pieces" {
  expect length_beside([(0, 10), (0, 0), (3.9, 0), (3.9, 10)], 2) == 0
}

test "a spike is rounded even if its sides are swapped" {
  expect length_beside([(0, 0), (10, 0), (0, 0.001)], 2).is_near(2 * pi, 0.01)
}

type Corners = List<GridPoint> where it.size <= 8
type Halves = Int where 1 <= it <= 8

test "every piece keeps its distance from the whole line" (corners: Corners, halves: Halves) {
  var points = corners.map(corner => vec2(F64(corner.x), F64(corner.y)))
  points.dedup()
  points.extend([vec2(9.0, 0.0), vec2(20.0, 0.0)])
  distance = F64(halves) / 2
  for piece in pieces_beside(points, distance) {
    expect model.distance(points, piece.start).is_near(distance, 1e-9)
    expect model.distance(points, piece.end).is_near(distance, 1e-9)
    expect model.distance(points, (piece.start + piece.end) / 2).is_near(distance, 0.00101)
  }
}
