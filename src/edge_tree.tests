import vectors { vec2 }
import ./model { GridPoint }

type Corners = List<GridPoint> where it.size >= 2

test "the tree finds what trying every edge does" (corners: Corners, place: GridPoint) {
  points = corners.map(corner => vec2(F64(corner.x), F64(corner.y)))
  point = vec2(F64(place.x), F64(place.y))
  tree = EdgeTree(Polyline { points })
  expect tree.distance_to(point).is_near(model.distance(points, point), 1e-12)

  near = List
    .filled_by(points.size - 1, index => Int(index))
    .filter(index => model.distance(points[index..index + 2], point) <= 2.345)
  expect tree.edges_near(point, 2.345) == near
}
