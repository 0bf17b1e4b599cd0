// Finds where a polyline comes back to itself, and cuts those loops out.
//
// Unlike a seam, such a line may have a corner of any sharpness, so crossing.stet doesn't suit it.
import ./edge_tree { EdgeTree }
import ./polyline { Edge, Polyline }
import ./spline { Point }

// Returns a point where the line crosses itself, or comes back to within `gap` of itself.
pub fn find(line: Polyline, gap: F64) -> Point? {
  tree = EdgeTree(line)
  for index in 0..line.edge_count() - 1 {
    (edge, next) = (line.edge(index), line.edge(index + 1))
    folds_back = edge.distance_to(next.end) <= gap or next.distance_to(edge.start) <= gap
    if folds_back { return edge.end }
    if last_meeting(tree, edge, index, gap) is some((_, point)) { return point }
  }

  none
}

// Follows the line from end to end. Wherever a later part meets it, it goes on along that part.
pub fn cut_out(line: Polyline, gap: F64) -> Polyline {
  tree = EdgeTree(line)
  end = line.points[line.edge_count()]
  var kept: List<Point> = [line.points[0]], index = 0
  while index < line.edge_count() - 1 {
    edge = Edge { start: kept[kept.size - 1], end: line.points[index + 1] }
    (next, corner) = last_meeting(tree, edge, index, gap) else (index + 1, edge.end)
    if (corner - end).length() <= gap { break }
    if (corner - edge.start).length() > gap { kept.push(corner) }
    index = next
  }

  kept.push(end)
  Polyline { points: kept }
}

// `edge` is all or part of the one at `index`. Its joint with the next one isn't a meeting.
fn last_meeting(tree: EdgeTree, edge: Edge, index: Int, gap: F64) -> (Int, Point)? {
  near = tree.edges_near((edge.start + edge.end) / 2, edge.length() / 2 + gap)
  for other in reverse near {
    if other <= index + 1 { break }
    if meeting(edge, tree.line.edge(other), gap) is some(point) { return (other, point) }
  }

  none
}

// Returns a point of `edge` that's within `gap` of `other`. If they overlap, it's where that
// starts.
fn meeting(edge: Edge, other: Edge, gap: F64) -> Point? {
  // Edges that don't cross are closest at an end of one of them.
  var candidates: List<Point> = [
    edge.start,
    edge.end,
    edge.nearest_to(other.start),
    edge.nearest_to(other.end),
  ]

  step = other.end - other.start
  (before, after) = (step.cross(edge.start - other.start), step.cross(edge.end - other.start))
  if before * after < 0 {
    candidates.push(edge.start.mix(edge.end, before / (before - after)))
  }

  candidates.retain(point => other.distance_to(point) <= gap)
  candidates.min_by(point => (point - edge.start).length())
}
