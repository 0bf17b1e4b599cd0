// The line that's one allowance outside the seam. It's traced, and then checked from end to end
// before it's accepted.
//
// Lengths are in millimeters, and the seam lies near the origin with its crown on top.
import ./arc_length
import ./edge_tree { EdgeTree }
import ./loops
import ./offset { Offset }
import ./polyline { Edge, Polyline }
import ./spline { Point, Spline }

// No cutting line gets past this place.
pub data Blocked { near: Point }

// Following the seam, offsetting it and simplifying the line may each be off by this much.
const fineness = 0.001

// This is the 0.1 that's promised, less the seam's `fineness` and the rounding of what's written.
const tolerance = 0.098

// A smaller allowance is drawn as this, which is within the tolerance and well clear of the seam.
const least_allowance = 0.05

// Parts of the line that are `touching_gap` apart can't meet when they're written to six places.
// Loops are cut out at a wider gap, since that can move the line a little.
const touching_gap = 2e-6
const loop_gap = 1e-4

// A handle that's under this share of the seam's length is put down to noise.
const speck = 1e-6

pub fn trace(seam: Spline, allowance: F64) -> Polyline {
  claim if succeeds { passes_checks(result, seam, allowance) }

  edges = polyline.following(seam, fineness)
  distance = max(allowance, least_allowance)
  line = if is_outside_on_left(edges) {
    left_of(seam, edges, distance)
  } else {
    left_of(seam.reversed(), edges.reversed(), distance).reversed()
  }

  if find_stray(line, edges, allowance) is some(near) { fail Blocked { near } }
  if loops.find(line, touching_gap) is some(near) { fail Blocked { near } }

  line
}

pub spec fn passes_checks(line: Polyline, seam: Spline, allowance: F64) -> Bool {
  find_stray(line, polyline.following(seam, 0.001), allowance) is none
    and loops.find(line, 2e-6) is none
}

// The outside is above the crown, so it's on the left if the seam passes there from left to right.
fn is_outside_on_left(seam: Polyline) -> Bool {
  top = seam.highest()
  arriving = seam.chord(max(top - 1, 0), top).heading()
  leaving = seam.chord(top, min(top + 1, seam.edge_count())).heading()
  arriving.x + leaving.x >= 0
}

// Joins the offset's pieces into one line. Where that can't be done well, it's still done, by a
// straight edge that the check then finds fault with.
fn left_of(seam: Spline, edges: Polyline, distance: F64) -> Polyline {
  least_handle = arc_length.measure(seam, within: fineness).estimate() * speck
  first_heading = heading_at_start(seam, least_handle)
  last_heading = -heading_at_start(seam.reversed(), least_handle)
  start = seam.start() + first_heading.perpendicular() * distance
  end = seam.end() + last_heading.perpendicular() * distance

  tree = EdgeTree(edges)
  pieces = Offset { tree, distance, within: fineness }.pieces(first_heading, last_heading)
  points = [start] + joined(between(pieces, start, end)) + [end]
  loops.cut_out(Polyline { points }.simplified(fineness), loop_gap)
}

fn heading_at_start(seam: Spline, least_handle: F64) -> Point {
  ahead = seam.points.first_where(point => (point - seam.start()).length() > least_handle)
    else panic("a fitted cap has no length")
  (ahead - seam.start()).normalize_or_zero()
}

// An end of the line may be a little too near to the seam to be on any piece, so it takes the
// nearest.
fn between(pieces: [Edge], start: Point, end: Point) -> List<Edge> {
  first = pieces.find_min_by(piece => piece.distance_to(start)) else return []
  last = pieces.find_min_by(piece => piece.distance_to(end)) else return []
  if last < first { return [] }

  var kept = copy pieces[first..last + 1]
  kept[0].start = pieces[first].nearest_to(start)
  kept[last - first].end = pieces[last].nearest_to(end)
  kept
}

// A hollow with a narrow mouth has a ring of pieces to itself. Going on by the nearest skips that.
fn joined(pieces: [Edge]) -> List<Point> {
  var points = List<Point>(), index = 0
  while pieces.get(index) is some(piece) {
    points.extend([piece.start, piece.end])
    index += 1
    next = pieces.get(index) else break
    if (next.start - piece.end).length() > fineness {
      index += pieces[index..].find_min_by(later => (later.start - piece.end).length_squared())
        else panic("there's a next piece")
    }
  }

  points
}

// Returns a point of the line that's too near to the seam or too far from it.
//
// A point's distance from the seam changes no faster than the point moves. So a step that's no
// longer than the room that's left can't pass a fault, and every point is covered.
fn find_stray(line: Polyline, seam: Polyline, allowance: F64) -> Point? {
  tree = EdgeTree(seam)
  (least, most) = (max(allowance - tolerance, 2 * fineness), allowance + tolerance)
  for index in 0..line.edge_count() {
    edge = line.edge(index)
    var walked = 0.0
    loop {
      point = edge.start + edge.heading() * walked
      distance = tree.distance_to(point)
      room = min(distance - least, most - distance)
      if not (room >= fineness) { return point }

      walked += room
      if walked >= edge.length() { break }
    }
  }

  none
}
