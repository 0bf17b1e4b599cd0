// Finds the points that are a given distance from a polyline, on its left.
//
// A spoke of that length is swept along each edge and around each outward corner. Its tip's path
// counts wherever no other edge is nearer to it.
import math { tau }
import vectors { vec2 }
import ./edge_tree { EdgeTree }
import ./polyline { Edge }
import ./spline { Point }

// A tip is this much nearer than the distance before it's blocked, or its own edge could block it.
// That's ample for coordinates of a few thousand.
const noise_margin = 1e-10

const bisections = 32

pub data Offset { tree: read EdgeTree, distance: F64, within: F64 }

data Spoke { foot: Point, direction: Point }

// Returns the path as short pieces, in the line's order, none of which strays by more than
// `within`. It starts and ends at right angles to the given headings, unless it's blocked there.
pub fn Offset.pieces(self, first_heading: Point, last_heading: Point) -> List<Edge> {
  line = @tree.line
  var pieces = List<Edge>(), before = first_heading
  for index in 0..line.edge_count() {
    edge = line.edge(index)
    step = edge.end - edge.start
    @sweep_corner(edit pieces, edge.start, before, step)
    @sweep(edit pieces, left_of(edge.start, step), left_of(edge.end, step))
    before = step
  }

  @sweep_corner(edit pieces, line.points[line.edge_count()], before, last_heading)
  pieces
}

fn left_of(foot: Point, step: Point) -> Spoke {
  Spoke { foot, direction: step.normalize_or_zero().perpendicular() }
}

fn Spoke.turned_right(self, angle: F64) -> Spoke {
  Spoke { ..self, direction: @direction.rotate(vec2(angle.cos(), -angle.sin())) }
}

fn Spoke.halfway_to(self, other: Spoke) -> Spoke {
  Spoke {
    foot: (@foot + other.foot) / 2,
    direction: (@direction + other.direction).normalize_or_zero(),
  }
}

fn Offset.tip(self, spoke: Spoke) -> Point { spoke.foot + spoke.direction * @distance }

fn Offset.sweep_corner(self, edit pieces: List<Edge>, corner: Point, before: Point, after: Point) {
  var angle = after.cross(before).atan2(after.dot(before))

  // Straight edges can swap the sides of a thin spike, which makes its tip look like an inward
  // turn.
  width = after.cross(before).abs() / max(before.length(), after.length())
  if angle < -tau / 4 and width <= 4 * @within { angle += tau }

  // A radian at a time keeps each sweep well short of a half turn, which would have no halfway.
  var spoke = left_of(corner, before)
  while angle > 0 {
    next = spoke.turned_right(min(angle, 1))
    @sweep(edit pieces, spoke, next)
    spoke = next
    angle -= 1
  }
}

fn Offset.sweep(self, edit pieces: List<Edge>, from: Spoke, to: Spoke) {
  // A circle whose radius is the distance bulges by no more than `within` over a chord this short.
  // So the chord can stand for an arc, and nothing can block it by more between two clear ends.
  if (@tip(to) - @tip(from)).length_squared() <= 8 * @distance * @within {
    start = @first_clear(from, to) else return
    end = @first_clear(to, start) else return
    return pieces.push(Edge { start: @tip(start), end: @tip(end) })
  }

  middle = from.halfway_to(to)
  tip = @tip(middle)
  is_all_blocked = @tree.distance_to(tip) + (tip - @tip(from)).length() < @distance
  if is_all_blocked { return }

  @sweep(edit pieces, from, middle)
  @sweep(edit pieces, middle, to)
}

// Each edge blocks just one stretch of a short sweep, so the obstacles can be passed one by one.
fn Offset.first_clear(self, from: Spoke, to: Spoke) -> Spoke? {
  var spoke = from
  loop {
    obstacle = @tree.nearest_edge(@tip(spoke))
    if not @is_blocked(spoke, obstacle) { return spoke }
    if @is_blocked(to, obstacle) { return none }

    var blocked = spoke, clear = to
    for _ in 0..bisections {
      middle = blocked.halfway_to(clear)
      if @is_blocked(middle, obstacle) { blocked = middle } else { clear = middle }
    }

    spoke = clear
  }
}

fn Offset.is_blocked(self, spoke: Spoke, obstacle: Edge) -> Bool {
  obstacle.distance_to(@tip(spoke)) < @distance - noise_margin
}
