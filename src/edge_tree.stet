// Finds the edges of a polyline that are near a point, without trying them all.
//
// The line is halved again and again. Each run of edges stays within its bulge of its own chord, so
// one distance can rule the whole run out.
import ./polyline { Edge, Polyline }
import ./spline { Point }

pub type EdgeTree { pub readonly line: Polyline, bulges: List<F64> }

// The edges between two points of the line.
data Run { from: Int, to: Int }

// No two runs are halved at the same point, so this is also where a run's bulge is kept.
fn Run.middle(self) -> Int { (@from + @to) / 2 }
fn Run.is_one_edge(self) -> Bool { @to - @from == 1 }

fn Run.halves(self) -> [Run; 2] {
  [Run { from: @from, to: @middle() }, Run { from: @middle(), to: @to }]
}

fn whole(line: Polyline) -> Run { Run { from: 0, to: line.edge_count() } }

pub fn EdgeTree.new(take line: Polyline) -> EdgeTree {
  var bulges = List.filled(line.points.size, 0.0)
  var runs: List<Run> = [whole(line)]
  while runs.pop() is some(run) {
    if run.is_one_edge() { continue }
    bulges[run.middle()] = line.bulge(run.from, run.to).1
    runs.extend(run.halves())
  }

  EdgeTree { line, bulges }
}

data Nearest { index: Int, distance: F64 }

pub fn EdgeTree.nearest_edge(self, point: Point) -> Edge {
  var nearest = Nearest { index: 0, distance: @line.edge(0).distance_to(point) }
  if @line.edge_count() > 1 { @find_nearer(whole(@line), point, edit nearest) }
  @line.edge(nearest.index)
}

pub fn EdgeTree.distance_to(self, point: Point) -> F64 { @nearest_edge(point).distance_to(point) }

fn EdgeTree.find_nearer(self, run: Run, point: Point, edit nearest: Nearest) {
  [first, second] = run.halves()
  var halves = [(first, @least_distance(first, point)), (second, @least_distance(second, point))]
  if halves[1].1 < halves[0].1 { halves.swap(0, 1) }
  for (half, distance) in halves {
    if distance >= nearest.distance { return }
    if half.is_one_edge() {
      nearest = Nearest { index: half.from, distance }
    } else {
      @find_nearer(half, point, edit nearest)
    }
  }
}

// Returns the index of each edge that comes within `reach` of the point, in order.
pub fn EdgeTree.edges_near(self, point: Point, reach: F64) -> List<Int> {
  var found = List<Int>()
  var runs: List<Run> = [whole(@line)]
  while runs.pop() is some(run) {
    if @least_distance(run, point) > reach { continue }
    if run.is_one_edge() {
      found.push(run.from)
    } else {
      [first, second] = run.halves()
      runs.extend([second, first])
    }
  }

  found
}

// No part of the run is nearer than this. For one edge, it's exact.
fn EdgeTree.least_distance(self, run: Run, point: Point) -> F64 {
  bulge = if run.is_one_edge() { 0.0 } else { @bulges[run.middle()] }
  @line.chord(run.from, run.to).distance_to(point) - bulge
}
