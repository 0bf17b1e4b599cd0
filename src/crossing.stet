// Finds where a spline crosses or touches itself. Folding straight back counts as touching.
//
// Two facts clear most of a curve at once. A part that always advances in one direction can't meet
// itself, and two parts can't meet if a line separates their control points. Whatever they don't
// clear is halved and tried again, so the answer doesn't depend on where samples happen to fall.
import vectors { vec2 }
import ./spline { Point, Segment, Spline }

// These two are shares of the curve's size. Parts that come closer than `touching_gap` touch. A
// loop that's smaller than `speck` is ignored, such as one made by a handle that another program
// rounded. `speck` has to be much the larger, or a curve would touch itself across a short part.
const touching_gap = 1e-9
const speck = 1e-6

// A half can be an eighth of its segment, and has to stay longer than the speck that it bends over.
const longest_bend = 16 * speck

// A cusp, or a corner that's sharper than twice this many radians (0.4 degrees), is a fold.
const fold_angle = 0.0035

// In a part that's no larger than a speck, a handle under this share of its size only makes a hook.
const hook_share = 0.1

// Consecutive segments of the curve, or a piece of one.
data Part { segments: List<Segment> } where segments.size > 0

// Returns a point where the curve meets itself, or none if it doesn't.
pub fn find(curve: Spline) -> Point? {
  size = Part { segments: curve.segments() }.extent()
  if size == 0 { return none }

  unit_curve = Spline { points: curve.points.map(point => (point - curve.start()) / size) }
  drawn = Part { segments: unit_curve.segments() }
  merged = Part { segments: without_specks(unit_curve) }

  // Merging moves the curve by up to a speck, which can pull back a tip that pokes through it.
  meeting = try (find_within(merged) else if merged == drawn { none } else { find_loop(drawn) })
  curve.start() + meeting * size
}

// A speck has no heading to speak of, so it's merged into what follows. Just leaving it out would
// open a gap for another part to pass through, and a run of specks may be a whole loop.
fn without_specks(curve: Spline) -> List<Segment> {
  var kept = List<Segment>(), reached = curve.start()
  for segment in curve.segments() {
    if extent_of(starting_at(segment, reached)) > speck {
      kept.append(joined_to(reached, segment))
      reached = segment.end
    }
  }

  kept
}

// Returns the segment in pieces, of which only a short first one is bent to start at `start`.
fn joined_to(start: Point, segment: Segment) -> List<Segment> {
  if segment.start == start { return [segment] }
  if extent_of(segment) <= longest_bend { return [starting_at(segment, start)] }

  (near, far) = segment.halves()
  joined_to(start, near) + [far]
}

fn starting_at(segment: Segment, start: Point) -> Segment {
  Segment { ..segment, start, start_handle: start + (segment.start_handle - segment.start) }
}

fn extent_of(segment: Segment) -> F64 { Part { segments: [segment] }.extent() }

fn find_within(part: Part) -> Point? {
  if part.extent() <= speck or part.advances_along(part.heading()) { return none }

  (first, second) = part.halves()
  find_within(first) else find_within(second) else find_across_joint(first, second)
}

// `before` ends where `after` starts, and that doesn't count as a meeting.
fn find_across_joint(before: Part, after: Part) -> Point? {
  if advance_together(before, after) { return none }

  // Only a fold or a tiny hook is still unclear at this size. A hook doesn't turn the heading, and
  // at a sharp corner it's all that keeps the two sides from advancing.
  if max(before.extent(), after.extent()) <= speck {
    turns_back = before.heading().dot(after.heading()) < -0.9
    is_fold = turns_back and not advance_together(before.without_hooks(), after.without_hooks())
    return if is_fold { after.segments[0].start } else { none }
  }

  if before.extent() >= after.extent() {
    (far, near) = before.halves()
    find_between(far, after) else find_across_joint(near, after)
  } else {
    (near, far) = after.halves()
    find_between(before, far) else find_across_joint(before, near)
  }
}

// Finds a meeting that has more than a speck of the curve between its two sides. It doesn't judge
// folds, so the part may have segments of any size.
fn find_loop(part: Part) -> Point? {
  if part.extent() <= speck or part.advances_along(part.heading()) { return none }

  (first, second) = part.halves()
  find_loop(first) else find_loop(second) else find_loop_across_joint(first, second)
}

fn find_loop_across_joint(before: Part, after: Part) -> Point? {
  if advance_together(before, after) { return none }

  find_past_start(after, before) else find_past_start(before.reversed(), after)
}

fn find_past_start(one: Part, other: Part) -> Point? {
  segments = one.after_leaving(one.segments[0].start)
  if segments.is_empty() { none } else { find_between(Part { segments }, other) }
}

fn advance_together(before: Part, after: Part) -> Bool {
  heading = (before.heading() + after.heading()).normalize_or_zero()
  before.advances_along(heading) and after.advances_along(heading)
}

fn find_between(one: Part, other: Part) -> Point? {
  if are_apart(one, other) { return none }

  (larger, smaller) = if one.extent() >= other.extent() { (one, other) } else { (other, one) }
  if larger.extent() <= touching_gap { return larger.segments[0].start }

  (first, second) = larger.halves()
  find_between(first, smaller) else find_between(second, smaller)
}

// Looking across each part's own heading is what quickly clears two that run close side by side.
fn are_apart(one: Part, other: Part) -> Bool {
  axes = [
    vec2(1.0, 0.0),
    vec2(0.0, 1.0),
    one.heading().perpendicular(),
    other.heading().perpendicular(),
  ]
  axes.any(axis => {
    (one_low, one_high) = one.shadow_on(axis)
    (other_low, other_high) = other.shadow_on(axis)
    other_low - one_high > touching_gap or one_low - other_high > touching_gap
  })
}

// Returns the range that the control points cover along an axis. The curve stays inside it.
fn Part.shadow_on(self, axis: Point) -> (F64, F64) {
  var low = F64.infinity(), high = -F64.infinity()
  for segment in @segments {
    for point in segment.points() {
      low = min(low, point.dot(axis))
      high = max(high, point.dot(axis))
    }
  }

  (low, high)
}

fn Part.extent(self) -> F64 {
  (left, right) = @shadow_on(vec2(1.0, 0.0))
  (bottom, top) = @shadow_on(vec2(0.0, 1.0))
  max(right - left, top - bottom)
}

fn Part.heading(self) -> Point {
  (@segments[@segments.size - 1].end - @segments[0].start).normalize_or_zero()
}

fn Part.advances_along(self, heading: Point) -> Bool {
  @segments.all(segment => {
    segment.legs().all(leg => leg == Point.zero() or leg.dot(heading) > leg.length() * fold_angle)
  })
}

fn Part.halves(self) -> (Part, Part) {
  if @segments.size == 1 {
    (first, second) = @segments[0].halves()
    return (Part { segments: [first] }, Part { segments: [second] })
  }

  middle = @segments.size / 2
  (Part { segments: copy @segments[..middle] }, Part { segments: copy @segments[middle..] })
}

// Puts each handle that's next to its end right on it.
fn Part.without_hooks(self) -> Part {
  reach = @extent() * hook_share
  Part {
    segments: @segments.map(segment => Segment {
      ..segment,
      start_handle: snapped(segment.start_handle, segment.start, reach),
      end_handle: snapped(segment.end_handle, segment.end, reach),
    }),
  }
}

fn snapped(handle: Point, end: Point, reach: F64) -> Point {
  if (handle - end).length() < reach { end } else { handle }
}

fn Part.reversed(self) -> Part {
  Part { segments: @segments.reversed().map(segment => segment.reversed()) }
}

// Returns the rest of the part, from where it's first about two specks away from `place`.
fn Part.after_leaving(self, place: Point) -> List<Segment> {
  stays_near = @segments.all(segment => {
    segment.points().all(point => (point - place).length() <= 2 * speck)
  })

  if stays_near { return [] }
  if @extent() <= speck / 2 { return @segments }

  (near, far) = @halves()
  rest = near.after_leaving(place)
  if rest.is_empty() { far.after_leaving(place) } else { rest + far.segments }
}
