import vectors { vec2 }
import ./crossing
import ./model { Scribble, curve }
import ./samples { tent_cap }

// Has the model judge whether the line keeps the allowance, and returns it.
fn judged(seam: Spline, allowance: F64) -> List<Point> {
  line = trace(seam, allowance).points
  expect model.keeps_allowance(line, seam, allowance)
  line
}

fn has_corners(line: [Point], corners: [(F64, F64)]) -> Bool {
  line.size == corners.size
    and every index, (x, y) in corners { (line[index] - vec2(x, y)).length() < 0.002 }
}

fn passes(line: [Point], x: F64, y: F64) -> Bool { model.distance(line, vec2(x, y)) < 0.003 }

test "the line starts and ends square to the seam, and rounds an outward corner" {
  tent = tent_cap(90)
  line = if each(true, false) { judged(tent, 10) } else { judged(tent.reversed(), 10).reversed() }
  expect has_corners([line[0], line[line.size - 1]], [(-6, 8), (246, 8)])
  expect passes(line, 120, 100)
}

test "an inward corner stays sharp" {
  line = judged(model.polyline([(0, 0), (240, 180), (360, 90), (480, 180), (720, 0)]), 16)
  expect passes(line, 360, 110) and line.count(point => 250 < point.x < 470) == 1
}

// A hollow that's 80 wide opens through the crown.
fn bottle(mouth: F64) -> Spline {
  (left, right) = (100 - mouth / 2, 100 + mouth / 2)
  front: List<(F64, F64)> = [(0, 0), (0, 100), (left, 100), (left, 80), (60, 80), (60, 20)]
  model.polyline(front + [(140, 20), (140, 80), (right, 80), (right, 100), (200, 100), (200, 0)])
}

test "a hollow is only entered if its mouth is wider than two allowances" {
  mouth = each(0.01, 19.99, 20.0, 20.01)
  expect passes(judged(bottle(mouth), 10), 100, 30) == (mouth > 20)
}

test "an end may be too near to the seam by what the rule allows, and no more" {
  step = model.polyline([(0, 0), (10, 0), (10, 50), (60, 0)])
  seam = if each(true, false) { step } else { step.reversed() }
  expect passes(judged(seam, 10.095), 0, 10.095)
  expect trace(seam, 10.101) fails Blocked { .. }
}

test "an end that's clear may still be shut in" {
  // The seam overhangs its own start, and passes it 16 away.
  cave: List<(F64, F64)> = [(0, 0), (40, 0), (40, 40), (-30, 40), (-30, 0), (-16, 0)]
  seam = model.polyline(cave + [(-40, -5), (-40, 60), (100, 60), (100, 0)])
  expect passes(judged(seam, 8.09), -8, 0)
  expect trace(seam, 8.11) fails Blocked { .. }
}

test "a handle that's a rounding error off its end doesn't turn the line" {
  line = judged(curve([(0, 0), (-1e-9, 1e-9), (100, 1e-9), (100, 0)]), 10)
  expect has_corners(line, [(0, 10), (100, 10)])
}

test "the allowance may be far smaller than the cap, or far larger" {
  (size, allowance) = each((10.0, 1e-300), (10.0, 1400.0), (1e-4, 10.0), (1e-90, 10.0))
  expect judged(curve([(0, 0), (size, size), (2 * size, size), (3 * size, 0)]), allowance) succeeds
}

test "the check sees a fault between a line's corners" {
  line = Polyline { points: [vec2(0.0, 10.0), vec2(100.0, 10.0)] }
  (depth, is_stray) = each((0.09, false), (0.11, true), (-0.09, false), (-0.11, true))
  seam = Polyline { points: [vec2(0.0, 0.0), vec2(37.0, depth), vec2(100.0, 0.0)] }
  expect (find_stray(line, seam, 10) is not none) == is_stray
}

test "the check sees a line that crosses the seam, however small the allowance is" {
  line = Polyline { points: [vec2(0.0, 0.05), vec2(100.0, -0.05)] }
  expect find_stray(line, Polyline { points: [vec2(0.0, 0.0), vec2(100.0, 0.0)] }, 0.01) is not none
}

type Allowance = Int where 1 <= it <= 30

test "any line that's traced keeps the allowance" (scribble: Scribble, allowance: Allowance) {
  seam = Spline { points: scribble.curve().points.map(point => point * 5) }
  if seam.start() == seam.end() or crossing.find(seam) is not none { return }

  line = trace(seam, F64(allowance)) catch _ { return }
  expect model.keeps_allowance(line.points, seam, F64(allowance))
}

test "a seam with no overhang is only refused if an end is too near to it" (
  scribble: Scribble,
  allowance: Allowance,
) {
  rises = scribble.curve().points
  points = List.filled_by(rises.size, index => vec2(F64(index) * 10, rises[index].y * 5))
  (seam, last, distance) = (Spline { points }, points.size - 1, F64(allowance))
  ends = [(points[0], points[1] - points[0]), (points[last], points[last] - points[last - 1])].map(
    ((end, step)) => end + vec2(-step.y, step.x) * (distance / step.length())
  )

  line = judged(seam, distance) catch _ {
    expect ends.any(end => model.distance(model.samples(seam), end) < distance - 0.095)
    return
  }

  expect (line[0] - ends[0]).length() < 1e-9 and (line[line.size - 1] - ends[1]).length() < 1e-9
}
