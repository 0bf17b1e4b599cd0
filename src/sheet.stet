// Lays a fitted cap out for cutting: at true size, with its underarm line level and its crown on
// top.
import vectors { vec2 }
import ./cap
import ./cutting_line
import ./edge_tree { EdgeTree }
import ./fitting { Fit }
import ./polyline { Edge, Polyline }
import ./refusal { Refusal }
import ./request { Sheet, Unit }
import ./spline { Point, Spline }

// Lengths are in millimeters, from the front underarm, and y points up. Each notch's mark runs from
// the seam to the cutting line.
pub data Drawing {
  seam: Spline,
  cut: Polyline,
  front: Edge,
  back: Edge,
  shoulder: Edge?,
  unit: Unit,
}

const longest_mm = 3000.0

pub fn draw(sheet: Sheet, fit: Fit) -> Drawing {
  // The seam and the notches are the fit's own, and all of them are moved alike.
  spec placement = placement_of(fit.cap, sheet.unit)
  claim if succeeds {
    result.seam.points.size == fit.cap.points.size and every index, point in fit.cap.points {
      identical(result.seam.points[index], placement.on_sheet(point))
    }
  }

  claim if succeeds {
    identical(result.front.start, placement.on_sheet(fit.front_notch))
      and identical(result.back.start, placement.on_sheet(fit.back_notch))
      and identical(
        result.shoulder?.start,
        fit.shoulder_notch.map(notch => placement.on_sheet(notch)),
      )
  }

  // No cutting line skips its checks, which are against that seam and the allowance in millimeters.
  claim if succeeds {
    cutting_line.passes_checks(result.cut, result.seam, in_mm(sheet.allowance, sheet.unit))
  }

  // The unit is blamed just when the sheet is too long, and the allowance only if it isn't.
  claim if in_mm(fit.cap_length + 2 * sheet.allowance, sheet.unit) > 3000 {
    fails :unlikely_unit(_, _)
  } else {
    succeeds or fails :no_cutting_line(_, _)
  }

  length = (fit.cap_length + 2 * sheet.allowance) * sheet.unit.millimeters
  if length > longest_mm { fail Refusal.unlikely_unit(sheet.unit, length / 1000) }

  place = placement_of(fit.cap, sheet.unit)
  seam = Spline { points: fit.cap.points.map(point => place.on_sheet(point)) }
  cut = cutting_line.trace(seam, sheet.allowance * sheet.unit.millimeters) catch blocked {
    fail Refusal.no_cutting_line(sheet, place.in_pattern(blocked.near))
  }

  tree = EdgeTree(cut)
  Drawing {
    seam,
    cut,
    front: mark(place.on_sheet(fit.front_notch), tree),
    back: mark(place.on_sheet(fit.back_notch), tree),
    shoulder: fit.shoulder_notch.map(notch => mark(place.on_sheet(notch), tree)),
    unit: sheet.unit,
  }
}

fn mark(notch: Point, cut: EdgeTree) -> Edge {
  Edge { start: notch, end: cut.nearest_edge(notch).nearest_to(notch) }
}

// `rightward` is the unit vector in the pattern that becomes the sheet's x axis.
data Placement { origin: Point, rightward: Point, scale: F64 }

fn placement_of(curve: Spline, unit: Unit) -> Placement {
  claim result.scale == in_mm(1, unit)

  up = cap.toward_crown(curve)
  Placement { origin: curve.start(), rightward: vec2(up.y, -up.x), scale: unit.millimeters }
}

fn Placement.on_sheet(self, point: Point) -> Point {
  step = point - @origin
  vec2(@rightward.dot(step), @rightward.cross(step)) * @scale
}

fn Placement.in_pattern(self, point: Point) -> Point { @origin + point.rotate(@rightward) / @scale }

spec fn in_mm(length: F64, unit: Unit) -> F64 {
  length * match unit {
    :mm => 1.0
    :cm => 10.0
    :inch => 25.4
  }
}
