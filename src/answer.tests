import vectors { vec2 }
import ./model
import ./pattern_file
import ./spline { Spline }

const blouse: Str = embed "../examples/blouse.json"

// The draft is 120 high, and no two of its points' roundings change within 0.01 of each other
// unless they change together.
fn every_rounding() -> List<Spline> {
  draft = (pattern_file.parse(blouse) catch _ { panic("the example is a pattern") }).cap
  var curves = List.filled_by(5000, step => {
    height = 110.003 + F64(step) / 100
    Spline { points: draft.points.map(point => vec2(point.x, (point.y * height / 120).round())) }
  })

  curves.dedup()
  curves
}

const roundings: List<Spline> = every_rounding()

test "on the blouse at 0 places, no cap is missed" {
  curve = roundings[each(0..roundings.size)]
  request = pattern_file.parse(blouse)
  ease = model.length(curve) - model.length(request.armhole[0]) - model.length(request.armhole[1])
  expect work_out(Request { ..request, ease, tolerance: 1e-4 }, 0, none).marked.fit.cap == curve
}
