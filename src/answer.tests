import vectors { vec2 }
import ./model
import ./request { Shoulder }
import ./samples { blouse }
import ./spline { Spline }

// The draft is 120 high, and no two of its points' roundings change within 0.01 of each other
// unless they change together.
fn every_rounding() -> List<Spline> {
  draft = blouse.request().cap
  var curves = List.filled_by(5000, step => {
    height = 110.003 + F64(step) / 100
    Spline { points: draft.points.map(point => vec2(point.x, (point.y * height / 120).round())) }
  })

  curves.dedup()
  curves
}

const roundings: List<Spline> = every_rounding()

test "on the blouse at 0 places, no cap is missed" {
  set_time_limit(120s)
  curve = roundings[each(0..roundings.size)]
  request = blouse.request()
  ease = model.length(curve) - model.length(request.armhole[0]) - model.length(request.armhole[1])
  expect work_out(Request { ..request, ease, tolerance: 1e-4 }, 0, none).fit.cap == curve
}

test "a fit's refusal stands if no rounded cap keeps the rules" {
  places = each(0, 6)
  expect work_out(blouse.set("ease", 55.5).request(), places, none) fails :too_short(_)
  expect work_out(blouse.set("tolerance", 1e-9).request(), places, none) fails :beyond_precision

  looped = blouse.set("armhole.0.1", [135, 90]).set("armhole.0.2", [-58, 90])
  expect work_out(looped.request(), places, none) fails :armhole_crosses(_, _)
}

test "a rounded cap counts if its shoulder is between the notches, though the fit's isn't" {
  // The armhole's front is 220, and takes all of the ease.
  request = Request {
    ..blouse.set("notches.front", 215).request(),
    ease: -6,
    tolerance: 3,
    shoulder: Shoulder { front_pieces: 1, front_share: 1 },
  }

  expect work_out(request, none, none) fails :shoulder_outside(:cap, _, _, _)
  fit = work_out(request, 0, none).fit
  expect fit.shoulder_notch is some(notch) and notch.x.round() > fit.front_notch.x.round()
  expect work_out(Request { ..request, tolerance: 0.5 }, 0, none) fails :shoulder_outside(
    :cap, _, _, _,
  )
}
