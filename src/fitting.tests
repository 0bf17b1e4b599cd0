import vectors { vec2 }
import ./model { curve }
import ./request { HeightRange }

fn line(length: F64) -> Spline { curve([(0, 0), (0, 0), (length, 0), (length, 0)]) }

// The cap is two straight sides on a base of 240. So it measures 260 at a height of 50, 300 at 90,
// and 400 at 160.
fn tent() -> Request {
  Request {
    armhole: [line(130), line(150)],
    cap: curve([(0, 0), (0, 0), (120, 20), (120, 20), (120, 20), (240, 0), (240, 0)]),
    ease: 20,
    tolerance: 1e-6,
    cap_height: HeightRange { min: 50, max: 160 },
  }
}

test "finds the height that Pythagoras gives" {
  fitted = fit(tent())
  expect fitted.height.is_near(90, 1e-6) and fitted.cap.points[3].y.is_near(90, 1e-6)
  expect fitted.armhole_length.is_near(280, 1e-9) and fitted.cap_length.is_near(300, 1e-6)
}

test "the ease may be zero or negative" {
  ease = each(0.0, -15.0)
  expect fit(Request { ..tent(), ease }).cap_length.is_near(280 + ease, 1e-6)
}

test "an end of the range will do if it's just within the tolerance" {
  short = fit(Request { ..tent(), ease: 120.499999, tolerance: 0.5 })
  expect short.height == 160 and short.error.is_near(-0.499999, 1e-9)

  long = fit(Request { ..tent(), ease: -20.499999, tolerance: 0.5 })
  expect long.height == 50 and long.error.is_near(0.499999, 1e-9)
}

test "an end of the range is refused if it's just outside the tolerance" {
  expect fit(Request { ..tent(), ease: 120.500001, tolerance: 0.5 }) fails :too_short(_)
  expect fit(Request { ..tent(), ease: -20.500001, tolerance: 0.5 }) fails :too_long(_)
}

test "a range may hold one height, or every height" {
  cap_height = each(HeightRange { min: 90, max: 90 }, HeightRange { min: 0, max: 1e100 })
  expect fit(Request { ..tent(), cap_height }).height.is_near(90, 1e-6)
}

test "a draft with no width or no height is refused" {
  expect fit(Request { ..tent(), cap: curve([(1, 1), (9, 9), (0, 9), (1, 1)]) }) fails :no_width
  expect fit(Request {
    ..tent(),
    cap: curve([(0, 0), (0.1, 0.7), (0.3, 2.1), (1, 7)]),
  }) fails :flat_draft
}

test "what the arithmetic can't promise is refused" {
  expect fit(Request { ..tent(), tolerance: 1e-15 }) fails :beyond_precision

  far_away = Spline { points: tent().cap.points.map(point => point + vec2(0.0, 1e15)) }
  expect fit(Request { ..tent(), cap: far_away, ease: 21, tolerance: 0.5 }) fails :beyond_precision
}
