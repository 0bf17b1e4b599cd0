import vectors { vec2 }
import ./expectations { expect_rules, is_at }
import ./model { Scribble, curve, straight }
import ./request { HeightRange }
import ./samples { tent }

test "finds the height that Pythagoras gives" {
  fitted = fit(tent.request())
  expect fitted.height.is_near(90, 1e-6) and fitted.cap.points[3].y.is_near(90, 1e-6)
  expect fitted.armhole_length.is_near(280, 1e-9) and fitted.cap_length.is_near(300, 1e-6)
}

test "the ease may be zero or negative" {
  ease = each(0.0, -15.0)
  expect fit(Request { ..tent.request(), ease }).cap_length.is_near(280 + ease, 1e-6)
}

test "an end of the range will do if it's just within the tolerance" {
  short = fit(Request { ..tent.request(), ease: 120.499999, tolerance: 0.5 })
  expect short.height == 160 and short.error.is_near(-0.499999, 1e-9)

  long = fit(Request { ..tent.request(), ease: -20.499999, tolerance: 0.5 })
  expect long.height == 50 and long.error.is_near(0.499999, 1e-9)
}

test "an end of the range is refused if it's just outside the tolerance" {
  expect fit(Request { ..tent.request(), ease: 120.500001, tolerance: 0.5 }) fails :too_short(_)
  expect fit(Request { ..tent.request(), ease: -20.500001, tolerance: 0.5 }) fails :too_long(_)
}

test "a cap that's off by exactly the tolerance isn't blamed on a fine tolerance" {
  ease = each(120.5, -20.5)
  expect fit(Request { ..tent.request(), ease, tolerance: 0.5 }) fails :too_close_to_call(_)
}

test "a range may hold one height, or every height" {
  cap_height = each(HeightRange { min: 90, max: 90 }, HeightRange { min: 0, max: 1e100 })
  expect fit(Request { ..tent.request(), cap_height }).height.is_near(90, 1e-6)
}

test "a draft with no width or no height is refused" {
  expect fit(Request {
    ..tent.request(),
    cap: curve([(1, 1), (9, 9), (0, 9), (1, 1)]),
  }) fails :no_width

  expect fit(Request {
    ..tent.request(),
    cap: curve([(0, 0), (0.1, 0.7), (0.3, 2.1), (1, 7)]),
  }) fails :flat_draft
}

test "a draft that's all but flat is fitted at any angle" {
  angle = F64(each(0..20)) * 0.3
  thin = curve([(0, 0), (60, 5e-7), (180, 4e-7), (240, 0)])
  turned = thin.points.map(point => point.rotate(vec2(angle.cos(), angle.sin())))
  expect fit(Request { ..tent.request(), cap: Spline { points: turned } }).cap_length
    .is_near(300, 1e-6)
}

test "what the arithmetic can't promise is refused" {
  expect fit(Request { ..tent.request(), tolerance: 1e-15 }) fails :beyond_precision

  far_away = Spline { points: tent.request().cap.points.map(point => point + vec2(0.0, 1e15)) }
  expect fit(Request {
    ..tent.request(),
    cap: far_away,
    ease: 21,
    tolerance: 0.5,
  }) fails :too_far_from_origin(_)
}

test "a cap isn't called too short because its coordinates can't reach the greatest height" {
  // It would measure 312.4 at a height of 100, but out here that's rounded to 96.
  far_away = cap.stretched(tent.request().cap, 1.6).points.map(point => point + vec2(0.0, 1e17))
  expect fit(Request {
    ..tent.request(),
    cap: Spline { points: far_away },
    ease: 32.4,
    tolerance: 0.5,
    cap_height: HeightRange { min: 50, max: 100 },
  }) fails :too_far_from_origin(_)
}

type Digits = Int where 0 <= it <= 15

test "a pattern that fits is only refused for the precision that it really lacks" (
  distance_digits: Digits,
  tolerance_digits: Digits,
  ease: Percent,
  turn: Percent,
) {
  distance = F64(10).powi(distance_digits)
  tolerance = F64(10).powi(1 - tolerance_digits)
  heading = vec2(F64(turn).cos(), F64(turn).sin())
  points = tent.request().cap.points.map(point => (point + vec2(0.0, distance)).rotate(heading))
  _ = fit(Request {
    ..tent.request(),
    cap: Spline { points },
    ease: F64(ease),
    tolerance,
  }) catch refusal {
    // The cap measures from 280 to 380, and a coordinate is good to about 16 digits.
    if refusal is :beyond_precision {
      expect tolerance < max(380 * 1e-9, distance * 1e-15)
    } else {
      expect refusal is :too_far_from_origin(_) and distance > 280 * 1e6
    }

    return
  }
}

test "a cap or an armhole with a loop is refused" {
  looped = curve([(0, 0), (400, 200), (-200, 200), (200, 0)])
  expect fit(Request { ..tent.request(), cap: looped }) fails :draft_crosses(_)
  expect fit(Request { ..tent.request(), armhole: [straight(10), looped] }) fails :armhole_crosses(
    1,
    _,
  )
}

// The cap comes nearest to its length at a height of 0, where it folds back on itself.
fn overhang(greatest_height: F64) -> Request {
  draft = curve([(0, 0), (-100, 100), (300, 100), (200, 0)])
  Request {
    ..tent.request(),
    armhole: [straight(model.length(cap.stretched(draft, 0)))],
    cap: draft,
    ease: -0.01,
    tolerance: 0.1,
    cap_height: HeightRange { min: 0, max: greatest_height },
  }
}

test "an overhang that would be pressed flat is refused" {
  expect fit(overhang(each(0.0, 0.001))) fails :fit_crosses(_, _)
}

test "an overhang is raised if the tolerance allows it" {
  request = overhang(100)
  fitted = fit(request)
  expect model.length(fitted.cap).is_near(model.length(request.armhole[0]) + request.ease, 0.1)
  expect fitted.height > 0.5 and not model.crosses(fitted.cap)
}

test "a spike is lowered if the tolerance allows it" {
  // The corner is 0.34 degrees at the exact length, and 0.46 at the least that's allowed.
  request = Request { ..tent.request(), armhole: [straight(80_000)], ease: 0, tolerance: 20_000 }
  fitted = fit(Request { ..request, cap_height: HeightRange { min: 0, max: 1e6 } })
  expect fitted.error.is_near(-20_000, 0.001)
}

test "each notch is at its distance from its own end" {
  fitted = fit(tent.request())
  expect is_at(fitted.front_notch, 40, 30)
  expect is_at(fitted.back_notch, 180, 45)
}

test "a notch may be at an underarm, or past the top" {
  fitted = fit(Request { ..tent.request(), notches: Notches { front: 250, back: 0 } })
  expect is_at(fitted.front_notch, 200, 30)
  expect fitted.back_notch == vec2(240.0, 0.0)
}

test "notches that meet or pass each other are refused" {
  notches = Notches { front: 140, back: each(140.0, 500.0) }
  expect fit(Request { ..tent.request(), notches }) fails :notches_overlap(:armhole, _, _)
  expect fit(Request {
    ..tent.request(),
    ease: -15,
    notches: Notches { front: 135, back: 135 },
  }) fails :notches_overlap(:cap, _, _)
}

test "a search that stops just short doesn't cost the notches their room" {
  // The first height that's near enough makes the cap 279.4 long.
  fitted = fit(Request {
    ..tent.request(),
    ease: 0,
    tolerance: 10,
    cap_height: HeightRange { min: 50, max: 93 },
    notches: Notches { front: 140, back: 139.8 },
  })

  expect fitted.cap_length.is_near(280, 1e-6)
}

test "the whole tolerance is used before the notches are refused" {
  // The cap may measure up to 266.
  request = Request { ..tent.request(), ease: -15, tolerance: 1 }
  fitted = fit(Request { ..request, notches: Notches { front: 130, back: 135.99999 } })
  expect 265.99999 < fitted.cap_length <= 266

  notches = Notches { front: 130, back: 136.00001 }
  expect fit(Request { ..request, notches }) fails :notches_overlap(:cap, _, _)
}

type Height = Int where 1 <= it <= 12
type Ease = Int where -2 <= it <= 5

// The armhole is cut to suit the draft at the `ideal` height, which may be outside the range.
test "the model agrees with every fit and every refusal" (
  scribble: Scribble,
  ideal: Height,
  limits: (Height, Height),
  ease: Ease,
) {
  draft = scribble.curve()
  if draft.start() == draft.end() or model.height(draft) < 1e-9 {
    expect fit(Request { ..tent.request(), cap: draft }) fails :no_width | :flat_draft
    return
  }

  target = model.length(model.at_height(draft, F64(ideal)))
  armhole_length = target * (1 - F64(ease) / 100)
  request = Request {
    armhole: [straight(armhole_length)],
    cap: draft,
    ease: target - armhole_length,
    tolerance: each(0.25, 1e-4),
    cap_height: HeightRange {
      min: F64(min(limits.0, limits.1)),
      max: F64(max(limits.0, limits.1)),
    },
    notches: Notches { front: target / 5, back: target / 3 },
  }

  fitted = fit(request) catch refusal { return expect_reason(request, target, refusal) }
  expect_rules(request, fitted, model_error)
  expect not model.crosses(fitted.cap)
}

// The model's lengths are this good.
const model_error = 1e-5

fn expect_reason(request: Request, target: F64, refusal: Refusal) {
  // A crossing is compared with the model in crossing.tests.
  if refusal is :draft_crosses(near) {
    expect crossing.find(request.cap) == near
    return
  }

  if refusal is :fit_crosses(height, near) {
    expect model.folds_near(cap.stretched(request.cap, height / model.height(request.cap)), near)
    return
  }

  expect refusal is :too_short(_) | :too_long(_)
  range = request.cap_height
  for step in 0..=4 {
    height = range.min + (range.max - range.min) * F64(step) / 4
    error = model.length(model.at_height(request.cap, height)) - target
    expect (if refusal is :too_short(_) { -error } else { error }) > request.tolerance - model_error
  }
}

test "a cusp is blamed on the draft" {
  cusped = curve([(0, 0), (0, 0), (0, 0), (5, 1), (6, 3), (5, 3), (6, 1), (5, 5), (5, 1), (0, 3)])
  expect fit(Request { ..tent.request(), cap: cusped }) fails :draft_crosses(_)
}

test "a sharp corner that would be pressed into a fold is refused" {
  spiked = curve([(0, 0), (0, 0), (3, 1), (1, -8), (3, 0), (1, 0), (1, 0), (0, 0), (0, 0), (1, 2)])
  expect fit(Request {
    armhole: [straight(model.length(model.at_height(spiked, 1)))],
    cap: spiked,
    ease: 0,
    tolerance: 0.25,
    cap_height: HeightRange { min: 1, max: 1 },
    notches: Notches { front: 1, back: 1 },
  }) fails :fit_crosses(_, _)
}

// A cap with two thin spikes, whose corners are of these angles. The first stands up, so it closes
// as the cap is raised. The second lies level, so it closes as the cap is lowered.
fn two_spikes(upright_degrees: F64, level_degrees: F64) -> Spline {
  upright_gap = 100 * upright_degrees.to_radians().tan()
  level_gap = 50 * level_degrees.to_radians().tan()
  model.polyline([
    (0, 0),
    (100, 0),
    (100, 100),
    (100 + upright_gap, 0),
    (200, 0),
    (250, 50),
    (300, 50),
    (250, 50 + level_gap),
    (300, 80),
    (400, 0),
  ])
}

test "a draft that fits as it's drawn isn't refused because other heights fold" {
  draft = two_spikes(0.42, 0.42)
  fitted = fit(Request {
    ..tent.request(),
    armhole: [straight(model.length(draft))],
    cap: draft,
    ease: 50,
    tolerance: 200,
    cap_height: HeightRange { min: 0, max: 1000 },
  })

  expect 95 < fitted.height < 105 and not model.crosses(fitted.cap)
}

test "a cap is found between the height that the notches need and the one that folds" {
  // The notches need a cap of 57,000, and from about 68,500 its corner is a fold.
  fitted = fit(Request {
    ..tent.request(),
    armhole: [straight(100_000)],
    ease: each(-25_000.0, -45_000.0),
    tolerance: 40_000,
    cap_height: HeightRange { min: 0, max: 1e6 },
    notches: Notches { front: 28_000, back: 29_000 },
  })

  expect 57_000 < fitted.cap_length < 68_500
}

type Hundredths = Int where 41 <= it <= 60
type Percent = Int where 0 <= it <= 100

// The pattern is made to suit the draft at a `known` height, which may still fold.
test "if one height fits, so does any range that holds it" (
  corners: (Hundredths, Hundredths),
  known: Percent,
  error: Percent,
  room: Percent,
  reach: (Percent, Percent),
) {
  draft = two_spikes(F64(corners.0) / 100, F64(corners.1) / 100)
  height = 75 + F64(known) / 2
  length = model.length(model.at_height(draft, height))
  tolerance = each(10.0, 100.0, 400.0)
  request = Request {
    armhole: [straight(2000)],
    cap: draft,
    ease: length - 2000 + tolerance * F64(error - 50) / 51,
    tolerance,
    cap_height: HeightRange { min: height, max: height },
    notches: Notches { front: 100, back: length - 100.01 - F64(room * room) / 20 },
  }

  _ = fit(request) catch :fit_crosses(_, _) { return }

  range = HeightRange { min: height * F64(reach.0) / 100, max: height + F64(reach.1) * 5 }
  fitted = fit(Request { ..request, cap_height: range })
  expect (model.length(fitted.cap) - 2000 - request.ease).abs() <= tolerance + model_error
  expect request.notches.front + request.notches.back < model.length(fitted.cap)
}
