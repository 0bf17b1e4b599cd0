import ./expectations { is_at }
import ./model
import ./request { HeightRange, Notches, Shoulder }
import ./samples { tent_cap }

// The draft fits as it's drawn, and no other height is allowed.
fn as_drawn(draft: Spline) -> Request {
  half = model.straight(model.length(draft) / 2)
  Request {
    armhole: [half, half],
    cap: draft,
    ease: 0,
    tolerance: 5,
    cap_height: HeightRange { min: cap.height(draft), max: cap.height(draft) },
    notches: Notches { front: 50, back: 75 },
  }
}

fn fit_and_round(request: Request, places: Places) -> Fit {
  round(request, fitting.fit(request), places)
}

test "a cap that keeps the rules is just rounded" {
  fit = fit_and_round(as_drawn(model.polyline([(0, 0), (120.3, 90), (240, 0)])), 0)
  expect fit.cap == tent_cap(90)
  expect is_at(fit.front_notch, 40, 30) and is_at(fit.back_notch, 180, 45)
}

test "an underarm end is never moved" {
  draft = model.polyline([(0, 0), (120, 90), (240.35, 0)])
  request = as_drawn(each(draft, draft.reversed()))
  expect fit_and_round(request, 1) fails :too_few_places(1, :moves_end(_))
  expect fit_and_round(request, 2).cap == request.cap
}

test "a rounded cap has to be within the tolerance" {
  // Moving this corner to 30 changes the length by 0.16.
  draft = model.polyline([(0, 0), (each(29.6, 30.4), 40), (210, 40), (240, 0)])
  expect fit_and_round(Request { ..as_drawn(draft), tolerance: 0.15 }, 0) fails :too_few_places(
    0,
    :misses_length(_),
  )
  expect fit_and_round(Request { ..as_drawn(draft), tolerance: 0.17 }, 0).cap.points[3].x == 30
}

test "a rounded cap has to have an allowed height" {
  expect fit_and_round(as_drawn(tent_cap(89.99999)), 4) fails :too_few_places(4, :too_high(_))
  expect fit_and_round(as_drawn(tent_cap(90.00001)), 4) fails :too_few_places(4, :too_low(_))
  expect fit_and_round(as_drawn(tent_cap(90.00001)), 5).cap == tent_cap(90.00001)
}

test "a narrow neck isn't rounded shut" {
  draft = model.polyline([(0, 0), (119.8, 50), (100, 90), (140, 90), (120.2, 50), (240, 0)])
  expect fit_and_round(as_drawn(draft), 0) fails :too_few_places(0, :crosses(_))
  expect fit_and_round(as_drawn(draft), 1).cap == draft
}

const halfway = Shoulder { front_pieces: 1, front_share: 0.5 }

test "the notches are walked to along the rounded cap" {
  // The first 60 of the seam zigzag slightly. Once rounded, each step is 1 across and 1 up or down.
  zigzag = List.filled_by(60, step => (F64(step + 1), if step % 2 == 0 { 0.51 } else { 0.49 }))
  draft = model.polyline([(0.0, 0.0)] + zigzag + [(120.0, 80.0), (180.0, 0.0)])
  request = Request { ..as_drawn(draft), tolerance: 30, shoulder: halfway }
  fit = fit_and_round(request, 0)
  expect is_at(fit.front_notch, 35.355, 0.645, within: 1e-3)
  expect is_at(fit.back_notch, 135, 60)
  expect is_at(fit.shoulder_notch, 94.544, 46.059, within: 1e-3)

  turned = Request { ..request, cap: draft.reversed(), shoulder: none }
  expect is_at(fit_and_round(turned, 0).back_notch, 53.033, 0.967, within: 1e-3)

  only_shoulder = Request { ..request, notches: Notches { front: 0, back: 0 } }
  expect is_at(fit_and_round(only_shoulder, 0).shoulder_notch, 94.544, 46.059, within: 1e-3)
}

test "two notches aren't rounded to one point" {
  request = each(
    Request { ..as_drawn(tent_cap(90)), notches: Notches { front: 50, back: 249.8 } },
    Request {
      ..as_drawn(tent_cap(90)),
      notches: Notches { front: 149.8, back: 0 },
      shoulder: halfway,
    },
    Request {
      ..as_drawn(tent_cap(90)),
      notches: Notches { front: 0, back: 149.8 },
      shoulder: halfway,
    },
  )
  expect fit_and_round(request, 0) fails :too_few_places(0, :notches_meet)
  expect fit_and_round(request, 1).cap == tent_cap(90)
}

test "a cap isn't rounded until it's too short for its notches" {
  draft = model.polyline([(0, 0), (29.6, 40), (210, 40), (240, 0)])
  request = Request { ..as_drawn(draft), notches: Notches { front: 280.1, back: 0 } }
  expect fit_and_round(request, 0) fails :too_few_places(0, :notches_meet)
}

test "if the first cap can't be rounded, the nearest that can is used" {
  // The first height is 89.3, and the whole ones from 90 to 92 all fit.
  request = Request { ..as_drawn(tent_cap(89)), cap_height: HeightRange { min: 89.3, max: 100 } }
  fit = fit_and_round(request, 0)
  expect fit.cap == tent_cap(90) and fit.height == 90 and fit.cap_length.is_near(300, 1e-6)

  lowered = Request { ..request, cap_height: HeightRange { min: 0, max: 88.7 } }
  expect fit_and_round(lowered, 0).cap == tent_cap(88)
}

test "a height far across the tolerance is found, however many roundings are nearer" {
  // The cap is 300 long at a height of 90, and only has room for these notches above 93.3.
  request = Request {
    ..as_drawn(tent_cap(90)),
    armhole: [model.straight(310)],
    ease: -10,
    cap_height: HeightRange { min: 80, max: 100 },
    notches: Notches { front: 152, back: 152 },
  }

  fit = fit_and_round(request, 4)
  expect 304 < fit.cap_length < 305 and (fit.front_notch - fit.back_notch).length() > 1e-4
}

test "if no other cap can be rounded either, the refusal describes the first" {
  cap_height = HeightRange { min: 89.3, max: 100 }
  request = Request { ..as_drawn(tent_cap(89)), cap_height, tolerance: 1 }
  expect fit_and_round(request, 0) fails :too_few_places(0, :too_low(_))
}
