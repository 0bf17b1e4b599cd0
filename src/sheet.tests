import ./expectations { is_at }
import ./model

// The notches are on the first and the last corner that aren't ends.
fn fit_of(corners: [(F64, F64)], angle: F64 = 0.0) -> Fit {
  turn = vec2(angle.cos(), angle.sin())
  points = model.polyline(corners).points.map(point => (point + vec2(7.0, -3.0)).rotate(turn))
  curve = Spline { points }
  Fit {
    cap: curve,
    height: cap.height(curve),
    front_notch: points[3],
    back_notch: points[points.size - 4],
    shoulder_notch: none,
    armhole_length: 1,
    cap_length: model.length(curve).round_to(6),
    error: 0,
  }
}

test "a cap is turned crown up at true size, and never mirrored" {
  (unit, mm) = each((Unit.mm, 1.0), (Unit.cm, 10.0), (Unit.inch, 25.4))
  side = each(1.0, -1.0)
  fit = fit_of([(0, 0), (4, 3 * side), (9, -side), (14, 0)], angle: F64(each(0..7)))
  drawing = draw(Sheet { unit, allowance: 0.5 }, fit)

  // Turning a cap over from below the line puts its back on the left.
  expect is_at(drawing.seam.start(), 0, 0) and is_at(drawing.seam.end(), 14 * side * mm, 0)
  expect is_at(drawing.front.start, 4 * side * mm, 3 * mm)
  expect is_at(drawing.back.start, 9 * side * mm, -mm)
  expect drawing.cut.points[drawing.cut.highest()].y.is_near(3.5 * mm, 0.003)
  expect drawing.shoulder is none
}

test "if both sides reach as far, the left is the crown, at any angle" {
  (first, angle) = (each(3.0, -3.0), F64(each(0..20)))
  sheet = Sheet { unit: :mm, allowance: 1 }
  tie = fit_of([(0, 0), (4, first), (12, -first), (16, 0)], angle)
  expect is_at(draw(sheet, tie).seam.end(), 16, 0)

  lower = fit_of([(0, 0), (4, first - 1e-7), (12, -first - 1e-7), (16, 0)], angle)
  expect is_at(draw(sheet, lower).seam.end(), -16, 0)
}

test "a mark in an inward corner goes to the cutting line's corner" {
  fit = fit_of([(0, 0), (24, 18), (36, 9), (48, 18), (72, 0)])
  drawing =
    draw(Sheet { unit: :cm, allowance: 1.6 }, Fit { ..fit, shoulder_notch: fit.cap.points[6] })
  expect drawing.shoulder is some(line) and is_at(line.start, 360, 90) and is_at(line.end, 360, 110)
}

test "a cap with its allowances may be 3 meters long, and no more" {
  fit = fit_of([(0, 0), (80, 60), (160, 0)])
  expect draw(Sheet { unit: :cm, allowance: 50 }, fit) succeeds
  expect draw(Sheet { unit: :cm, allowance: each(50.0001, 1e100) }, fit) fails :unlikely_unit(_, _)
}

test "a refused allowance is placed in the pattern's own coordinates" {
  fit = fit_of([(0, 0), (1, 0), (1, -5), (6, 0)])
  _ = draw(Sheet { unit: :cm, allowance: 2 }, fit) catch refusal {
    expect refusal is :no_cutting_line(_, near) and is_at(near, 7, -5)
    return
  }

  panic("it wasn't refused")
}
