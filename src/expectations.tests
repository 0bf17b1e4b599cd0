// The checks that several modules' tests make. Where one takes an `error`, that's how good the
// model's lengths are.
import vectors { vec2 }
import ./fitting { Fit }
import ./model
import ./request { Request }
import ./spline { Point }

pub fn is_at(point: Point?, x: F64, y: F64, within: F64 = 1e-6) -> Bool {
  point is some(found) and (found - vec2(x, y)).length() < within
}

pub fn expect_rules(request: Request, fitted: Fit, error: F64) {
  expect_figures_and_notches(request, fitted, error)

  armhole = model.total_length(request.armhole)
  length = model.length(fitted.cap)
  expect (length - armhole - request.ease).abs() <= request.tolerance + error
  expect fitted.error.abs() <= request.tolerance

  expect fitted.cap.start() == request.cap.start() and fitted.cap.end() == request.cap.end()
  expect request.cap_height.min <= fitted.height <= request.cap_height.max

  // Laid on the x axis at one height, the draft and the fitted cap are the same curve.
  drawn = model.at_height(request.cap, fitted.height).points
  reshaped = model.at_height(fitted.cap, fitted.height).points
  expect reshaped.size == drawn.size
  for index, point in reshaped { expect (point - drawn[index]).length() <= error }

  expect request.notches.front + request.notches.back < min(armhole, length) + error
}

pub fn expect_figures_and_notches(request: Request, fitted: Fit, error: F64) {
  (armhole, length) = (model.total_length(request.armhole), model.length(fitted.cap))
  expect (fitted.height - model.height(fitted.cap)).abs() <= error
  expect (fitted.armhole_length - armhole).abs() <= error
  expect (fitted.cap_length - length).abs() <= error
  expect (fitted.error - (length - armhole - request.ease)).abs() <= error

  notches = request.notches
  expect (fitted.front_notch - model.point_along(fitted.cap, notches.front)).length() <= error
  expect (fitted.back_notch - model.point_along(fitted.cap, length - notches.back)).length()
    <= error
}
