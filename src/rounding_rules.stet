// The terms that the claims on a rounded cap are written in. They don't call the checks or read
// their limits, so that a slip there can't change them too.
part of rounding

// Rounding hasn't cost the cap its fit, or put two notches on one point. The figures and the
// notches are found on the cap that they come with, so the sheet's marks start on the seam.
spec fn is_sound_rounding(request: Request, fit: Fit, places: Places) -> Bool {
  keeps_rules(request, fit.cap)
    and has_notches_apart(fit, places)
    and has_own_figures(request, fit)
    and fitting.has_true_notches(request, fit)
}

spec fn keeps_rules(request: Request, curve: Spline) -> Bool {
  length = arc_length.measure(curve)
  curve.start() == request.cap.start()
    and curve.end() == request.cap.end()
    and fitting.is_surely_within(request, length, fitting.length_of_all(request.armhole))
    and cap.height(curve) - request.cap_height.max <= length.high * 1e-9
    and request.cap_height.min - cap.height(curve) <= length.high * 1e-9
    and crossing.find(curve) is none
    and fitting.has_room(request.notches, length)
}

spec fn breaks_rule(request: Request, curve: Spline) -> Bool {
  not keeps_rules(request, curve)
    or is_surely_off(request, fitting.length_of_all(request.armhole), curve)
}

// However roughly a curve is measured, its length is between the bounds.
spec fn is_surely_off(request: Request, armhole: Length, curve: Spline) -> Bool {
  any within: F64 {
    length = arc_length.measure(curve, within)
    length.high - armhole.low - request.ease < -request.tolerance
      or length.low - armhole.high - request.ease > request.tolerance
  }
}

spec fn has_own_figures(request: Request, fit: Fit) -> Bool {
  identical(fit.height, cap.height(fit.cap)) and fitting.has_true_figures(request, fit)
}

spec fn has_notches_apart(fit: Fit, places: Places) -> Bool {
  front = rounded_point(fit.front_notch, places)
  back = rounded_point(fit.back_notch, places)
  front != back
    and if fit.shoulder_notch is some(notch) {
      rounded_point(notch, places) != front and rounded_point(notch, places) != back
    }
}

spec fn is_rounded_draft(request: Request, curve: Spline, places: Places) -> Bool {
  any height: F64 {
    fitting.is_allowed(request, height)
      and identical(curve, rounded_curve(fitting.draft_at(request, height), places))
  }
}
