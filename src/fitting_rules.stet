// The terms that the claims on a fit are written in. They don't call the checks in fitting.stet or
// read its limits, so that a slip there can't change them too.
part of fitting

// Every piece counts, once.
spec fn length_of_all(pieces: [Spline]) -> Length {
  arc_length.total(pieces.map(piece => arc_length.measure(piece)))
}

spec fn draft_at(request: Request, height: F64) -> Spline {
  cap.stretched(request.cap, height / cap.height(request.cap))
}

spec fn has_height(curve: Spline, height: F64) -> Bool {
  (cap.height(curve) - height).abs() <= arc_length.measure(curve).high * 1e-9
}

spec fn has_room(notches: Notches, seam: Length) -> Bool { notches.front + notches.back < seam.low }

spec fn is_surely_within(request: Request, length: Length, armhole: Length) -> Bool {
  length.low - armhole.high - request.ease >= -request.tolerance
    and length.high - armhole.low - request.ease <= request.tolerance
}
