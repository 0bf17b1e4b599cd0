// Places the notch that meets the shoulder seam. It's marked once a height has been chosen. If it's
// refused, that's final without --places, but with it the search goes on to other heights.
import ./arc_length
import ./noise
import ./refusal { Refusal, Seam }
import ./request { Notches, Request, Shoulder }
import ./spline { Point, Spline }

// Returns none if the pattern doesn't ask for a shoulder notch.
pub fn notch(request: Request, cap: Spline, cap_length: F64, armhole_length: F64) -> Point? {
  spec ease = cap_length - armhole_length
  claim if request.shoulder is none { succeeds and result is none }

  // It's walked to from the front underarm, past the armhole's front and its share of the ease.
  claim if succeeds and request.shoulder is some(asked) {
    result is not none
      and identical(result, arc_length.point_along(cap, on_cap(request, asked, ease)))
  }

  // It's never on or beyond another notch, on either of the edges that are sewn together.
  claim if succeeds and request.shoulder is some(asked) {
    (front, back) = (request.notches.front, request.notches.back)
    front < on_armhole(request, asked) < armhole_length - back
      and front < on_cap(request, asked, ease) < cap_length - back
  }

  // It's only refused if it isn't clear of them, on the seam that the refusal names.
  claim if fails refusal {
    request.shoulder is some(asked) and match refusal {
      :shoulder_outside(:armhole, distance, _, _) => identical(distance, on_armhole(request, asked))
        and not is_clear(request.notches, distance, armhole_length)
      :shoulder_outside(:cap, distance, _, _) => identical(distance, on_cap(request, asked, ease))
        and not is_clear(request.notches, distance, cap_length)
      else => false
    }
  }

  shoulder = try request.shoulder
  front_length = arc_length.measure_all(request.armhole[..shoulder.front_pieces]).estimate()
  check_between(request.notches, :armhole, front_length, armhole_length)

  along_cap = front_length + shoulder.front_share * (cap_length - armhole_length)
  check_between(request.notches, :cap, along_cap, cap_length)

  point = arc_length.point_along(cap, along_cap)
    else panic("a shoulder that was checked is past the cap's end")
  point
}

// The shoulder was `distance` along one cap that fits, whose notches were at `front` and `back`.
// Returns whether it could be between them on another.
pub fn may_another_cap_clear(request: Request, distance: F64, front: F64, back: F64) -> Bool {
  // No two caps that fit differ in length by more than this.
  leeway = 2 * request.tolerance
  front - leeway <= distance <= back + leeway
}

fn check_between(notches: Notches, seam: Seam, distance: F64, length: F64) {
  (front, back) = (notches.front, length - notches.back)
  margin = length.abs() * noise.share
  if not (front + margin < distance < back - margin) {
    fail Refusal.shoulder_outside(seam, distance, front, back)
  }
}

// These two are the shoulder's distances from the front underarm.
spec fn on_armhole(request: Request, asked: Shoulder) -> F64 {
  front = request.armhole[..asked.front_pieces]
  arc_length.total(front.map(piece => arc_length.measure(piece))).estimate()
}

spec fn on_cap(request: Request, asked: Shoulder, ease: F64) -> F64 {
  on_armhole(request, asked) + asked.front_share * ease
}

spec fn is_clear(notches: Notches, distance: F64, length: F64) -> Bool {
  notches.front + length.abs() * 1e-9 < distance < length - notches.back - length.abs() * 1e-9
}
