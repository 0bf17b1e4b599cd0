import ./expectations { is_at }
import ./fitting
import ./model { straight }
import ./samples { tent }

// The armhole's pieces measure 100, 30 and 150. With an ease of 20, the cap's sides are 150 each.
fn in_three_pieces(front_pieces: Int, front_share: F64) -> Request {
  Request {
    ..tent.set("cap_height.max", 90).request(),
    armhole: [straight(100), straight(30), straight(150)],
    shoulder: Shoulder { front_pieces, front_share },
  }
}

fn fitted_notch(request: Request) -> Point {
  fitting.fit(request).shoulder_notch else panic("no shoulder was asked for")
}

test "the notch is past the front by the front's share of the ease" {
  (pieces, share, distance) = each((1, 0.0, 100.0), (2, 0.25, 135.0), (2, 1.0, 150.0))
  expect is_at(fitted_notch(in_three_pieces(pieces, share)), 0.8 * distance, 0.6 * distance)
}

test "the ease that's shared is the cap's real one, and not the one that was asked for" {
  request = Request { ..in_three_pieces(2, 0.5), ease: 24, tolerance: 5 }
  expect is_at(fitted_notch(request), 0.8 * 140, 0.6 * 140)
}

test "on the armhole, the shoulder may be next to a notch but not on it" {
  (front, back) = each((130.0, 75.0), (50.0, 150.0))
  on = Request { ..in_three_pieces(2, 0.5), notches: Notches { front, back } }
  expect fitted_notch(on) fails :shoulder_outside(:armhole, _, _, _)

  beside = Request { ..on, notches: Notches { front: front - 1e-6, back: back - 1e-6 } }
  expect fitted_notch(beside) succeeds
}

test "a negative ease can pull the shoulder onto a notch of the cap" {
  (front, back) = each((120.0, 75.0), (50.0, 140.0))
  on = Request { ..in_three_pieces(2, 0.5), ease: -20, notches: Notches { front, back } }
  expect fitted_notch(on) fails :shoulder_outside(:cap, _, _, _)

  beside = Request { ..on, notches: Notches { front: front - 1e-6, back: back - 1e-6 } }
  expect fitted_notch(beside) succeeds
}
