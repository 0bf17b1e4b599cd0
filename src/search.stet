// Looks for the height that gives a cap its length.
//
// A taller cap is always longer, since the stretch lengthens every part that isn't level and
// shortens none. So the ends of the range show whether any height fits, and bisection finds it.
import ./request { HeightRange }

// Halving finds no float between the two.
pub spec fn is_next_to(below: F64, above: F64) -> Bool {
  below <= above and not (below < (below + above) / 2 < above)
}

// Returns a height whose `excess` is within `aim` of 0, or the nearest to that in the range.
// `excess` says how much too long the cap is at a height.
pub fn best_height(range: HeightRange, aim: F64, excess: fn(F64) -> F64) -> F64 {
  claim range.min <= result <= range.max

  // It only settles for less at an end that the answer is beyond, or if it runs out of floats.
  claim excess(result).abs() <= aim
    or (result == range.min and excess(result) >= 0)
    or (result == range.max and excess(result) <= 0)
    or any below: F64 {
      is_next_to(below, result) and not (excess(below) >= 0) and not (excess(result) < 0)
    }

  if excess(range.min) >= 0 { return range.min }
  if excess(range.max) <= 0 { return range.max }

  var too_short: F64 = range.min, too_long: F64 = range.max
  loop {
    invariant range.min <= too_short <= too_long <= range.max
    invariant not (excess(too_short) >= 0) and not (excess(too_long) < 0)

    middle = (too_short + too_long) / 2
    if not (too_short < middle < too_long) { return too_long }  // No float is left between them.

    error = excess(middle)
    if error.abs() <= aim { return middle }
    if error < 0 { too_short = middle } else { too_long = middle }
  }
}

const one_to_nine = HeightRange { min: 1, max: 9 }

expect best_height(one_to_nine, 1e-9, height => height * height - 2).is_near(F64(2).sqrt(), 1e-9)
expect best_height(one_to_nine, 1e-9, height => height) == 1
expect best_height(one_to_nine, 1e-9, height => height - 10) == 9

test "the search ends even if no height is close enough" {
  widest = HeightRange { min: 0, max: 1e100 }
  expect best_height(widest, 0.1, height => if height < 3 { -1 } else { 1 }) == 3
}
