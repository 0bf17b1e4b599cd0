// What the patternmaker asks for. Every length is in the same unit, whichever they choose.
import json { Json }
import ./arc_length { Length }
import ./spline { Spline }

// Lengths are squared, which would overflow for numbers much larger than these.
pub type Number = F64 where -1e100 <= it <= 1e100, "must be from -1e100 to 1e100"
pub type Distance = F64 where 0 <= it <= 1e100, "must be from 0 to 1e100"
pub type Positive = F64 where 0 < it <= 1e100, "must be above 0, and at most 1e100"

pub data HeightRange { min: Distance, max: Distance } where min <= max, "min is above max"

// Each is a distance along the seam from its own underarm end, on the armhole and the cap alike.
pub data Notches { front: Distance, back: Distance }

// A seam has to be longer than this to leave any of it between the notches.
pub fn Notches.reach(self) -> F64 { @front + @back }

pub type PieceCount = Int where it >= 1, "must be at least 1"
pub type Share = F64 where 0 <= it <= 1, "must be from 0 to 1"

// The armhole's first `front_pieces` pieces are its front, which takes `front_share` of the ease.
pub data Shoulder { front_pieces: PieceCount, front_share: Share }

pub table Unit | symbol: Str | millimeters: F64 {
  mm           | "mm"        | 1
  cm           | "cm"        | 10
  inch         | "in"        | 25.4
}

// `unit` is the whole pattern's.
pub data Sheet { unit: Unit, allowance: Positive }

pub HeightRange is Json
pub Notches is Json
pub Shoulder is Json
pub Unit is Json { inch as "in" }
pub Sheet is Json

pub data Request {
  armhole: List<Spline>,  // It has a piece for each part of the garment that it crosses.
  cap: Spline,            // It runs from the front underarm to the back one.
  ease: Number,
  tolerance: Positive,
  cap_height: HeightRange,
  notches: Notches,
  shoulder: Shoulder? = none,
  sheet: Sheet? = none,
} where leaves_a_back(shoulder, armhole.size)

pub fn leaves_a_back(shoulder: Shoulder?, piece_count: Int) -> Bool {
  if shoulder is some(asked) { asked.front_pieces < piece_count } else { true }
}

// The length that the cap should have.
pub fn Request.target(self, armhole: Length) -> F64 { armhole.estimate() + @ease }

// No cap that fits is longer than this.
pub fn Request.longest(self, armhole: Length) -> F64 { armhole.high + @ease + @tolerance }

// How much too long a cap is. Its length and the armhole's are only known between bounds, so the
// truth is between `least` and `most`.
pub data LengthError { least: F64, estimate: F64, most: F64 }

pub fn Request.error_of(self, length: Length, armhole: Length) -> LengthError {
  LengthError {
    least: length.low - armhole.high - @ease,
    estimate: length.estimate() - armhole.estimate() - @ease,
    most: length.high - armhole.low - @ease,
  }
}

pub fn LengthError.is_surely_within(self, tolerance: F64) -> Bool {
  -tolerance <= @least and @most <= tolerance
}

pub fn LengthError.is_surely_beyond(self, tolerance: F64) -> Bool {
  @most < -tolerance or @least > tolerance
}
