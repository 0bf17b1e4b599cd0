// Rounds numbers, points and curves to a count of decimal places, and writes numbers.
import ./spline { Point, Spline }

pub type Places = Int where 0 <= it <= 6

// Goes by the digits, since `round_to` multiplies first, which can turn a near tie into a tie.
pub fn rounded(number: F64, places: Places) -> F64 {
  nearest = number.to_fixed(places).to_float() else panic("a result's number isn't finite")
  if nearest == 0 { 0.0 } else { nearest }  // This drops the sign of -0.
}

pub fn rounded_point(point: Point, places: Places) -> Point {
  point.map(number => rounded(number, places))
}

pub fn rounded_curve(curve: Spline, places: Places) -> Spline {
  Spline { points: curve.points.map(point => rounded_point(point, places)) }
}

// With no places, the number is written in full. Either way, the text reads back as the very number
// that was meant, so a curve that's written is the one that was measured.
pub fn format(number: F64, places: Places?) -> Text {
  tested claim if places is some(count) and result.cut('.').1 is some(digits) {
    digits.size <= count
  }

  if places is some(count) { rounded(number, count).without_exponent() } else { "{number}" }
}
