// Reads a request from JSON, and writes a fit as JSON. README.md describes both.
import json { Json }
import vectors { vec2 }
import ./decimals { Places }
import ./fitting { Fit }
import ./request { HeightRange, Notches, Number, Positive, Request, Sheet, Shoulder, leaves_a_back }
import ./spline { Point, Spline }

type Points = List<[Number; 2]>
  where it.size >= 4 and it.size % 3 == 1,
    "must have a start and then three points for each segment, so 4, 7, 10 or so on"

type Pieces = List<Points> where it.size > 0, "must have at least one piece"

data PatternFile {
  armhole: Pieces,
  cap: Points,
  ease: Number,
  tolerance: Positive,
  cap_height: HeightRange,
  notches: Notches,
  shoulder: Shoulder?,
  sheet: Sheet?,
}
  where leaves_a_back(shoulder, armhole.size),
    "shoulder.front_pieces must leave at least one piece of the armhole for the back"

PatternFile is Json { null_is_none = false }

pub fn parse(source: [u8]) -> Request { to_request(decode(source)) }

pub fn is_valid(source: [u8]) -> Bool {
  claim result == (parse(source) succeeds)

  _ = decode(source) catch _ { return false }
  true
}

fn decode(source: [u8]) -> PatternFile {
  json.decode_strict<PatternFile>(source, accepts_non_finite: false)
}

spec fn has_points(curve: Spline, points: [[Number; 2]]) -> Bool {
  curve.points.size == points.size and every index, point in curve.points {
    point.x == points[index][0] and point.y == points[index][1]
  }
}

fn to_request(file: PatternFile) -> Request {
  // No piece or point is lost, moved or reordered, and each number goes to its own field.
  claim has_points(result.cap, file.cap), result.armhole.size == file.armhole.size
  claim every index, piece in result.armhole { has_points(piece, file.armhole[index]) }
  claim result.ease == file.ease, result.tolerance == file.tolerance
  claim result.cap_height == file.cap_height, result.notches == file.notches
  claim result.shoulder == file.shoulder, result.sheet == file.sheet

  Request {
    armhole: file.armhole.map(piece => to_spline(piece)),
    cap: to_spline(file.cap),
    ease: file.ease,
    tolerance: file.tolerance,
    cap_height: file.cap_height,
    notches: file.notches,
    shoulder: file.shoulder,
    sheet: file.sheet,
  }
}

fn to_spline(points: Points) -> Spline {
  Spline { points: points.map(([x, y]) => vec2(F64(x), F64(y))) }
}

pub fn format(fit: Fit, places: Places? = none) -> Text {
  points = fit.cap.points.map(point => pair(point, places)).join(",\n    ")
  shoulder = if fit.shoulder_notch is some(notch) {
    "\n  \"shoulder_notch\": {pair(notch, places)},"
  } else {
    ""
  }

  """
    \{
      "cap": [
        {points}
      ],
      "front_notch": {pair(fit.front_notch, places)},
      "back_notch": {pair(fit.back_notch, places)},{shoulder}
      "cap_height": {decimals.format(fit.height, places)},
      "armhole_length": {decimals.format(fit.armhole_length, places)},
      "cap_length": {decimals.format(fit.cap_length, places)},
      "error": {decimals.format(fit.error, places)}
    \}

    """
}

fn pair(point: Point, places: Places?) -> Text {
  "[{decimals.format(point.x, places)}, {decimals.format(point.y, places)}]"
}
