import random
import ./model { curve }

const sample = """
  \{
    "armhole": [[[0, 0], [1, 1], [2, 2], [3, 3]], [[4, 4], [5, 5], [6, 6], [7, 7]]],
    "cap": [[0, 1], [2, 3], [4, 5], [6, 7.5]],
    "ease": -2,
    "tolerance": 0.5,
    "cap_height": \{"min": 10, "max": 20\},
    "notches": \{"front": 3, "back": 4\}
  \}
  """

test "every field is read into its place" {
  expect parse(sample) == Request {
    armhole: [curve([(0, 0), (1, 1), (2, 2), (3, 3)]), curve([(4, 4), (5, 5), (6, 6), (7, 7)])],
    cap: curve([(0, 1), (2, 3), (4, 5), (6, 7.5)]),
    ease: -2,
    tolerance: 0.5,
    cap_height: HeightRange { min: 10, max: 20 },
    notches: Notches { front: 3, back: 4 },
  }
}

fn problem(good: Str, bad: Str) -> Text {
  _ = parse(sample.replace(good, bad)) catch e { return "{e}" }
  "none"
}

test "a mistake is named" {
  expect problem(", [6, 7.5]", "").starts_with(`"cap": must have a start and then three points`)
  expect problem("7.5", "7.5, 8") == `"cap[3][2]": has the wrong number of items`
  expect problem("7.5", "1e101") == `"cap[3][1]": must be from -1e100 to 1e100`
  expect problem("7.5", "1e999") == `"cap[3][1]": is out of range`
  expect problem("7.5", `"NaN"`) == `"cap[3][1]": must be a finite number`
  expect problem("[[[0, 0], [1, 1], [2, 2], [3, 3]], [[4, 4], [5, 5], [6, 6], [7, 7]]]", "[]")
    == `"armhole": must have at least one piece`
  expect problem("0.5", "0") == `"tolerance": must be above 0, and at most 1e100`
  expect problem("10", "21") == `"cap_height": min is above max`
  expect problem("10", "-1") == `"cap_height.min": must be from 0 to 1e100`
  expect problem(`"back": 4`, `"back": -4`) == `"notches.back": must be from 0 to 1e100`
  expect problem(`"ease": -2,`, "") == `"ease": is needed`
  expect problem("ease", "easy") == "line 4: easy isn't allowed here. Did you mean ease?"
}

fn problem_with(field: Str) -> Text { problem(`"ease"`, field + `, "ease"`) }

test "a mistake in the shoulder is named" {
  good = `"shoulder": {"front_pieces": 1, "front_share": 0.4}`
  expect problem_with(good) == "none"
  expect problem_with(good.replace("1", "0")) == `"shoulder.front_pieces": must be at least 1`
  expect problem_with(good.replace("1", "1.5")) == `"shoulder.front_pieces": must be a whole number`
  expect problem_with(good.replace("1", "2"))
    == "shoulder.front_pieces must leave at least one piece of the armhole for the back"
  expect problem_with(good.replace("0.4", each("-0.1", "1.1")))
    == `"shoulder.front_share": must be from 0 to 1`
  expect problem_with(`"shoulder": {"front_pieces": 1}`) == `"shoulder.front_share": is needed`
  expect problem_with(`"shoulder": null`).starts_with(`"shoulder": `)
}

test "a sheet is read, and a mistake in it is named" {
  good = `"sheet": {"unit": "in", "allowance": 0.625}`
  expect parse(sample.replace(`"ease"`, good + `, "ease"`)).sheet
    == Sheet { unit: :inch, allowance: 0.625 }
  expect problem_with(good.replace("in", each("inch", "m", "MM"))).starts_with(`"sheet.unit": `)
  expect problem_with(good.replace("0.625", each("0", "-1")))
    == `"sheet.allowance": must be above 0, and at most 1e100`
  expect problem_with(`"sheet": {"allowance": 1}`) == `"sheet.unit": is needed`
}

data Written {
  cap: List<[F64; 2]>,
  front_notch: [F64; 2],
  back_notch: [F64; 2],
  shoulder_notch: [F64; 2]?,
  cap_height: F64,
  armhole_length: F64,
  cap_length: F64,
  error: F64,
}

Written is Json

test "what's written reads back exactly" (seed: u32, has_shoulder: Bool) {
  var rng = random.new(seed)
  n = List.filled_by(18, _ => (rng.float() - 0.5) * F64(10).powi(rng.below(200) - 100))
  fit = Fit {
    cap: curve([(n[0], n[1]), (n[2], n[3]), (n[4], n[5]), (n[6], n[7])]),
    front_notch: vec2(n[8], n[9]),
    back_notch: vec2(n[10], n[11]),
    shoulder_notch: if has_shoulder { vec2(n[16], n[17]) } else { none },
    height: n[12],
    armhole_length: n[13],
    cap_length: n[14],
    error: n[15],
  }

  expect json.decode_strict<Written>(format(fit)) == Written {
    cap: [[n[0], n[1]], [n[2], n[3]], [n[4], n[5]], [n[6], n[7]]],
    front_notch: [n[8], n[9]],
    back_notch: [n[10], n[11]],
    shoulder_notch: if has_shoulder { [n[16], n[17]] } else { none },
    cap_height: n[12],
    armhole_length: n[13],
    cap_length: n[14],
    error: n[15],
  }
}
