// The patterns that the tests share, as a user writes them.
import json { Json }
import ./model
import ./pattern_file
import ./request { Request }
import ./spline { Spline }

pub data Sample { json: Text }

pub fn Sample.request(self) -> Request {
  pattern_file.parse(@json) catch _ { panic("the sample isn't a valid pattern") }
}

// Changes a field that's already there. Its path is like "notches.front", or "cap.12" for an item.
pub fn Sample.set<T: Json>(self, path: Str, value: T) -> Sample {
  var tree = to_tree(@json)
  expect tree.edit_at(path.split('.').list(), field => { field = to_tree(json.encode(value)) })
    is not none
  Sample { json: tree.json() }
}

pub fn Sample.at_fixed_height(self, height: F64) -> Sample {
  @set("cap_height.min", height).set("cap_height.max", height)
}

// The armhole's first piece is its front.
pub fn Sample.with_shoulder(self, front_share: F64) -> Sample {
  @with_field("shoulder", "\{\"front_pieces\": 1, \"front_share\": {front_share}\}")
}

pub fn Sample.with_sheet(self, unit: Str, allowance: F64) -> Sample {
  @with_field("sheet", "\{\"unit\": \"{unit}\", \"allowance\": {allowance}\}")
}

fn Sample.with_field(self, name: Str, value: Str) -> Sample {
  var tree = to_tree(@json)
  expect tree.put(name, to_tree(value))
  Sample { json: tree.json() }
}

fn to_tree(text: Str) -> json.Tree { json.parse(text).tree() }

const blouse_file: Str = embed "../examples/blouse.json"
pub const blouse = Sample { json: blouse_file }

// The armhole is 280 long. The cap is two straight sides on a base of 240, so it measures 260 at a
// height of 50, 300 at 90, and 400 at 160.
pub const tent = Sample {
  json: """
    \{
      "armhole": [[[0, 0], [0, 0], [130, 0], [130, 0]], [[0, 0], [0, 0], [150, 0], [150, 0]]],
      "cap": [[0, 0], [0, 0], [120, 20], [120, 20], [120, 20], [240, 0], [240, 0]],
      "ease": 20,
      "tolerance": 1e-6,
      "cap_height": \{"min": 50, "max": 160\},
      "notches": \{"front": 50, "back": 75\}
    \}
    """,
}

pub fn tent_cap(height: F64) -> Spline { model.polyline([(0, 0), (120, height), (240, 0)]) }

pub const twin_peaks = Sample {
  json: """
    \{
      "armhole": [[[0, 0], [0, 14], [0, 28], [0, 42]], [[0, 0], [0, 15], [0, 30], [0, 45]]],
      "cap": [
        [0, 0], [8, -6], [16, -12], [24, -18], [28, -15], [32, -12], [36, -9],
        [40, -12], [44, -15], [48, -18], [56, -12], [64, -6], [72, 0]
      ],
      "ease": 3,
      "tolerance": 0.05,
      "cap_height": \{"min": 18, "max": 18\},
      "notches": \{"front": 10, "back": 15\}
    \}
    """,
}

pub const flat_top = Sample {
  json: """
    \{
      "armhole": [[[0, 0], [0, 20], [0, 60], [0, 80]]],
      "cap": [
        [-36, 0], [-28, 6], [-20, 12], [-12, 18], [-0.125, 18], [0.125, 18], [12, 18],
        [20, 12], [28, 6], [36, 0]
      ],
      "ease": 4.001,
      "tolerance": 0.05,
      "cap_height": \{"min": 16, "max": 20\},
      "notches": \{"front": 7, "back": 9\}
    \}
    """,
}

pub const leaning_crown = Sample {
  json: """
    \{
      "armhole": [
        [[0, 0], [35, 0], [58, 25], [58, 70], [58, 110], [50, 150], [38, 185]],
        [[0, 0], [28, 2], [48, 35], [48, 85], [48, 125], [44, 165], [36, 200]]
      ],
      "cap": [[0, 0], [70, 0], [70, 120], [170, 121], [270, 122], [270, 0], [340, 0]],
      "ease": 24,
      "tolerance": 0.85,
      "cap_height": \{"min": 110, "max": 141.6\},
      "notches": \{"front": 80, "back": 95\}
    \}
    """,
}

pub const blouse_in_cm = Sample {
  json: """
    \{
      "armhole": [
        [[0, 0], [3.5, 0], [5.8, 2.5], [5.8, 7], [5.8, 11], [5, 15], [3.8, 18.5]],
        [[0, 0], [2.8, 0.2], [4.8, 3.5], [4.8, 8.5], [4.8, 12.5], [4.4, 16.5], [3.6, 20]]
      ],
      "cap": [
        [0, 0], [3.5, 0], [5.5, 2], [7.2, 5.2], [9.2, 9], [11.5, 12], [16.5, 12],
        [21.5, 12], [24, 9.2], [26.4, 5.6], [28.4, 2.6], [30.5, 0], [34, 0]
      ],
      "ease": 1.5,
      "tolerance": 0.2,
      "cap_height": \{"min": 11, "max": 16\},
      "notches": \{"front": 8, "back": 9.5\}
    \}
    """,
}
