// These tests run the real main on a simulated machine.
import file_details
import vectors { vec2 }
import server/scenarios { CommandResult, read_file, run_command, start_command, write_file }
import ./model
import ./spline { Spline }
import ./svg_reader

const blouse: Str = embed "../examples/blouse.json"
const fitted_blouse: Str = embed "../examples/blouse.fitted.json"

fn with_tool(scene: fn()) {
  scenarios.run(main, autostart: false, files: [("blouse.json", blouse)], scene)
}

fn run_edited(from: Str, to: Str) -> CommandResult {
  run_command("", input: blouse.replace(from, to))
}

fn refused(why: Str) -> CommandResult {
  CommandResult { exit_code: 1, stderr: "fit-cap: refused: {why}\n" }
}

test "fits a pattern from a file or from standard input" with scenarios {
  with_tool(() => {
    expect run_command("blouse.json") == CommandResult { stdout: fitted_blouse }
    expect run_command("", input: blouse) == CommandResult { stdout: fitted_blouse }
    expect run_command("-", input: blouse) == CommandResult { stdout: fitted_blouse }
    expect run_command("blouse.json", input: blouse.replace("110", "150"))
      == CommandResult { stdout: fitted_blouse }
  })
}

test "a refusal says why, and prints no curve" with scenarios {
  with_tool(() => {
    expect run_edited(`"ease": 25`, `"ease": 90`) == refused(
      "no allowed height fits: at the greatest, 160, the cap measures 497.362, "
        + "which is 35.305 too short for the armhole plus ease, 532.667"
    )
    expect run_edited(`"ease": 25`, `"ease": -40`) == refused(
      "no allowed height fits: at the least, 110, the cap measures 426.08, "
        + "which is 23.413 too long for the armhole plus ease, 402.667"
    )
    expect run_edited(`"front": 80`, `"front": 380`) == refused(
      "the notches' distances add up to 475 and the armhole measures 442.667, "
        + "so no seam is left between them for the ease"
    )
    expect run_edited("[35, 0], [58, 25]", "[135, 90], [-58, 90]")
      == refused("armhole[0] crosses or touches itself near (41.012, 73.222)")
    expect run_edited(
      "[92, 90], [115, 120], [165, 120],\n    [215, 120], [240, 92]",
      "[400, 90], [115, 120], [165, 120], [300, 200], [100, 200]",
    ) == refused("the draft cap crosses or touches itself near (197.038, 142.294)")
    expect run_edited("[340, 0]", "[0, 0]")
      == refused("the cap's underarm ends are at the same point, so the sleeve has no width")
    expect run_edited("0.1", "1e-9") == refused(
      "the tolerance is finer than a pattern of this size and position can be measured or written"
    )
  })
}

// The armhole is 280 long, and the ease is 20.
fn run_with_cap(points: Str, height: Int) -> CommandResult {
  pattern = """
    \{
      "armhole": [[[0, 0], [0, 0], [280, 0], [280, 0]]],
      "cap": [{points}],
      "ease": 20,
      "tolerance": 40,
      "cap_height": \{"min": {height}, "max": {height}\},
      "notches": \{"front": 50, "back": 75\}
    \}
    """
  run_command("", input: pattern)
}

test "the rarer refusals say why too" with scenarios {
  with_tool(() => {
    expect run_with_cap("[0, 0], [1, 1], [2, 2], [3, 3]", 50)
      == refused("the draft cap is a straight line, so there's no curve to reshape")
    expect run_with_cap("[0, 0], [-100, 100], [300, 100], [200, 0]", 0) == refused(
      "at the height that fits, 0, the cap would cross or touch itself near (-16.189, 0)"
    )
    expect run_with_cap("[0, 0], [0, 0], [120, 9], [120, 9], [120, 9], [240, 0], [240, 0]", 50)
      == refused(
        "at the nearest allowed height, 50, the cap measures 260 and the armhole plus ease 300, "
          + "which is too close to the limit of the tolerance to tell whether it fits"
      )
  })
}

test "a cap that's too far from the origin isn't blamed on the tolerance" with scenarios {
  with_tool(() => {
    // Out here, a coordinate is good to a ten-thousandth, and the tolerance is 40.
    far_away = "[0, 1e12], [0, 1000000000010], [200, 1000000000010], [200, 1e12]"
    expect run_with_cap(far_away, 82) == refused(
      "the cap is drawn so far from the origin that its coordinates can't hold a height of 82, "
        + "so move it nearer"
    )
  })
}

test "input that can't be read or understood exits with 2" with scenarios {
  with_tool(() => {
    expect run_command("x")
      == CommandResult { exit_code: 2, stderr: "fit-cap: \"x\": no such file or folder\n" }
    expect run_edited("110", "170")
      == CommandResult { exit_code: 2, stderr: "fit-cap: \"cap_height\": min is above max\n" }
    expect run_command("--quiet blouse.json") is CommandResult { exit_code: 2, stdout: "", .. }
    expect run_command("--help").stdout.starts_with("usage: fit-cap [options] [FILE]")
  })
}

test "lost output exits with 3" with scenarios {
  with_tool(() => {
    process = start_command("blouse.json")
    process.close_output()
    expect process.wait_for_exit(1m) == 3
  })
}

fn with_field(pattern: Str, field: Str) -> Text { pattern.replace(`"ease"`, field + `, "ease"`) }

const shoulder_field = `"shoulder": {"front_pieces": 1, "front_share": 0.4}`

test "the shoulder notch comes after the back notch, and nothing else changes" with scenarios {
  with_tool(() => {
    line = `"shoulder_notch": [163.91522871691745, 140.0359774709579],`
    expect run_command("", input: with_field(blouse, shoulder_field)) == CommandResult {
      stdout: fitted_blouse.replace(`"cap_height"`, line + "\n  \"cap_height\""),
    }
  })
}

test "a shoulder that isn't between the notches is refused" with scenarios {
  with_tool(() => {
    pattern = with_field(blouse, shoulder_field)
    expect run_command("", input: pattern.replace(`"front": 80`, `"front": 225`)) == refused(
      "the shoulder is 220.021 along the armhole from the front underarm, "
        + "which isn't between the notches at 225 and 347.667"
    )

    tight = pattern.replace(`"ease": 25`, `"ease": -10`).replace("0.4", "1")
    expect run_command("", input: tight.replace(`"front": 80`, `"front": 215`)) == refused(
      "the shoulder is 210.02 along the cap from the front underarm, "
        + "which isn't between the notches at 215 and 337.666"
    )
  })
}

fn with_sheet(pattern: Str, unit: Str, allowance: F64) -> Text {
  with_field(pattern, "\"sheet\": \{\"unit\": \"{unit}\", \"allowance\": {allowance}\}")
}

test "--svg saves the sheet, and prints the usual result" with scenarios {
  with_tool(() => {
    write_file("pattern.json", with_sheet(blouse, "mm", 10))
    expect run_command("--svg cap.svg pattern.json") == CommandResult { stdout: fitted_blouse }

    svg = read_file("cap.svg") else panic("it wasn't saved")
    seam = Spline { points: svg_reader.path(svg, "seam") }
    expect (seam.points[6] - seam.start() - vec2(165.0, 140.041504)).length() < 1e-5
    expect model.keeps_allowance(svg_reader.path(svg, "cut"), seam, 10)
  })
}

const twin_peaks = """
  \{
    "armhole": [[[0, 0], [0, 14], [0, 28], [0, 42]], [[0, 0], [0, 15], [0, 30], [0, 45]]],
    "cap": [
      [0, 0], [8, -6], [16, -12], [24, -18], [28, -15], [32, -12], [36, -9],
      [40, -12], [44, -15], [48, -18], [56, -12], [64, -6], [72, 0]
    ],
    "ease": 3,
    "tolerance": 0.05,
    "cap_height": \{"min": 18, "max": 18\},
    "notches": \{"front": 10, "back": 15\}
  \}
  """

test "a cap in centimeters that's drawn crown down is turned over" with scenarios {
  with_tool(() => {
    expect run_command("--svg cap.svg", input: with_sheet(twin_peaks, "cm", 1.5))
      == CommandResult { stdout: run_command("", input: twin_peaks).stdout }

    svg = read_file("cap.svg") else panic("it wasn't saved")
    seam = Spline { points: svg_reader.path(svg, "seam") }
    [notch, on_cut] = svg_reader.line(svg, "front")
    expect (notch - seam.start() - vec2(-80.0, 60.0)).length() < 1e-5
    expect (on_cut - notch - vec2(9.0, 12.0)).length() < 1e-3
    expect model.keeps_allowance(svg_reader.path(svg, "cut"), seam, 15)
  })
}

test "without --svg, a sheet changes nothing, even one that would be refused" with scenarios {
  with_tool(() => {
    expect run_command("", input: with_sheet(blouse, each("mm", "cm"), 100))
      == CommandResult { stdout: fitted_blouse }
  })
}

test "failures come in order, and leave the old sheet alone" with scenarios {
  with_tool(() => {
    write_file("cap.svg", "old")
    expect run_command("--svg cap.svg", input: with_sheet(blouse, "mm", 100)) == refused(
      "no cutting line can keep an allowance of 100 mm: "
        + "near (0, 100) it would come too close to another part of the seam"
    )
    expect run_command("--svg cap.svg", input: with_sheet(blouse, "cm", 1)) == refused(
      "the sheet's unit is probably wrong: "
        + "in cm, the cap and its two margins come to 4.697 m, which is over 3 m"
    )

    bad_unit = with_sheet(blouse, "cm", 100)
    bad_shoulder = with_field(bad_unit, shoulder_field).replace(`"front": 80`, `"front": 225`)
    bad_ease = bad_shoulder.replace(`"ease": 25`, `"ease": 90`)
    for (pattern, exit_code, words) in [
      (bad_unit, 1, "unit"),
      (bad_shoulder, 1, "shoulder"),
      (bad_ease, 1, "no allowed height fits"),
      (bad_ease.replace("cm", "ft"), 2, "sheet.unit"),
      (blouse.replace(`"ease": 25`, `"ease": 90`), 2, `--svg needs a "sheet"`),
    ] {
      ended = run_command("--svg cap.svg", input: pattern)
      expect ended.exit_code == exit_code and ended.stdout == "" and ended.stderr.contains(words)
    }

    expect read_file("cap.svg") == "old"
  })
}

test "a sheet that can't be saved exits with 3, and prints no result" with scenarios {
  with_tool(() => {
    expect run_command("--svg missing/cap.svg", input: with_sheet(blouse, "mm", 10))
      == CommandResult {
        exit_code: 3,
        stderr: "fit-cap: the sheet wasn't saved: \"missing/cap.svg\": no such file or folder\n",
      }
  })
}

test "the sheet is never saved over the pattern" with scenarios {
  with_tool(() => {
    pattern = with_sheet(blouse, "mm", 10)
    write_file("pattern.json", pattern)
    expect run_command("--svg ./pattern.json pattern.json")
      == CommandResult { exit_code: 2, stderr: "fit-cap: --svg names the pattern's own file\n" }
    expect read_file("pattern.json") == pattern
  })
}

const holds_a_pattern = "fit-cap: --svg names a file that holds a pattern\n"

test "the sheet isn't saved over a pattern that came from standard input" with scenarios {
  with_tool(() => {
    pattern = with_sheet(blouse, "mm", 10)
    write_file("pattern.json", pattern)
    expect run_command("--svg pattern.json", input: pattern)
      == CommandResult { exit_code: 2, stderr: holds_a_pattern }
    expect read_file("pattern.json") == pattern
  })
}

test "any pattern in the sheet's file is spared, ahead of a refusal or bad input" with scenarios {
  with_tool(() => {
    pattern = with_sheet(blouse, "mm", 10)
    write_file("other.json", twin_peaks)
    for input in [pattern, pattern.replace(`"ease": 25`, `"ease": 90`), blouse, ""] {
      expect run_command("--svg other.json", input: input)
        == CommandResult { exit_code: 2, stderr: holds_a_pattern }
    }

    expect read_file("other.json") == twin_peaks
  })
}

test "a pattern that's put in the sheet's file during the run is spared" with scenarios {
  with_tool(() => {
    process = start_command("--svg cap.svg")
    expect process.wait_for_exit(1s) is none
    write_file("cap.svg", blouse)
    process.type_text(with_sheet(blouse, "mm", 10))
    process.close_input()
    expect process.wait_for_exit(1m) == 2 and process.stdout() == ""
    expect read_file("cap.svg") == blouse
  })
}

test "a file that can't be read may hold a pattern, so it isn't replaced" with scenarios {
  with_tool(() => {
    pattern = with_sheet(blouse, "mm", 10)
    scenarios.main_host().edit_disk(disk => {
      with Fs, Disk, FileInfo, FileControl = edit disk { file_details.chmod("blouse.json", 0o200) }
    })

    ended = run_command("--svg blouse.json", input: pattern)
    expect ended.exit_code == 3 and ended.stdout == "" and read_file("blouse.json") == blouse
    expect run_command("--svg blouse.json", input: pattern.replace("160", "120")).exit_code == 1
  })
}

test "a file that holds anything but a pattern is replaced" with scenarios {
  with_tool(() => {
    pattern = with_sheet(twin_peaks, "mm", 1.5)
    expect run_command("--svg cap.svg", input: pattern).exit_code == 0
    svg = read_file("cap.svg") else panic("it wasn't saved")
    for old in ["", svg.replace("front", "old"), fitted_blouse, blouse.replace("110", "170")] {
      write_file("cap.svg", old)
      expect run_command("--svg cap.svg", input: pattern).exit_code == 0
      expect read_file("cap.svg") == svg
    }
  })
}

test "a crash or a failing disk leaves the old sheet or the new one" with scenarios {
  with_tool(() => {
    write_file("cap.svg", "old")
    scenarios.check_all_or_nothing("--svg cap.svg", input: with_sheet(twin_peaks, "mm", 1.5))
  })
}

fn with_ease(ease: F64) -> Text { blouse.replace(`"ease": 25`, "\"ease\": {ease}") }

test "--places rounds the points, the notches and the figures" with scenarios {
  with_tool(() => {
    write_file("pattern.json", with_field(with_ease(22), shoulder_field))
    stdout = """
      \{
        "cap": [
          [0, 0],
          [35, 0],
          [55, 23],
          [72, 59.79],
          [92, 103.48],
          [115, 137.98],
          [165, 137.98],
          [215, 137.98],
          [240, 105.78],
          [264, 64.39],
          [284, 29.9],
          [305, 0],
          [340, 0]
        ],
        "front_notch": [63, 42.24],
        "back_notch": [268.93, 56.04],
        "shoulder_notch": [164.24, 137.98],
        "cap_height": 137.98,
        "armhole_length": 442.67,
        "cap_length": 464.68,
        "error": 0.01
      \}

      """
    expect run_command("--places 2 pattern.json") == CommandResult { stdout }
  })
}

test "--places works on standard input" with scenarios {
  with_tool(() => {
    stdout = """
      \{
        "cap": [
          [0, 0],
          [35, 0],
          [55, 22.8],
          [72, 59.2],
          [92, 102.4],
          [115, 136.6],
          [165, 136.6],
          [215, 136.6],
          [240, 104.7],
          [264, 63.7],
          [284, 29.6],
          [305, 0],
          [340, 0]
        ],
        "front_notch": [63.1, 42.1],
        "back_notch": [268.7, 55.8],
        "cap_height": 136.6,
        "armhole_length": 442.7,
        "cap_length": 462.7,
        "error": 0
      \}

      """
    expect run_command("--places 1", input: with_ease(20)) == CommandResult { stdout }
  })
}

test "a rounded error keeps its sign" with scenarios {
  with_tool(() => {
    stdout = """
      \{
        "cap": [
          [0, 0],
          [35, 0],
          [55, 23.3403],
          [72, 60.6847],
          [92, 105.0311],
          [115, 140.0415],
          [165, 140.0415],
          [215, 140.0415],
          [240, 107.3652],
          [264, 65.3527],
          [284, 30.3423],
          [305, 0],
          [340, 0]
        ],
        "front_notch": [62.7877, 42.5075],
        "back_notch": [269.2286, 56.3759],
        "shoulder_notch": [163.9152, 140.036],
        "cap_height": 140.0415,
        "armhole_length": 442.6666,
        "cap_length": 467.6619,
        "error": -0.0047
      \}

      """
    expect run_command("--places 4", input: with_field(blouse, shoulder_field))
      == CommandResult { stdout }
  })
}

const flat_top = """
  \{
    "armhole": [[[0, 0], [0, 20], [0, 60], [0, 80]]],
    "cap": [
      [-36, 0], [-28, 6], [-20, 12], [-12, 18], [-0.125, 18], [0.125, 18], [12, 18],
      [20, 12], [28, 6], [36, 0]
    ],
    "ease": 4.001,
    "tolerance": 0.05,
    "cap_height": \{"min": 16, "max": 20\},
    "notches": \{"front": 7, "back": 9\}
  \}
  """

test "a point that's on a tie goes away from zero" with scenarios {
  with_tool(() => {
    stdout = """
      \{
        "cap": [
          [-36, 0],
          [-28, 6],
          [-20, 12],
          [-12, 18],
          [-0.13, 18],
          [0.13, 18],
          [12, 18],
          [20, 12],
          [28, 6],
          [36, 0]
        ],
        "front_notch": [-30.4, 4.2],
        "back_notch": [28.8, 5.4],
        "cap_height": 18,
        "armhole_length": 80,
        "cap_length": 84,
        "error": 0
      \}

      """
    expect run_command("--places 2", input: flat_top) == CommandResult { stdout }
  })
}

test "--places 0 gives whole numbers" with scenarios {
  with_tool(() => {
    stdout = """
      \{
        "cap": [
          [0, 0],
          [8, -6],
          [16, -12],
          [24, -18],
          [28, -15],
          [32, -12],
          [36, -9],
          [40, -12],
          [44, -15],
          [48, -18],
          [56, -12],
          [64, -6],
          [72, 0]
        ],
        "front_notch": [8, -6],
        "back_notch": [60, -9],
        "cap_height": 18,
        "armhole_length": 87,
        "cap_length": 90,
        "error": 0
      \}

      """
    expect run_command("--places 0", input: twin_peaks) == CommandResult { stdout }
  })
}

test "a refusal's words don't change with --places" with scenarios {
  with_tool(() => {
    ended = run_command("--places 1", input: with_ease(90))
    expect ended == run_command("", input: with_ease(90)) and ended.stderr.contains("35.305")
  })
}

test "a bad or missing N exits with 2, ahead of any refusal" with scenarios {
  with_tool(() => {
    for rest in [" 7", " 1.5", " -1", " two", "", "=", " blouse.json", " --svg cap.svg"] {
      ended = run_command("--places{rest}", input: with_ease(90))
      expect ended.exit_code == 2 and ended.stdout == "" and ended.stderr.contains("places")
    }

    expect run_command("--help").stdout.contains("--places N")
  })
}

fn run_rounded(pattern: Str) -> CommandResult { run_command("--places 0", input: pattern) }

test "a cap that rounding would spoil is refused, with the reason" with scenarios {
  with_tool(() => {
    expect run_rounded(blouse.replace("[340, 0]", "[340.25, 0]"))
      == refused("with --places 0, rounding would move the underarm end at (340.25, 0)")
    expect run_rounded(blouse.replace("0.1", "0.001")) == refused(
      "with --places 0, the rounded cap would miss the armhole plus ease by 0.0197, "
        + "which isn't safely within the tolerance"
    )

    loose = twin_peaks.replace("0.05", "5")
    expect run_rounded(loose.replace(": 18", ": 17.75"))
      == refused("with --places 0, the rounded cap would be 0.25 above the greatest allowed height")
    expect run_rounded(loose.replace(": 18", ": 18.25"))
      == refused("with --places 0, the rounded cap would be 0.25 below the least allowed height")
  })
}

test "a sheet's refusal comes before one for rounding, and neither saves anything" with scenarios {
  with_tool(() => {
    pattern = blouse.replace("[340, 0]", "[340.25, 0]")
    for input in [with_sheet(pattern, "mm", 100), with_sheet(pattern, "cm", 1)] {
      ended = run_command("--places 0 --svg cap.svg", input: input)
      expect ended.exit_code == 1 and ended == run_command("--svg cap.svg", input: input)
    }

    expect run_command("--places 0 --svg cap.svg", input: with_sheet(pattern, "mm", 10))
      == run_rounded(pattern)
    expect read_file("cap.svg") is none
  })
}

test "the sheet has the printed seam, and marks on it that round to the printed notches"
    with scenarios {
  with_tool(() => {
    pattern = with_sheet(with_field(blouse, shoulder_field), "mm", 10)
    ended = run_command("--places 0 --svg cap.svg", input: pattern)
    expect ended.exit_code == 0 and ended == run_rounded(pattern)

    svg = read_file("cap.svg") else panic("it wasn't saved")
    seam = Spline { points: svg_reader.path(svg, "seam") }
    for point in seam.points {
      drawn = (point - seam.start()).map(length => length.round_to(5))
      expect ended.stdout.contains("[{drawn.x}, {drawn.y}]")
    }

    for id in ["front", "back", "shoulder"] {
      notch = svg_reader.line(svg, id)[0]
      drawn = (notch - seam.start()).map(length => length.round())
      expect ended.stdout.contains("\"{id}_notch\": [{drawn.x}, {drawn.y}]")
      expect model.distance(model.samples(seam), notch) < 1e-4
      expect model.encloses(seam, svg_reader.label(svg, id))
    }

    expect model.keeps_allowance(svg_reader.path(svg, "cut"), seam, 10)
  })
}

test "a sheet is refused if only the rounded cap has no cutting line" with scenarios {
  with_tool(() => {
    // Rounding levels the seam's two ends, which turns the cutting line's ends toward the crown.
    tilted = blouse.replace("[35, 0], [55", "[0.6, 0.4], [55").replace("[305, 0]", "[339.4, 0.4]")
    pattern = with_sheet(tilted.replace("0.1", "1"), "mm", 20)
    ended = run_command("--places 0 --svg cap.svg", input: pattern)
    expect ended.exit_code == 1 and ended.stdout == "" and read_file("cap.svg") is none
    expect ended.stderr.starts_with("fit-cap: refused: with --places 0, no cutting line can keep")
    expect run_command("--places 2 --svg cap.svg", input: pattern).exit_code == 0
  })
}

// Returns what's printed for a fit, with no whitespace.
fn compact(ended: CommandResult) -> Text {
  expect ended.exit_code == 0 and ended.stderr == ""
  ended.stdout.words().list().join("")
}

test "the length and the error are those of the printed cap" with scenarios {
  with_tool(() => {
    expect compact(run_rounded(with_ease(27).replace("0.1", "1")))
      == `{"cap":[[0,0],[35,0],[55,24],[72,61],[92,106],[115,141],[165,141],[215,141],[240,108],`
        + `[264,66],[284,31],[305,0],[340,0]],"front_notch":[63,43],"back_notch":[269,57],`
        + `"cap_height":141,"armhole_length":443,"cap_length":469,"error":-1}`
  })
}

const leaning_crown = """
  \{
    "armhole": [
      [[0, 0], [35, 0], [58, 25], [58, 70], [58, 110], [50, 150], [38, 185]],
      [[0, 0], [28, 2], [48, 35], [48, 85], [48, 125], [44, 165], [36, 200]]
    ],
    "cap": [[0, 0], [70, 0], [70, 120], [170, 121], [270, 122], [270, 0], [340, 0]],
    "ease": 24,
    "tolerance": 0.85,
    "cap_height": \{"min": 110, "max": 141.6\},
    "notches": \{"front": 80, "back": 95\}
  \}
  """

test "the height is that of the printed cap" with scenarios {
  with_tool(() => {
    expect compact(run_rounded(leaning_crown))
      == `{"cap":[[0,0],[70,0],[70,140],[170,141],[270,143],[270,0],[340,0]],`
        + `"front_notch":[60,47],"back_notch":[273,60],`
        + `"cap_height":141,"armhole_length":443,"cap_length":466,"error":-1}`
  })
}

const blouse_in_cm = """
  \{
    "armhole": [
      [[0, 0], [3.5, 0], [5.8, 2.5], [5.8, 7], [5.8, 11], [5, 15], [3.8, 18.5]],
      [[0, 0], [2.8, 0.2], [4.8, 3.5], [4.8, 8.5], [4.8, 12.5], [4.4, 16.5], [3.6, 20]]
    ],
    "cap": [
      [0, 0], [3.5, 0], [5.5, 2], [7.2, 5.2], [9.2, 9], [11.5, 12], [16.5, 12],
      [21.5, 12], [24, 9.2], [26.4, 5.6], [28.4, 2.6], [30.5, 0], [34, 0]
    ],
    "ease": 1.5,
    "tolerance": 0.2,
    "cap_height": \{"min": 11, "max": 16\},
    "notches": \{"front": 8, "back": 9.5\}
  \}
  """

test "a notch is found on the printed cap, and is marked and labelled there" with scenarios {
  with_tool(() => {
    ended = run_command("--places 0 --svg cap.svg", input: with_sheet(blouse_in_cm, "cm", 0.6))
    expect compact(ended)
      == `{"cap":[[0,0],[4,0],[6,2],[7,6],[9,10],[12,13],[17,13],[22,13],[24,10],`
        + `[26,6],[28,3],[31,0],[34,0]],"front_notch":[6,4],"back_notch":[26,5],`
        + `"cap_height":13,"armhole_length":44,"cap_length":46,"error":0}`

    svg = read_file("cap.svg") else panic("it wasn't saved")
    seam = Spline { points: svg_reader.path(svg, "seam") }
    [notch, on_cut] = svg_reader.line(svg, "back")
    expect (notch - seam.start() - vec2(264.93, 52.9)).length() < 0.01
    expect (on_cut - notch).length().is_near(6, 0.01)
    expect ["front", "back"].all(text => model.encloses(seam, svg_reader.label(svg, text)))
  })
}

test "a height counts if its rounded cap fits, whatever it measured before" with scenarios {
  with_tool(() => {
    expect compact(run_rounded(with_field(with_ease(19), shoulder_field)))
      == `{"cap":[[0,0],[35,0],[55,23],[72,59],[92,102],[115,136],[165,136],[215,136],[240,104],`
        + `[264,64],[284,30],[305,0],[340,0]],"front_notch":[63,42],"back_notch":[269,56],`
        + `"shoulder_notch":[165,136],`
        + `"cap_height":136,"armhole_length":443,"cap_length":462,"error":0}`
    expect compact(run_rounded(with_ease(8)))
      == `{"cap":[[0,0],[35,0],[55,21],[72,56],[92,96],[115,128],[165,128],[215,128],[240,99],`
        + `[264,60],[284,28],[305,0],[340,0]],"front_notch":[64,41],"back_notch":[268,54],`
        + `"cap_height":128,"armhole_length":443,"cap_length":451,"error":0}`
    expect run_rounded(with_ease(26)) == refused(
      "with --places 0, the rounded cap would miss the armhole plus ease by 0.601, "
        + "which isn't safely within the tolerance"
    )
  })
}

test "that's so even if no allowed height fits before rounding" with scenarios {
  with_tool(() => {
    // At 136 the cap is 0.163 too long, but at 136.2 it rounds to one that's 0.019 too short.
    pattern = with_ease(19).replace(`"min": 110`, `"min": 136`)
    expect run_command("", input: pattern).stderr.contains("no allowed height fits")
    expect run_rounded(pattern) == run_rounded(with_ease(19))
    expect run_rounded(pattern).exit_code == 0
  })
}
