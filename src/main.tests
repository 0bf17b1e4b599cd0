// These tests run the real main on a simulated machine.
import file_details
import vectors { vec2 }
import server/scenarios { CommandResult, read_file, run_command, start_command, write_file }
import ./model
import ./samples { Sample, blouse, blouse_in_cm, flat_top, leaning_crown, twin_peaks }
import ./spline { Spline }
import ./svg_reader

const fitted_blouse: Str = embed "../examples/blouse.fitted.json"

fn with_tool(scene: fn()) {
  scenarios.run(main, autostart: false, files: [("blouse.json", blouse.json)], scene)
}

// The pattern goes to standard input.
fn run(pattern: Sample, args: Str = "") -> CommandResult { run_command(args, input: pattern.json) }

// Spells out a whole result, so that every byte of it is compared. A point is given as "x,y".
fn printed(
  cap: Str,
  front_notch: Str,
  back_notch: Str,
  shoulder_notch: Str? = none,
  cap_height: F64,
  armhole_length: F64,
  cap_length: F64,
  error: F64,
) -> CommandResult {
  var fields: List<Text> = [
    "\"cap\": [\n    {cap.words().map(point => pair(point)).join(",\n    ")}\n  ]",
    "\"front_notch\": {pair(front_notch)}",
    "\"back_notch\": {pair(back_notch)}",
  ]
  if shoulder_notch is some(notch) { fields.push("\"shoulder_notch\": {pair(notch)}") }
  fields += [
    "\"cap_height\": {cap_height}",
    "\"armhole_length\": {armhole_length}",
    "\"cap_length\": {cap_length}",
    "\"error\": {error}",
  ]

  CommandResult { stdout: "\{\n  {fields.join(",\n  ")}\n\}\n" }
}

fn pair(point: Str) -> Text { "[{point.replace(",", ", ")}]" }

fn refused(why: Str) -> CommandResult {
  CommandResult { exit_code: 1, stderr: "fit-cap: refused: {why}\n" }
}

test "fits a pattern from a file or from standard input" with scenarios {
  with_tool(() => {
    expect run_command("blouse.json") == CommandResult { stdout: fitted_blouse }
    expect run(blouse) == CommandResult { stdout: fitted_blouse }
    expect run(blouse, "-") == CommandResult { stdout: fitted_blouse }
    expect run(blouse.set("cap_height.min", 150), "blouse.json")
      == CommandResult { stdout: fitted_blouse }
  })
}

test "a refusal says why, and prints no curve" with scenarios {
  with_tool(() => {
    expect run(blouse.set("ease", 90)) == refused(
      "no allowed height fits: at the greatest, 160, the cap measures 497.362, "
        + "which is 35.305 too short for the armhole plus ease, 532.667"
    )
    expect run(blouse.set("ease", -40)) == refused(
      "no allowed height fits: at the least, 110, the cap measures 426.08, "
        + "which is 23.413 too long for the armhole plus ease, 402.667"
    )
    expect run(blouse.set("notches.front", 380)) == refused(
      "the notches' distances add up to 475 and the armhole measures 442.667, "
        + "so no seam is left between them for the ease"
    )
    expect run(blouse.set("armhole.0.1", [135, 90]).set("armhole.0.2", [-58, 90]))
      == refused("armhole[0] crosses or touches itself near (41.012, 73.222)")
    expect run(blouse.set("cap.4", [400, 90]).set("cap.7", [300, 200]).set("cap.8", [100, 200]))
      == refused("the draft cap crosses or touches itself near (197.038, 142.294)")
    expect run(blouse.set("cap.12", [0, 0]))
      == refused("the cap's underarm ends are at the same point, so the sleeve has no width")
    expect run(blouse.set("tolerance", 1e-9)) == refused(
      "the tolerance is finer than a pattern of this size and position can be measured or written"
    )
  })
}

// The armhole is 280 long, and the ease is 20.
fn run_with_cap(points: Str, height: Int) -> CommandResult {
  pattern = """
    \{
      "armhole": [[[0, 0], [0, 0], [280, 0], [280, 0]]],
      "cap": [{points}],
      "ease": 20,
      "tolerance": 40,
      "cap_height": \{"min": {height}, "max": {height}\},
      "notches": \{"front": 50, "back": 75\}
    \}
    """
  run(Sample { json: pattern })
}

test "the rarer refusals say why too" with scenarios {
  with_tool(() => {
    expect run_with_cap("[0, 0], [1, 1], [2, 2], [3, 3]", 50)
      == refused("the draft cap is a straight line, so there's no curve to reshape")
    expect run_with_cap("[0, 0], [-100, 100], [300, 100], [200, 0]", 0) == refused(
      "at the height that fits, 0, the cap would cross or touch itself near (-16.189, 0)"
    )
    expect run_with_cap("[0, 0], [0, 0], [120, 9], [120, 9], [120, 9], [240, 0], [240, 0]", 50)
      == refused(
        "at the nearest allowed height, 50, the cap measures 260 and the armhole plus ease 300, "
          + "which is too close to the limit of the tolerance to tell whether it fits"
      )
  })
}

test "a cap that's too far from the origin isn't blamed on the tolerance" with scenarios {
  with_tool(() => {
    // Out here, a coordinate is good to a ten-thousandth, and the tolerance is 40.
    far_away = "[0, 1e12], [0, 1000000000010], [200, 1000000000010], [200, 1e12]"
    expect run_with_cap(far_away, 82) == refused(
      "the cap is drawn so far from the origin that its coordinates can't hold a height of 82, "
        + "so move it nearer"
    )
  })
}

test "input that can't be read or understood exits with 2" with scenarios {
  with_tool(() => {
    expect run_command("x")
      == CommandResult { exit_code: 2, stderr: "fit-cap: \"x\": no such file or folder\n" }
    expect run(blouse.set("cap_height.min", 170))
      == CommandResult { exit_code: 2, stderr: "fit-cap: \"cap_height\": min is above max\n" }
    expect run_command("--quiet blouse.json") is CommandResult { exit_code: 2, stdout: "", .. }
    expect run_command("--help").stdout.starts_with("usage: fit-cap [options] [FILE]")
  })
}

test "lost output exits with 3" with scenarios {
  with_tool(() => {
    process = start_command("blouse.json")
    process.close_output()
    expect process.wait_for_exit(1m) == 3
  })
}

test "the shoulder notch comes after the back notch, and nothing else changes" with scenarios {
  with_tool(() => {
    line = `"shoulder_notch": [163.91522871691745, 140.0359774709579],`
    expect run(blouse.with_shoulder(0.4)) == CommandResult {
      stdout: fitted_blouse.replace(`"cap_height"`, line + "\n  \"cap_height\""),
    }
  })
}

test "a shoulder that isn't between the notches is refused" with scenarios {
  with_tool(() => {
    pattern = blouse.with_shoulder(0.4)
    expect run(pattern.set("notches.front", 225)) == refused(
      "the shoulder is 220.021 along the armhole from the front underarm, "
        + "which isn't between the notches at 225 and 347.667"
    )

    tight = pattern.set("ease", -10).set("shoulder.front_share", 1)
    expect run(tight.set("notches.front", 215)) == refused(
      "the shoulder is 210.02 along the cap from the front underarm, "
        + "which isn't between the notches at 215 and 337.666"
    )
  })
}

test "--svg saves the sheet, and prints the usual result" with scenarios {
  with_tool(() => {
    write_file("pattern.json", blouse.with_sheet("mm", 10).json)
    expect run_command("--svg cap.svg pattern.json") == CommandResult { stdout: fitted_blouse }

    svg = read_file("cap.svg") else panic("it wasn't saved")
    seam = Spline { points: svg_reader.path(svg, "seam") }
    expect (seam.points[6] - seam.start() - vec2(165.0, 140.041504)).length() < 1e-5
    expect model.keeps_allowance(svg_reader.path(svg, "cut"), seam, 10)
  })
}

test "a cap in centimeters that's drawn crown down is turned over" with scenarios {
  with_tool(() => {
    expect run(twin_peaks.with_sheet("cm", 1.5), "--svg cap.svg")
      == CommandResult { stdout: run(twin_peaks).stdout }

    svg = read_file("cap.svg") else panic("it wasn't saved")
    seam = Spline { points: svg_reader.path(svg, "seam") }
    [notch, on_cut] = svg_reader.line(svg, "front")
    expect (notch - seam.start() - vec2(-80.0, 60.0)).length() < 1e-5
    expect (on_cut - notch - vec2(9.0, 12.0)).length() < 1e-3
    expect model.keeps_allowance(svg_reader.path(svg, "cut"), seam, 15)
  })
}

test "without --svg, a sheet changes nothing, even one that would be refused" with scenarios {
  with_tool(() => {
    expect run(blouse.with_sheet(each("mm", "cm"), 100)) == CommandResult { stdout: fitted_blouse }
  })
}

test "failures come in order, and leave the old sheet alone" with scenarios {
  with_tool(() => {
    write_file("cap.svg", "old")
    expect run(blouse.with_sheet("mm", 100), "--svg cap.svg") == refused(
      "no cutting line can keep an allowance of 100 mm: "
        + "near (0, 100) it would come too close to another part of the seam"
    )
    expect run(blouse.with_sheet("cm", 1), "--svg cap.svg") == refused(
      "the sheet's unit is probably wrong: "
        + "in cm, the cap and its two margins come to 4.697 m, which is over 3 m"
    )

    bad_unit = blouse.with_sheet("cm", 100)
    bad_shoulder = bad_unit.with_shoulder(0.4).set("notches.front", 225)
    bad_ease = bad_shoulder.set("ease", 90)
    for (pattern, exit_code, words) in [
      (bad_unit, 1, "unit"),
      (bad_shoulder, 1, "shoulder"),
      (bad_ease, 1, "no allowed height fits"),
      (bad_ease.set("sheet.unit", "ft"), 2, "sheet.unit"),
      (blouse.set("ease", 90), 2, `--svg needs a "sheet"`),
    ] {
      ended = run(pattern, "--svg cap.svg")
      expect ended.exit_code == exit_code and ended.stdout == "" and ended.stderr.contains(words)
    }

    expect read_file("cap.svg") == "old"
  })
}

test "a sheet that can't be saved exits with 3, and prints no result" with scenarios {
  with_tool(() => {
    expect run(blouse.with_sheet("mm", 10), "--svg missing/cap.svg") == CommandResult {
      exit_code: 3,
      stderr: "fit-cap: the sheet wasn't saved: \"missing/cap.svg\": no such file or folder\n",
    }
  })
}

test "the sheet is never saved over the pattern" with scenarios {
  with_tool(() => {
    pattern = blouse.with_sheet("mm", 10)
    write_file("pattern.json", pattern.json)
    expect run_command("--svg ./pattern.json pattern.json")
      == CommandResult { exit_code: 2, stderr: "fit-cap: --svg names the pattern's own file\n" }
    expect read_file("pattern.json") == pattern.json
  })
}

const holds_a_pattern = "fit-cap: --svg names a file that holds a pattern\n"

test "the sheet isn't saved over a pattern that came from standard input" with scenarios {
  with_tool(() => {
    pattern = blouse.with_sheet("mm", 10)
    write_file("pattern.json", pattern.json)
    expect run(pattern, "--svg pattern.json")
      == CommandResult { exit_code: 2, stderr: holds_a_pattern }
    expect read_file("pattern.json") == pattern.json
  })
}

test "any pattern in the sheet's file is spared, ahead of a refusal or bad input" with scenarios {
  with_tool(() => {
    pattern = blouse.with_sheet("mm", 10)
    write_file("other.json", twin_peaks.json)
    for input in [pattern, pattern.set("ease", 90), blouse, Sample { json: "" }] {
      expect run(input, "--svg other.json")
        == CommandResult { exit_code: 2, stderr: holds_a_pattern }
    }

    expect read_file("other.json") == twin_peaks.json
  })
}

test "a pattern that's put in the sheet's file during the run is spared" with scenarios {
  with_tool(() => {
    process = start_command("--svg cap.svg")
    expect process.wait_for_exit(1s) is none
    write_file("cap.svg", blouse.json)
    process.type_text(blouse.with_sheet("mm", 10).json)
    process.close_input()
    expect process.wait_for_exit(1m) == 2 and process.stdout() == ""
    expect read_file("cap.svg") == blouse.json
  })
}

test "a file that can't be read may hold a pattern, so it isn't replaced" with scenarios {
  with_tool(() => {
    pattern = blouse.with_sheet("mm", 10)
    scenarios.main_host().edit_disk(disk => {
      with Fs, Disk, FileInfo, FileControl = edit disk { file_details.chmod("blouse.json", 0o200) }
    })

    ended = run(pattern, "--svg blouse.json")
    expect ended.exit_code == 3 and ended.stdout == "" and read_file("blouse.json") == blouse.json
    expect run(pattern.set("cap_height.max", 120), "--svg blouse.json").exit_code == 1
  })
}

test "a file that holds anything but a pattern is replaced" with scenarios {
  with_tool(() => {
    pattern = twin_peaks.with_sheet("mm", 1.5)
    expect run(pattern, "--svg cap.svg").exit_code == 0
    svg = read_file("cap.svg") else panic("it wasn't saved")
    invalid = blouse.set("cap_height.min", 170)
    for old in ["", svg.replace("front", "old"), fitted_blouse, invalid.json] {
      write_file("cap.svg", old)
      expect run(pattern, "--svg cap.svg").exit_code == 0
      expect read_file("cap.svg") == svg
    }
  })
}

test "a crash or a failing disk leaves the old sheet or the new one" with scenarios {
  with_tool(() => {
    write_file("cap.svg", "old")
    scenarios.check_all_or_nothing("--svg cap.svg", input: twin_peaks.with_sheet("mm", 1.5).json)
  })
}

test "--places rounds the points, the notches and the figures" with scenarios {
  with_tool(() => {
    write_file("pattern.json", blouse.set("ease", 22).with_shoulder(0.4).json)
    expect run_command("--places 2 pattern.json") == printed(
      cap: "0,0 35,0 55,23 72,59.79 92,103.48 115,137.98 165,137.98 215,137.98 240,105.78 "
        + "264,64.39 284,29.9 305,0 340,0",
      front_notch: "63,42.24",
      back_notch: "268.93,56.04",
      shoulder_notch: "164.24,137.98",
      cap_height: 137.98,
      armhole_length: 442.67,
      cap_length: 464.68,
      error: 0.01,
    )
  })
}

test "--places works on standard input" with scenarios {
  with_tool(() => {
    expect run(blouse.set("ease", 20), "--places 1") == printed(
      cap: "0,0 35,0 55,22.8 72,59.2 92,102.4 115,136.6 165,136.6 215,136.6 240,104.7 264,63.7 "
        + "284,29.6 305,0 340,0",
      front_notch: "63.1,42.1",
      back_notch: "268.7,55.8",
      cap_height: 136.6,
      armhole_length: 442.7,
      cap_length: 462.7,
      error: 0,
    )
  })
}

test "a rounded error keeps its sign" with scenarios {
  with_tool(() => {
    expect run(blouse.with_shoulder(0.4), "--places 4") == printed(
      cap: "0,0 35,0 55,23.3403 72,60.6847 92,105.0311 115,140.0415 165,140.0415 215,140.0415 "
        + "240,107.3652 264,65.3527 284,30.3423 305,0 340,0",
      front_notch: "62.7877,42.5075",
      back_notch: "269.2286,56.3759",
      shoulder_notch: "163.9152,140.036",
      cap_height: 140.0415,
      armhole_length: 442.6666,
      cap_length: 467.6619,
      error: -0.0047,
    )
  })
}

test "a point that's on a tie goes away from zero" with scenarios {
  with_tool(() => {
    expect run(flat_top, "--places 2") == printed(
      cap: "-36,0 -28,6 -20,12 -12,18 -0.13,18 0.13,18 12,18 20,12 28,6 36,0",
      front_notch: "-30.4,4.2",
      back_notch: "28.8,5.4",
      cap_height: 18,
      armhole_length: 80,
      cap_length: 84,
      error: 0,
    )
  })
}

test "--places 0 gives whole numbers" with scenarios {
  with_tool(() => {
    expect run(twin_peaks, "--places 0") == printed(
      cap: "0,0 8,-6 16,-12 24,-18 28,-15 32,-12 36,-9 40,-12 44,-15 48,-18 56,-12 64,-6 72,0",
      front_notch: "8,-6",
      back_notch: "60,-9",
      cap_height: 18,
      armhole_length: 87,
      cap_length: 90,
      error: 0,
    )
  })
}

test "a refusal's words don't change with --places" with scenarios {
  with_tool(() => {
    ended = run(blouse.set("ease", 90), "--places 1")
    expect ended == run(blouse.set("ease", 90)) and ended.stderr.contains("35.305")
  })
}

test "a bad or missing N exits with 2, ahead of any refusal" with scenarios {
  with_tool(() => {
    for rest in [" 7", " 1.5", " -1", " two", "", "=", " blouse.json", " --svg cap.svg"] {
      ended = run(blouse.set("ease", 90), "--places{rest}")
      expect ended.exit_code == 2 and ended.stdout == "" and ended.stderr.contains("places")
    }

    expect run_command("--help").stdout.contains("--places N")
  })
}

test "a cap that rounding would spoil is refused, with the reason" with scenarios {
  with_tool(() => {
    expect run(blouse.set("cap.12", [340.25, 0]), "--places 0")
      == refused("with --places 0, rounding would move the underarm end at (340.25, 0)")
    expect run(blouse.set("tolerance", 0.001), "--places 0") == refused(
      "with --places 0, the rounded cap would miss the armhole plus ease by 0.0197, "
        + "which isn't safely within the tolerance"
    )

    loose = twin_peaks.set("tolerance", 5)
    expect run(loose.at_fixed_height(17.75), "--places 0")
      == refused("with --places 0, the rounded cap would be 0.25 above the greatest allowed height")
    expect run(loose.at_fixed_height(18.25), "--places 0")
      == refused("with --places 0, the rounded cap would be 0.25 below the least allowed height")
  })
}

test "a sheet's refusal comes before one for rounding, and neither saves anything" with scenarios {
  with_tool(() => {
    pattern = blouse.set("cap.12", [340.25, 0])
    for input in [pattern.with_sheet("mm", 100), pattern.with_sheet("cm", 1)] {
      ended = run(input, "--places 0 --svg cap.svg")
      expect ended.exit_code == 1 and ended == run(input, "--svg cap.svg")
    }

    expect run(pattern.with_sheet("mm", 10), "--places 0 --svg cap.svg")
      == run(pattern, "--places 0")
    expect read_file("cap.svg") is none
  })
}

test "the sheet has the printed seam, and marks on it that round to the printed notches"
    with scenarios {
  with_tool(() => {
    pattern = blouse.with_shoulder(0.4).with_sheet("mm", 10)
    ended = run(pattern, "--places 0 --svg cap.svg")
    expect ended.exit_code == 0 and ended == run(pattern, "--places 0")

    svg = read_file("cap.svg") else panic("it wasn't saved")
    seam = Spline { points: svg_reader.path(svg, "seam") }
    for point in seam.points {
      drawn = (point - seam.start()).map(length => length.round_to(5))
      expect ended.stdout.contains("[{drawn.x}, {drawn.y}]")
    }

    for id in ["front", "back", "shoulder"] {
      notch = svg_reader.line(svg, id)[0]
      drawn = (notch - seam.start()).map(length => length.round())
      expect ended.stdout.contains("\"{id}_notch\": [{drawn.x}, {drawn.y}]")
      expect model.distance(model.samples(seam), notch) < 1e-4
      expect model.encloses(seam, svg_reader.label(svg, id))
    }

    expect model.keeps_allowance(svg_reader.path(svg, "cut"), seam, 10)
  })
}

test "a sheet is refused if only the rounded cap has no cutting line" with scenarios {
  with_tool(() => {
    // Rounding levels the seam's two ends, which turns the cutting line's ends toward the crown.
    tilted = blouse.set("cap.1", [0.6, 0.4]).set("cap.11", [339.4, 0.4])
    pattern = tilted.set("tolerance", 1).with_sheet("mm", 20)
    ended = run(pattern, "--places 0 --svg cap.svg")
    expect ended.exit_code == 1 and ended.stdout == "" and read_file("cap.svg") is none
    expect ended.stderr.starts_with("fit-cap: refused: with --places 0, no cutting line can keep")
    expect run(pattern, "--places 2 --svg cap.svg").exit_code == 0
  })
}

test "the length and the error are those of the printed cap" with scenarios {
  with_tool(() => {
    expect run(blouse.set("ease", 27).set("tolerance", 1), "--places 0") == printed(
      cap: "0,0 35,0 55,24 72,61 92,106 115,141 165,141 215,141 240,108 264,66 284,31 305,0 "
        + "340,0",
      front_notch: "63,43",
      back_notch: "269,57",
      cap_height: 141,
      armhole_length: 443,
      cap_length: 469,
      error: -1,
    )
  })
}

test "the height is that of the printed cap" with scenarios {
  with_tool(() => {
    expect run(leaning_crown, "--places 0") == printed(
      cap: "0,0 70,0 70,140 170,141 270,143 270,0 340,0",
      front_notch: "60,47",
      back_notch: "273,60",
      cap_height: 141,
      armhole_length: 443,
      cap_length: 466,
      error: -1,
    )
  })
}

test "a notch is found on the printed cap, and is marked and labelled there" with scenarios {
  with_tool(() => {
    ended = run(blouse_in_cm.with_sheet("cm", 0.6), "--places 0 --svg cap.svg")
    expect ended == printed(
      cap: "0,0 4,0 6,2 7,6 9,10 12,13 17,13 22,13 24,10 26,6 28,3 31,0 34,0",
      front_notch: "6,4",
      back_notch: "26,5",
      cap_height: 13,
      armhole_length: 44,
      cap_length: 46,
      error: 0,
    )

    svg = read_file("cap.svg") else panic("it wasn't saved")
    seam = Spline { points: svg_reader.path(svg, "seam") }
    [notch, on_cut] = svg_reader.line(svg, "back")
    expect (notch - seam.start() - vec2(264.93, 52.9)).length() < 0.01
    expect (on_cut - notch).length().is_near(6, 0.01)
    expect ["front", "back"].all(text => model.encloses(seam, svg_reader.label(svg, text)))
  })
}

test "a height counts if its rounded cap fits, whatever it measured before" with scenarios {
  with_tool(() => {
    expect run(blouse.set("ease", 19).with_shoulder(0.4), "--places 0") == printed(
      cap: "0,0 35,0 55,23 72,59 92,102 115,136 165,136 215,136 240,104 264,64 284,30 305,0 "
        + "340,0",
      front_notch: "63,42",
      back_notch: "269,56",
      shoulder_notch: "165,136",
      cap_height: 136,
      armhole_length: 443,
      cap_length: 462,
      error: 0,
    )
    expect run(blouse.set("ease", 8), "--places 0") == printed(
      cap: "0,0 35,0 55,21 72,56 92,96 115,128 165,128 215,128 240,99 264,60 284,28 305,0 340,0",
      front_notch: "64,41",
      back_notch: "268,54",
      cap_height: 128,
      armhole_length: 443,
      cap_length: 451,
      error: 0,
    )
    expect run(blouse.set("ease", 26), "--places 0") == refused(
      "with --places 0, the rounded cap would miss the armhole plus ease by 0.601, "
        + "which isn't safely within the tolerance"
    )
  })
}

test "that's so even if no allowed height fits before rounding" with scenarios {
  with_tool(() => {
    // At 136 the cap is 0.163 too long, but at 136.2 it rounds to one that's 0.019 too short.
    pattern = blouse.set("ease", 19).set("cap_height.min", 136)
    expect run(pattern).stderr.contains("no allowed height fits")
    expect run(pattern, "--places 0") == run(blouse.set("ease", 19), "--places 0")
    expect run(pattern, "--places 0").exit_code == 0
  })
}
