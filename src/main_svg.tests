// Whole runs with --svg.
import file_details
import vectors { vec2 }
import server/scenarios { CommandResult, read_file, run_command, start_command, write_file }
import ./command { bad_input, fitted_blouse, refused, run, saved_sheet, with_tool }
import ./model
import ./samples { Sample, blouse, twin_peaks }
import ./svg_reader

const holds_a_pattern = bad_input("--svg names a file that holds a pattern")

// Drawing the sheet

test "--svg saves the sheet, and prints the usual result" with scenarios {
  with_tool(() => {
    write_file("pattern.json", blouse.with_sheet("mm", 10).json)
    expect run_command("--svg cap.svg pattern.json") == CommandResult { stdout: fitted_blouse }

    svg = saved_sheet()
    seam = svg_reader.seam(svg)
    expect (seam.points[6] - seam.start() - vec2(165.0, 140.041504)).length() < 1e-5
    expect model.keeps_allowance(svg_reader.path(svg, "cut"), seam, 10)
  })
}

test "a cap in centimeters that's drawn crown down is turned over" with scenarios {
  with_tool(() => {
    expect run(twin_peaks.with_sheet("cm", 1.5), "--svg cap.svg")
      == CommandResult { stdout: run(twin_peaks).stdout }

    svg = saved_sheet()
    seam = svg_reader.seam(svg)
    [notch, on_cut] = svg_reader.line(svg, "front")
    expect (notch - seam.start() - vec2(-80.0, 60.0)).length() < 1e-5
    expect (on_cut - notch - vec2(9.0, 12.0)).length() < 1e-3
    expect model.keeps_allowance(svg_reader.path(svg, "cut"), seam, 15)
  })
}

test "without --svg, a sheet changes nothing, even one that would be refused" with scenarios {
  with_tool(() => {
    expect run(blouse.with_sheet(each("mm", "cm"), 100)) == CommandResult { stdout: fitted_blouse }
  })
}

test "with --svg, failures come in order, and leave the old sheet alone" with scenarios {
  with_tool(() => {
    write_file("cap.svg", "old")
    expect run(blouse.with_sheet("mm", 100), "--svg cap.svg") == refused(
      "no cutting line can keep an allowance of 100 mm: "
        + "near (0, 100) it would come too close to another part of the seam"
    )
    expect run(blouse.with_sheet("cm", 1), "--svg cap.svg") == refused(
      "the sheet's unit is probably wrong: "
        + "in cm, the cap and its two margins come to 4.697 m, which is over 3 m"
    )

    bad_unit = blouse.with_sheet("cm", 100)
    bad_shoulder = bad_unit.with_shoulder(0.4).set("notches.front", 225)
    bad_ease = bad_shoulder.set("ease", 90)
    for (pattern, exit_code, words) in [
      (bad_unit, 1, "unit"),
      (bad_shoulder, 1, "shoulder"),
      (bad_ease, 1, "no allowed height fits"),
      (bad_ease.set("sheet.unit", "ft"), 2, "sheet.unit"),
      (blouse.set("ease", 90), 2, `--svg needs a "sheet"`),
    ] {
      ended = run(pattern, "--svg cap.svg")
      expect ended.exit_code == exit_code and ended.stdout == "" and ended.stderr.contains(words)
    }

    expect read_file("cap.svg") == "old"
  })
}

// Saving the sheet

test "a file that holds anything but a pattern is replaced" with scenarios {
  with_tool(() => {
    pattern = twin_peaks.with_sheet("mm", 1.5)
    expect run(pattern, "--svg cap.svg").exit_code == 0
    svg = saved_sheet()
    invalid = blouse.set("cap_height.min", 170)
    for old in ["", svg.replace("front", "old"), fitted_blouse, invalid.json] {
      write_file("cap.svg", old)
      expect run(pattern, "--svg cap.svg").exit_code == 0
      expect read_file("cap.svg") == svg
    }
  })
}

test "a sheet that can't be saved exits with 3, and prints no result" with scenarios {
  with_tool(() => {
    expect run(blouse.with_sheet("mm", 10), "--svg missing/cap.svg") == CommandResult {
      exit_code: 3,
      stderr: "fit-cap: the sheet wasn't saved: \"missing/cap.svg\": no such file or folder\n",
    }
  })
}

test "a crash or a failing disk leaves the old sheet or the new one" with scenarios {
  with_tool(() => {
    write_file("cap.svg", "old")
    scenarios.check_all_or_nothing("--svg cap.svg", input: twin_peaks.with_sheet("mm", 1.5).json)
  })
}

// Sparing a pattern

test "the sheet is never saved over the pattern" with scenarios {
  with_tool(() => {
    pattern = blouse.with_sheet("mm", 10)
    write_file("pattern.json", pattern.json)
    expect run_command("--svg ./pattern.json pattern.json")
      == bad_input("--svg names the pattern's own file")
    expect read_file("pattern.json") == pattern.json
  })
}

test "bad input is blamed on itself, even if --svg names its file" with scenarios {
  with_tool(() => {
    write_file("pattern.json", blouse.set("cap_height.min", 170).json)
    expect run_command("--svg pattern.json pattern.json")
      == bad_input("\"cap_height\": min is above max")
  })
}

test "the sheet isn't saved over a pattern that came from standard input" with scenarios {
  with_tool(() => {
    pattern = blouse.with_sheet("mm", 10)
    write_file("pattern.json", pattern.json)
    expect run(pattern, "--svg pattern.json") == holds_a_pattern
    expect read_file("pattern.json") == pattern.json
  })
}

test "any pattern in the sheet's file is spared, ahead of a refusal or bad input" with scenarios {
  with_tool(() => {
    pattern = blouse.with_sheet("mm", 10)
    write_file("other.json", twin_peaks.json)
    for input in [pattern, pattern.set("ease", 90), blouse, Sample { json: "" }] {
      expect run(input, "--svg other.json") == holds_a_pattern
    }

    expect read_file("other.json") == twin_peaks.json
  })
}

test "a pattern that's put in the sheet's file during the run is spared" with scenarios {
  with_tool(() => {
    process = start_command("--svg cap.svg")
    expect process.wait_for_exit(1s) is none
    write_file("cap.svg", blouse.json)
    process.type_text(blouse.with_sheet("mm", 10).json)
    process.close_input()
    expect process.wait_for_exit(1m) == 2 and process.stdout() == ""
    expect read_file("cap.svg") == blouse.json
  })
}

test "a file that can't be read may hold a pattern, so it isn't replaced" with scenarios {
  with_tool(() => {
    pattern = blouse.with_sheet("mm", 10)
    scenarios.main_host().edit_disk(disk => {
      with Fs, Disk, FileInfo, FileControl = edit disk { file_details.chmod("blouse.json", 0o200) }
    })

    ended = run(pattern, "--svg blouse.json")
    expect ended.exit_code == 3 and ended.stdout == "" and read_file("blouse.json") == blouse.json
    expect run(pattern.set("cap_height.max", 120), "--svg blouse.json").exit_code == 1
  })
}
