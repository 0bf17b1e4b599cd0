// Whole runs with --places.
import vectors { vec2 }
import server/scenarios { read_file, run_command, write_file }
import ./command { printed, refused, run, saved_sheet, with_tool }
import ./model
import ./samples { blouse, blouse_in_cm, flat_top, leaning_crown, tent, twin_peaks }
import ./svg_reader

// The rounded result

test "--places rounds the points, the notches and the figures" with scenarios {
  with_tool(() => {
    write_file("pattern.json", blouse.set("ease", 22).with_shoulder(0.4).json)
    expect run_command("--places 2 pattern.json") == printed(
      cap: "0,0 35,0 55,23 72,59.79 92,103.48 115,137.98 165,137.98 215,137.98 240,105.78 "
        + "264,64.39 284,29.9 305,0 340,0",
      front_notch: "63,42.24",
      back_notch: "268.93,56.04",
      shoulder_notch: "164.24,137.98",
      cap_height: 137.98,
      armhole_length: 442.67,
      cap_length: 464.68,
      error: 0.01,
    )
  })
}

test "--places works on standard input" with scenarios {
  with_tool(() => {
    expect run(blouse.set("ease", 20), "--places 1") == printed(
      cap: "0,0 35,0 55,22.8 72,59.2 92,102.4 115,136.6 165,136.6 215,136.6 240,104.7 264,63.7 "
        + "284,29.6 305,0 340,0",
      front_notch: "63.1,42.1",
      back_notch: "268.7,55.8",
      cap_height: 136.6,
      armhole_length: 442.7,
      cap_length: 462.7,
      error: 0,
    )
  })
}

test "--places 0 gives whole numbers" with scenarios {
  with_tool(() => {
    expect run(twin_peaks, "--places 0") == printed(
      cap: "0,0 8,-6 16,-12 24,-18 28,-15 32,-12 36,-9 40,-12 44,-15 48,-18 56,-12 64,-6 72,0",
      front_notch: "8,-6",
      back_notch: "60,-9",
      cap_height: 18,
      armhole_length: 87,
      cap_length: 90,
      error: 0,
    )
  })
}

test "a cap that's drawn at an angle is rounded where it lies" with scenarios {
  with_tool(() => {
    slanted = [[0, 0], [0, 0], [56, 108], [56, 108], [56, 108], [144, 192], [144, 192]]
    pattern = tent.set("cap", slanted).set("tolerance", 0.0001).with_shoulder(0.25)
    expect run(pattern, "--places 3 -") == printed(
      cap: "0,0 0,0 0,150 0,150 0,150 144,192 144,192",
      front_notch: "0,50",
      back_notch: "72,171",
      shoulder_notch: "0,135",
      cap_height: 90,
      armhole_length: 280,
      cap_length: 300,
      error: 0,
    )
  })
}

test "a rounded error keeps its sign" with scenarios {
  with_tool(() => {
    expect run(blouse.with_shoulder(0.4), "--places 4") == printed(
      cap: "0,0 35,0 55,23.3403 72,60.6847 92,105.0311 115,140.0415 165,140.0415 215,140.0415 "
        + "240,107.3652 264,65.3527 284,30.3423 305,0 340,0",
      front_notch: "62.7877,42.5075",
      back_notch: "269.2286,56.3759",
      shoulder_notch: "163.9152,140.036",
      cap_height: 140.0415,
      armhole_length: 442.6666,
      cap_length: 467.6619,
      error: -0.0047,
    )
  })
}

test "a point that's on a tie goes away from zero" with scenarios {
  with_tool(() => {
    expect run(flat_top, "--places 2") == printed(
      cap: "-36,0 -28,6 -20,12 -12,18 -0.13,18 0.13,18 12,18 20,12 28,6 36,0",
      front_notch: "-30.4,4.2",
      back_notch: "28.8,5.4",
      cap_height: 18,
      armhole_length: 80,
      cap_length: 84,
      error: 0,
    )
  })
}

test "with --places, the length and the error are those of the printed cap" with scenarios {
  with_tool(() => {
    expect run(blouse.set("ease", 27).set("tolerance", 1), "--places 0") == printed(
      cap: "0,0 35,0 55,24 72,61 92,106 115,141 165,141 215,141 240,108 264,66 284,31 305,0 "
        + "340,0",
      front_notch: "63,43",
      back_notch: "269,57",
      cap_height: 141,
      armhole_length: 443,
      cap_length: 469,
      error: -1,
    )
  })
}

test "with --places, the height is that of the printed cap" with scenarios {
  with_tool(() => {
    expect run(leaning_crown, "--places 0") == printed(
      cap: "0,0 70,0 70,140 170,141 270,143 270,0 340,0",
      front_notch: "60,47",
      back_notch: "273,60",
      cap_height: 141,
      armhole_length: 443,
      cap_length: 466,
      error: -1,
    )
  })
}

// Trying other heights

test "a cap that's lengthened to make room for its notches is rounded" with scenarios {
  with_tool(() => {
    notched = tent.set("notches.front", 130).set("notches.back", 135.3)
    expect run(notched.set("ease", -15).set("tolerance", 1), "--places 3") == printed(
      cap: "0,0 0,0 120,56.768 120,56.768 120,56.768 240,0 240,0",
      front_notch: "117.514,55.592",
      back_notch: "117.695,55.678",
      cap_height: 56.768,
      armhole_length: 280,
      cap_length: 265.5,
      error: 0.5,
    )
  })
}

test "a height counts if its rounded cap fits, whatever it measured before" with scenarios {
  with_tool(() => {
    expect run(blouse.set("ease", 19).with_shoulder(0.4), "--places 0") == printed(
      cap: "0,0 35,0 55,23 72,59 92,102 115,136 165,136 215,136 240,104 264,64 284,30 305,0 "
        + "340,0",
      front_notch: "63,42",
      back_notch: "269,56",
      shoulder_notch: "165,136",
      cap_height: 136,
      armhole_length: 443,
      cap_length: 462,
      error: 0,
    )
    expect run(blouse.set("ease", 8), "--places 0") == printed(
      cap: "0,0 35,0 55,21 72,56 92,96 115,128 165,128 215,128 240,99 264,60 284,28 305,0 340,0",
      front_notch: "64,41",
      back_notch: "268,54",
      cap_height: 128,
      armhole_length: 443,
      cap_length: 451,
      error: 0,
    )
    expect run(blouse.set("ease", 26), "--places 0") == refused(
      "with --places 0, the rounded cap would miss the armhole plus ease by 0.601, "
        + "which isn't safely within the tolerance"
    )
  })
}

test "--places finds a cap even if no allowed height fits before rounding" with scenarios {
  with_tool(() => {
    // At 136 the cap is 0.163 too long, but at 136.2 it rounds to one that's 0.019 too short.
    pattern = blouse.set("ease", 19).set("cap_height.min", 136)
    expect run(pattern).stderr.contains("no allowed height fits")
    expect run(pattern, "--places 0") == run(blouse.set("ease", 19), "--places 0")
    expect run(pattern, "--places 0") == printed(
      cap: "0,0 35,0 55,23 72,59 92,102 115,136 165,136 215,136 240,104 264,64 284,30 305,0 "
        + "340,0",
      front_notch: "63,42",
      back_notch: "269,56",
      cap_height: 136,
      armhole_length: 443,
      cap_length: 462,
      error: 0,
    )
  })
}

test "--places finds a cap even if the fit's shoulder isn't between its notches" with scenarios {
  with_tool(() => {
    tight = blouse.set("ease", -6).set("tolerance", 1.7).set("notches.front", 215)
    expect run(tight.with_shoulder(1)).stderr.contains("isn't between the notches")
    expect run(tight.with_shoulder(1), "--places 0") == printed(
      cap: "0,0 35,0 55,20 72,52 92,90 115,119 165,119 215,119 240,92 264,56 284,26 305,0 340,0",
      front_notch: "164,119",
      back_notch: "266,53",
      shoulder_notch: "165,119",
      cap_height: 119,
      armhole_length: 443,
      cap_length: 438,
      error: 2,
    )
  })
}

// Refusals and bad input

test "--places doesn't get around a draft that crosses itself" with scenarios {
  with_tool(() => {
    looped = tent.set("cap", [[0, 0], [400, 200], [-200, 200], [200, 0]])
    expect run(looped.set("tolerance", 0.0001), "--places 2")
      == refused("the draft cap crosses or touches itself near (100, 60)")
  })
}

test "a refusal's words don't change with --places" with scenarios {
  with_tool(() => {
    ended = run(blouse.set("ease", 90), "--places 1")
    expect ended == run(blouse.set("ease", 90)) and ended.stderr.contains("35.305")
  })
}

test "a cap that rounding would spoil is refused, with the reason" with scenarios {
  with_tool(() => {
    expect run(blouse.set("cap.12", [340.25, 0]), "--places 0")
      == refused("with --places 0, rounding would move the underarm end at (340.25, 0)")
    expect run(blouse.set("cap.12", [340.25, 0]), "--places 1")
      == refused("with --places 1, rounding would move the underarm end at (340.25, 0)")
    expect run(blouse.set("tolerance", 0.001), "--places 0") == refused(
      "with --places 0, the rounded cap would miss the armhole plus ease by 0.0197, "
        + "which isn't safely within the tolerance"
    )

    loose = twin_peaks.set("tolerance", 5)
    expect run(loose.at_fixed_height(17.75), "--places 0")
      == refused("with --places 0, the rounded cap would be 0.25 above the greatest allowed height")
    expect run(loose.at_fixed_height(18.25), "--places 0")
      == refused("with --places 0, the rounded cap would be 0.25 below the least allowed height")

    half = [[0, 0], [0, 0], [150, 0], [150, 0]]
    no_ease = tent.set("armhole", [half, half]).set("ease", 0).at_fixed_height(90)
    expect run(no_ease.set("tolerance", 0.0001).set("notches.back", 249.8), "--places 0")
      == refused("with --places 0, rounding would leave no seam between two of the notches")
  })
}

test "a bad or missing N exits with 2, ahead of any refusal" with scenarios {
  with_tool(() => {
    for rest in [" 7", " 1.5", " -1", " two", "", "=", " blouse.json", " --svg cap.svg"] {
      ended = run(blouse.set("ease", 90), "--places{rest}")
      expect ended.exit_code == 2 and ended.stdout == "" and ended.stderr.contains("places")
    }

    expect run_command("--help").stdout.contains("--places N")
  })
}

// The sheet of a rounded cap

test "the sheet has the printed seam, and marks on it that round to the printed notches"
    with scenarios {
  with_tool(() => {
    pattern = blouse.with_shoulder(0.4).with_sheet("mm", 10)
    ended = run(pattern, "--places 0 --svg cap.svg")
    expect ended.exit_code == 0 and ended == run(pattern, "--places 0")

    svg = saved_sheet()
    seam = svg_reader.seam(svg)
    for point in seam.points {
      drawn = (point - seam.start()).map(length => length.round_to(5))
      expect ended.stdout.contains("[{drawn.x}, {drawn.y}]")
    }

    for id in ["front", "back", "shoulder"] {
      notch = svg_reader.line(svg, id)[0]
      drawn = (notch - seam.start()).map(length => length.round())
      expect ended.stdout.contains("\"{id}_notch\": [{drawn.x}, {drawn.y}]")
      expect model.distance(model.samples(seam), notch) < 1e-4
      expect model.encloses(seam, svg_reader.label(svg, id))
    }

    expect model.keeps_allowance(svg_reader.path(svg, "cut"), seam, 10)
  })
}

test "a notch is found on the printed cap, and is marked and labelled there" with scenarios {
  with_tool(() => {
    ended = run(blouse_in_cm.with_sheet("cm", 0.6), "--places 0 --svg cap.svg")
    expect ended == printed(
      cap: "0,0 4,0 6,2 7,6 9,10 12,13 17,13 22,13 24,10 26,6 28,3 31,0 34,0",
      front_notch: "6,4",
      back_notch: "26,5",
      cap_height: 13,
      armhole_length: 44,
      cap_length: 46,
      error: 0,
    )

    svg = saved_sheet()
    seam = svg_reader.seam(svg)
    [notch, on_cut] = svg_reader.line(svg, "back")
    expect (notch - seam.start() - vec2(264.93, 52.9)).length() < 0.01
    expect (on_cut - notch).length().is_near(6, 0.01)
    expect ["front", "back"].all(text => model.encloses(seam, svg_reader.label(svg, text)))
  })
}

test "a sheet's refusal comes before one for rounding, and neither saves anything" with scenarios {
  with_tool(() => {
    pattern = blouse.set("cap.12", [340.25, 0])
    for input in [pattern.with_sheet("mm", 100), pattern.with_sheet("cm", 1)] {
      ended = run(input, "--places 0 --svg cap.svg")
      expect ended.exit_code == 1 and ended == run(input, "--svg cap.svg")
    }

    expect run(pattern.with_sheet("mm", 10), "--places 0 --svg cap.svg")
      == run(pattern, "--places 0")
    expect read_file("cap.svg") is none
  })
}

test "a sheet is refused if only the rounded cap has no cutting line" with scenarios {
  with_tool(() => {
    // Rounding levels the seam's two ends, which turns the cutting line's ends toward the crown.
    tilted = blouse.set("cap.1", [0.6, 0.4]).set("cap.11", [339.4, 0.4])
    pattern = tilted.set("tolerance", 1).with_sheet("mm", 20)
    ended = run(pattern, "--places 0 --svg cap.svg")
    expect ended.exit_code == 1 and ended.stdout == "" and read_file("cap.svg") is none
    expect ended.stderr.starts_with("fit-cap: refused: with --places 0, no cutting line can keep")
    expect run(pattern, "--places 2 --svg cap.svg").exit_code == 0
  })
}
