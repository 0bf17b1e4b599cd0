// Whole runs with no options. The others are in main_svg.tests and main_places.tests.
import server/scenarios { CommandResult, run_command, start_command }
import ./command { bad_input, fitted_blouse, refused, run, with_tool }
import ./samples { Sample, blouse, tent }

fn loose_tent() -> Sample { tent.set("tolerance", 40).at_fixed_height(50) }

// Results

test "fits a pattern from a file or from standard input" with scenarios {
  with_tool(() => {
    expect run_command("blouse.json") == CommandResult { stdout: fitted_blouse }
    expect run(blouse) == CommandResult { stdout: fitted_blouse }
    expect run(blouse, "-") == CommandResult { stdout: fitted_blouse }
    expect run(blouse.set("cap_height.min", 150), "blouse.json")
      == CommandResult { stdout: fitted_blouse }
  })
}

test "the shoulder notch comes after the back notch, and nothing else changes" with scenarios {
  with_tool(() => {
    line = `"shoulder_notch": [163.91522871691745, 140.0359774709579],`
    expect run(blouse.with_shoulder(0.4)) == CommandResult {
      stdout: fitted_blouse.replace(`"cap_height"`, line + "\n  \"cap_height\""),
    }
  })
}

// Refusals

test "a refusal says why, and prints no curve" with scenarios {
  with_tool(() => {
    expect run(blouse.set("ease", 90)) == refused(
      "no allowed height fits: at the greatest, 160, the cap measures 497.362, "
        + "which is 35.305 too short for the armhole plus ease, 532.667"
    )
    expect run(blouse.set("ease", -40)) == refused(
      "no allowed height fits: at the least, 110, the cap measures 426.08, "
        + "which is 23.413 too long for the armhole plus ease, 402.667"
    )
    expect run(blouse.set("notches.front", 380)) == refused(
      "the notches' distances add up to 475 and the armhole measures 442.667, "
        + "so no seam is left between them for the ease"
    )
    expect run(blouse.set("armhole.0.1", [135, 90]).set("armhole.0.2", [-58, 90]))
      == refused("armhole[0] crosses or touches itself near (41.012, 73.222)")
    expect run(blouse.set("cap.4", [400, 90]).set("cap.7", [300, 200]).set("cap.8", [100, 200]))
      == refused("the draft cap crosses or touches itself near (197.038, 142.294)")
    expect run(blouse.set("cap.12", [0, 0]))
      == refused("the cap's underarm ends are at the same point, so the sleeve has no width")
    expect run(blouse.set("tolerance", 1e-9)) == refused(
      "the tolerance is finer than a pattern of this size and position can be measured or written"
    )
  })
}

test "a flat draft, a fold and a length that's too close to tell are refused" with scenarios {
  with_tool(() => {
    expect run(loose_tent().set("cap", [[0, 0], [1, 1], [2, 2], [3, 3]]))
      == refused("the draft cap is a straight line, so there's no curve to reshape")

    overhang = [[0, 0], [-100, 100], [300, 100], [200, 0]]
    expect run(loose_tent().set("cap", overhang).at_fixed_height(0)) == refused(
      "at the height that fits, 0, the cap would cross or touch itself near (-16.189, 0)"
    )

    low = [[0, 0], [0, 0], [120, 9], [120, 9], [120, 9], [240, 0], [240, 0]]
    expect run(loose_tent().set("cap", low)) == refused(
      "at the nearest allowed height, 50, the cap measures 260 and the armhole plus ease 300, "
        + "which is too close to the limit of the tolerance to tell whether it fits"
    )
  })
}

test "a cap that's too far from the origin isn't blamed on the tolerance" with scenarios {
  with_tool(() => {
    // Out here, a coordinate is good to a ten-thousandth, and the tolerance is 40.
    far_away = [[0.0, 1e12], [0.0, 1e12 + 10], [200.0, 1e12 + 10], [200.0, 1e12]]
    expect run(loose_tent().set("cap", far_away).at_fixed_height(82)) == refused(
      "the cap is drawn so far from the origin that its coordinates can't hold a height of 82, "
        + "so move it nearer"
    )
  })
}

test "a shoulder that isn't between the notches is refused" with scenarios {
  with_tool(() => {
    pattern = blouse.with_shoulder(0.4)
    expect run(pattern.set("notches.front", 225)) == refused(
      "the shoulder is 220.021 along the armhole from the front underarm, "
        + "which isn't between the notches at 225 and 347.667"
    )

    tight = pattern.set("ease", -10).set("shoulder.front_share", 1)
    expect run(tight.set("notches.front", 215)) == refused(
      "the shoulder is 210.02 along the cap from the front underarm, "
        + "which isn't between the notches at 215 and 337.666"
    )
  })
}

// Bad input and lost output

test "input that can't be read or understood exits with 2" with scenarios {
  with_tool(() => {
    expect run_command("x") == bad_input("\"x\": no such file or folder")
    expect run(blouse.set("cap_height.min", 170)) == bad_input("\"cap_height\": min is above max")
    expect run_command("--quiet blouse.json") is CommandResult { exit_code: 2, stdout: "", .. }
    expect run_command("--help").stdout.starts_with("usage: fit-cap [options] [FILE]")
  })
}

test "lost output exits with 3" with scenarios {
  with_tool(() => {
    process = start_command("blouse.json")
    process.close_output()
    expect process.wait_for_exit(1m) == 3
  })
}
