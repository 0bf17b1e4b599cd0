// These tests run the real main on a simulated machine.
import server/scenarios { CommandResult, run_command, start_command }

const blouse: Str = embed "../examples/blouse.json"
const fitted_blouse: Str = embed "../examples/blouse.fitted.json"

fn with_tool(scene: fn()) {
  scenarios.run(main, autostart: false, files: [("blouse.json", blouse)], scene)
}

fn run_edited(from: Str, to: Str) -> CommandResult {
  run_command("", input: blouse.replace(from, to))
}

fn refused(why: Str) -> CommandResult {
  CommandResult { exit_code: 1, stderr: "fit-cap: refused: {why}\n" }
}

test "fits a pattern from a file or from standard input" with scenarios {
  with_tool(() => {
    expect run_command("blouse.json") == CommandResult { stdout: fitted_blouse }
    expect run_command("", input: blouse) == CommandResult { stdout: fitted_blouse }
    expect run_command("-", input: blouse) == CommandResult { stdout: fitted_blouse }
    expect run_command("blouse.json", input: blouse.replace("110", "150"))
      == CommandResult { stdout: fitted_blouse }
  })
}

test "a refusal says why, and prints no curve" with scenarios {
  with_tool(() => {
    expect run_edited(`"ease": 25`, `"ease": 90`) == refused(
      "no allowed height fits: at the greatest, 160, the cap measures 497.362, "
        + "which is 35.305 too short for the armhole plus ease, 532.667"
    )
    expect run_edited(`"ease": 25`, `"ease": -40`) == refused(
      "no allowed height fits: at the least, 110, the cap measures 426.08, "
        + "which is 23.413 too long for the armhole plus ease, 402.667"
    )
    expect run_edited(`"front": 80`, `"front": 380`) == refused(
      "the notches' distances add up to 475 and the armhole measures 442.667, "
        + "so no seam is left between them for the ease"
    )
    expect run_edited("[35, 0], [58, 25]", "[135, 90], [-58, 90]")
      == refused("armhole[0] crosses or touches itself near (41.012, 73.222)")
    expect run_edited(
      "[92, 90], [115, 120], [165, 120],\n    [215, 120], [240, 92]",
      "[400, 90], [115, 120], [165, 120], [300, 200], [100, 200]",
    ) == refused("the draft cap crosses or touches itself near (197.038, 142.294)")
    expect run_edited("[340, 0]", "[0, 0]")
      == refused("the cap's underarm ends are at the same point, so the sleeve has no width")
    expect run_edited("0.1", "1e-9") == refused(
      "the tolerance is finer than a pattern of this size and position can be measured or written"
    )
  })
}

// The armhole is 280 long, and the ease is 20.
fn run_with_cap(points: Str, height: Int) -> CommandResult {
  pattern = """
    \{
      "armhole": [[[0, 0], [0, 0], [280, 0], [280, 0]]],
      "cap": [{points}],
      "ease": 20,
      "tolerance": 40,
      "cap_height": \{"min": {height}, "max": {height}\},
      "notches": \{"front": 50, "back": 75\}
    \}
    """
  run_command("", input: pattern)
}

test "the rarer refusals say why too" with scenarios {
  with_tool(() => {
    expect run_with_cap("[0, 0], [1, 1], [2, 2], [3, 3]", 50)
      == refused("the draft cap is a straight line, so there's no curve to reshape")
    expect run_with_cap("[0, 0], [-100, 100], [300, 100], [200, 0]", 0) == refused(
      "at the height that fits, 0, the cap would cross or touch itself near (-16.189, 0)"
    )
    expect run_with_cap("[0, 0], [0, 0], [120, 9], [120, 9], [120, 9], [240, 0], [240, 0]", 50)
      == refused(
        "at the nearest allowed height, 50, the cap measures 260 and the armhole plus ease 300, "
          + "which is too close to the limit of the tolerance to tell whether it fits"
      )
  })
}

test "a cap that's too far from the origin isn't blamed on the tolerance" with scenarios {
  with_tool(() => {
    // Out here, a coordinate is good to a ten-thousandth, and the tolerance is 40.
    far_away = "[0, 1e12], [0, 1000000000010], [200, 1000000000010], [200, 1e12]"
    expect run_with_cap(far_away, 82) == refused(
      "the cap is drawn so far from the origin that its coordinates can't hold a height of 82, "
        + "so move it nearer"
    )
  })
}

test "input that can't be read or understood exits with 2" with scenarios {
  with_tool(() => {
    expect run_command("x")
      == CommandResult { exit_code: 2, stderr: "fit-cap: \"x\": no such file or folder\n" }
    expect run_edited("110", "170")
      == CommandResult { exit_code: 2, stderr: "fit-cap: \"cap_height\": min is above max\n" }
    expect run_command("--quiet blouse.json") is CommandResult { exit_code: 2, stdout: "", .. }
    expect run_command("--help").stdout.starts_with("usage: fit-cap [FILE]")
  })
}

test "lost output exits with 3" with scenarios {
  with_tool(() => {
    process = start_command("blouse.json")
    process.close_output()
    expect process.wait_for_exit(1m) == 3
  })
}

fn with_field(pattern: Str, field: Str) -> Text { pattern.replace(`"ease"`, field + `, "ease"`) }

const shoulder_field = `"shoulder": {"front_pieces": 1, "front_share": 0.4}`

test "the shoulder notch comes after the back notch, and nothing else changes" with scenarios {
  with_tool(() => {
    line = `"shoulder_notch": [163.91522871691745, 140.0359774709579],`
    expect run_command("", input: with_field(blouse, shoulder_field)) == CommandResult {
      stdout: fitted_blouse.replace(`"cap_height"`, line + "\n  \"cap_height\""),
    }
  })
}

test "a shoulder that isn't between the notches is refused" with scenarios {
  with_tool(() => {
    pattern = with_field(blouse, shoulder_field)
    expect run_command("", input: pattern.replace(`"front": 80`, `"front": 225`)) == refused(
      "the shoulder is 220.021 along the armhole from the front underarm, "
        + "which isn't between the notches at 225 and 347.667"
    )

    tight = pattern.replace(`"ease": 25`, `"ease": -10`).replace("0.4", "1")
    expect run_command("", input: tight.replace(`"front": 80`, `"front": 215`)) == refused(
      "the shoulder is 210.02 along the cap from the front underarm, "
        + "which isn't between the notches at 215 and 337.666"
    )
  })
}
