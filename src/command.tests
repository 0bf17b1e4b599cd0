// Runs the real main on a simulated machine, and spells out how a run should end.
import server/scenarios { CommandResult, read_file, run_command }
import ./main
import ./samples { Sample, blouse }

pub const fitted_blouse: Str = embed "../examples/blouse.fitted.json"

pub fn with_tool(scene: fn()) {
  scenarios.run(main.main, autostart: false, files: [("blouse.json", blouse.json)], scene)
}

// The pattern goes to standard input.
pub fn run(pattern: Sample, args: Str = "") -> CommandResult {
  run_command(args, input: pattern.json)
}

// Spells out a whole result, so that every byte of it is compared. A point is given as "x,y".
pub fn printed(
  cap: Str,
  front_notch: Str,
  back_notch: Str,
  shoulder_notch: Str? = none,
  cap_height: F64,
  armhole_length: F64,
  cap_length: F64,
  error: F64,
) -> CommandResult {
  var fields: List<Text> = [
    "\"cap\": [\n    {cap.words().map(point => pair(point)).join(",\n    ")}\n  ]",
    "\"front_notch\": {pair(front_notch)}",
    "\"back_notch\": {pair(back_notch)}",
  ]
  if shoulder_notch is some(notch) { fields.push("\"shoulder_notch\": {pair(notch)}") }
  fields += [
    "\"cap_height\": {cap_height}",
    "\"armhole_length\": {armhole_length}",
    "\"cap_length\": {cap_length}",
    "\"error\": {error}",
  ]

  CommandResult { stdout: "\{\n  {fields.join(",\n  ")}\n\}\n" }
}

fn pair(point: Str) -> Text { "[{point.replace(",", ", ")}]" }

pub fn refused(why: Str) -> CommandResult {
  CommandResult { exit_code: 1, stderr: "fit-cap: refused: {why}\n" }
}

pub fn bad_input(why: Str) -> CommandResult {
  CommandResult { exit_code: 2, stderr: "fit-cap: {why}\n" }
}

pub fn saved_sheet() -> Text { read_file("cap.svg") else panic("cap.svg wasn't saved") }
