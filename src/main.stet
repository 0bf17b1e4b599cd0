// fit-cap [--svg FILE] [--places N] [FILE]
//
// Reads a pattern from the named file, or from standard input if there's none, and writes the
// fitted sleeve cap to standard output. With --svg, it first saves a sheet to cut from.
import cli
import io
import system
import ./answer { SheetOrder }
import ./decimals { Places }
import ./pattern_file
import ./request { Request }
import ./sheet_file { Spared }
import ./svg_file

// Reshapes a sleeve cap to measure its armhole plus ease, and prints it as JSON.
data Options {
  // JSON with armhole, cap, ease, tolerance, cap_height and notches (default: standard input)
  file: cli.FileOrDash?,
  // also draw the cap at true size, to cut from (the pattern needs a sheet field)
  svg: cli.File?,
  // round the result to N decimal places
  places: Places?,
}

Options is cli.Cli { file as "FILE", svg as "--svg FILE", places as "--places N" }

const exit_refused: u8 = 1
const exit_bad_input: u8 = 2
const exit_output_lost: u8 = 3

fn report_error(exit_code: u8, message: Str) -> u8 {
  io.report(exit_code, "fit-cap: {system.unquoted_line(message)}")
}

fn read_pattern(input: Path?) -> Request {
  pattern_file.parse(io.reader_or_stdin(input).read_all())
}

type NoSheetField {}

NoSheetField is Shown {
  fn text(self) -> LogLine { `--svg needs a "sheet" field in the pattern` }
}

// Reads the pattern, and settles whether a sheet is wanted. All that it fails with is bad input.
fn read_job(input: Path?, svg: Path?) -> (Request, SheetOrder?) {
  path = svg else return (read_pattern(input), none)

  // If the sheet's file can't be read, that's reported when it's time to save.
  sheet_file.check_holds_no_pattern(path, input) catch io.Error(_) {}

  request = read_pattern(input)
  sheet = request.sheet else fail NoSheetField {}
  sheet_file.check_is_not_input(path, input)
  (request, SheetOrder { sheet, path })
}

fn main() -> u8 {
  // The answer is worked out once, for the pattern that was read and the options that were given.
  claim before answer.work_out(request, places, order) {
    any io.Reader.read_all(_, _) returned source {
      pattern_file.parse(source) returns parsed and identical(request, parsed)
    }
      and any cli.read<Options> returned given {
        places == given.places
          and if given.svg is none {
            order is none
          } else {
            order is some(asked) and identical(some(asked.sheet), request.sheet)
          }
      }
  }

  claim answer.work_out.calls.size <= 1

  // Apart from --help, all that's printed is that answer, once. So a refusal comes with no curve.
  claim before io.write_stdout(output) {
    any answer.work_out(_, places, _) returned found {
      output == pattern_file.format(found.fit, places).bytes
    }
  }

  claim io.write_stdout.calls.size <= 1, io.Reader.read_all.calls.size <= 1
  claim never uses Stdout except [io.write_stdout, cli.read, cli.report]

  // All that's saved is that answer's drawing, once, and only if it was asked for. So a refusal or
  // bad input leaves every file alone.
  claim before io.save(_, saved, _) {
    any answer.work_out(_, _, order) returned found {
      order is not none
        and found.sheet is some(drawn)
        and saved == svg_file.format(drawn.drawing).bytes
    }
  }

  // The sheet never replaces a pattern: what's there isn't an ordinary file, or was read and isn't
  // one.
  claim before io.save(path, _, _) {
    last io.stat(looked_up) returned found
      and looked_up == path
      and (found?.kind != :file
        or (last io.read(opened, _) returned contents
          and opened == path
          and pattern_file.parse(contents) fails _))
  }

  claim io.save.calls.size <= 1
  claim never uses files except [files.read, io.save]
  claim if result == 1 or result == 2 { io.save never called }

  // If there's to be a drawing, nothing is printed until it's saved.
  claim before io.write_stdout(_) {
    io.save returned _ or any cli.read<Options> returned given { given.svg is none }
  }

  // An answer is never held back, and the exit code says what happened.
  claim result != 0 or io.write_stdout returned _ or cli.read failed _
  claim result != 1 or answer.work_out failed _ or cli.read failed _
  claim after pattern_file.parse(_) returned request {
    answer.work_out called
      or io.is_same_file returned true
      or (request.sheet is none and report_error(exit_code: 2) called)
  }

  claim after answer.work_out(_, _, _) returned _ {
    io.write_stdout called
      or io.save called
      or (result == 2 and sheet_file.holds_pattern returned true)
      or (result == 3 and sheet_file.holds_pattern failed _)
  }

  claim after io.save(_, _, _) returned _ { io.write_stdout called }
  claim if io.write_stdout called {
    result == if io.write_stdout returned _ { 0 } else { 3 }
  }

  claim if answer.work_out failed _ { result == 1 }
  claim if pattern_file.parse failed _ { result == 2 }
  claim if io.save failed _ { result == 3 }

  // It only stops before the fit if the arguments or the pattern can't be read, or don't suit each
  // other, or if the sheet's file holds a pattern.
  claim answer.work_out called
    or cli.read failed _
    or (result == 2 and sheet_file.holds_pattern returned true)
    or io.reader_or_stdin failed _
    or io.Reader.read_all failed _
    or pattern_file.parse failed _
    or (result == 2 and io.is_same_file returned true)
    or (result == 2
      and any cli.read<Options> returned given { given.svg is not none }
      and any pattern_file.parse returned request { request.sheet is none })

  options = cli.read<Options>("fit-cap") catch e { return cli.report(e) }
  input = options.file?.path()
  (request, order) = read_job(input, options.svg?.path()) catch e {
    return report_error(exit_bad_input, "{e}")
  }

  found = answer.work_out(request, options.places, order) catch refusal {
    return report_error(exit_refused, "refused: {refusal.message()}")
  }

  if found.sheet is some(drawn) {
    sheet_file.save(drawn.drawing, drawn.path, input) catch e {
      return match e {
        Spared(why) => report_error(exit_bad_input, "{why}")
        io.Error(why) => report_error(exit_output_lost, "the sheet wasn't saved: {why}")
      }
    }
  }

  io.write_stdout(pattern_file.format(found.fit, options.places)) catch e {
    return report_error(exit_output_lost, "the output is incomplete: {e}")
  }

  0
}
