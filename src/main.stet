// fit-cap [--svg FILE] [--places N] [FILE]
//
// Reads a pattern from the named file, or from standard input if there's none, and writes the
// fitted sleeve cap to standard output. With --svg, it first saves a sheet to cut from.
import cli
import io
import system
import ./answer
import ./decimals { Places }
import ./pattern_file
import ./svg_file

// Reshapes a sleeve cap to measure its armhole plus ease, and prints it as JSON.
data Options {
  // JSON with armhole, cap, ease, tolerance, cap_height and notches (default: standard input)
  file: cli.FileOrDash?,
  // also draw the cap at true size, to cut from (the pattern needs a sheet field)
  svg: cli.File?,
  // round the result to N decimal places
  places: Places?,
}

Options is cli.Cli { file as "FILE", svg as "--svg FILE", places as "--places N" }

const exit_refused: u8 = 1
const exit_bad_input: u8 = 2
const exit_output_lost: u8 = 3

fn report_error(exit_code: u8, message: Str) -> u8 {
  io.report(exit_code, "fit-cap: {system.unquoted_line(message)}")
}

// A drawing's path that can't be looked up isn't the pattern's, which was just read.
fn would_overwrite_pattern(options: Options) -> Bool {
  (some(pattern), some(svg)) = (options.file?.path(), options.svg?.path()) else return false
  io.is_same_file(pattern, svg) catch _ { false }
}

// Only an ordinary file is read, since a pipe or a device may never end.
fn holds_pattern(path: Path) -> Bool {
  claim if succeeds and result {
    any io.read(opened, _) returned contents {
      opened == path and pattern_file.parse(contents) succeeds
    }
  }

  io.stat(path)?.kind == :file and pattern_file.is_valid(io.read(path))
}

fn spare_pattern(options: Options) -> u8 {
  report_error(
    exit_bad_input,
    if would_overwrite_pattern(options) {
      "--svg names the pattern's own file"
    } else {
      "--svg names a file that holds a pattern"
    },
  )
}

fn main() -> u8 {
  // The answer is worked out once, for the pattern that was read and the options that were given.
  claim before answer.work_out(request, places, asked) {
    any io.Reader.read_all(_, _) returned source {
      pattern_file.parse(source) returns parsed and identical(request, parsed)
    }
      and any cli.read<Options> returned given {
        places == given.places
          and if given.svg is none {
            asked is none
          } else {
            asked is not none and identical(asked, request.sheet)
          }
      }
  }

  claim answer.work_out.calls.size <= 1

  // Apart from --help, all that's printed is that answer, once. So a refusal comes with no curve.
  claim before io.write_stdout(output) {
    any answer.work_out(_, places, _) returned found {
      output == pattern_file.format(found.fit, places).bytes
    }
  }

  claim io.write_stdout.calls.size <= 1, io.Reader.read_all.calls.size <= 1
  claim never uses Stdout except [io.write_stdout, cli.read, cli.report]

  // All that's saved is that answer's drawing, once, and only if it was asked for. So a refusal or
  // bad input leaves every file alone.
  claim before io.save(_, saved, _) {
    any answer.work_out(_, _, asked) returned found {
      asked is not none and found.drawing is some(drawn) and saved == svg_file.format(drawn).bytes
    }
  }

  // The sheet never replaces a pattern: what's there isn't an ordinary file, or was read and isn't
  // one.
  claim before io.save(path, _, _) {
    last io.stat(looked_up) returned found
      and looked_up == path
      and (found?.kind != :file
        or (last io.read(opened, _) returned contents
          and opened == path
          and pattern_file.parse(contents) fails _))
  }

  claim io.save.calls.size <= 1
  claim never uses files except [files.read, io.save]
  claim if result == 1 or result == 2 { io.save never called }

  // If there's to be a drawing, nothing is printed until it's saved.
  claim before io.write_stdout(_) {
    io.save returned _ or any cli.read<Options> returned given { given.svg is none }
  }

  // An answer is never held back, and the exit code says what happened.
  claim result != 0 or io.write_stdout returned _ or cli.read failed _
  claim result != 1 or answer.work_out failed _ or cli.read failed _
  claim after pattern_file.parse(_) returned request {
    answer.work_out called
      or io.is_same_file returned true
      or (request.sheet is none and report_error(exit_code: 2) called)
  }

  claim after answer.work_out(_, _, _) returned _ {
    io.write_stdout called
      or io.save called
      or (result == 2 and holds_pattern returned true)
      or (result == 3 and holds_pattern failed _)
  }

  claim after io.save(_, _, _) returned _ { io.write_stdout called }
  claim if io.write_stdout called {
    result == if io.write_stdout returned _ { 0 } else { 3 }
  }

  claim if answer.work_out failed _ { result == 1 }
  claim if pattern_file.parse failed _ { result == 2 }
  claim if io.save failed _ { result == 3 }

  // It only stops before the fit if the arguments or the pattern can't be read, or don't suit each
  // other, or if the sheet's file holds a pattern.
  claim answer.work_out called
    or cli.read failed _
    or (result == 2 and holds_pattern returned true)
    or io.reader_or_stdin failed _
    or io.Reader.read_all failed _
    or pattern_file.parse failed _
    or (result == 2 and io.is_same_file returned true)
    or (result == 2
      and any cli.read<Options> returned given { given.svg is not none }
      and any pattern_file.parse returned request { request.sheet is none })

  options = cli.read<Options>("fit-cap") catch e { return cli.report(e) }

  // If the sheet's file can't be read, that's reported when it's time to save.
  if options.svg is some(file) and (holds_pattern(file.path()) catch _ { false }) {
    return spare_pattern(options)
  }

  request = pattern_file.parse(io.reader_or_stdin(options.file?.path()).read_all()) catch e {
    return report_error(exit_bad_input, "{e}")
  }

  if options.svg is not none and request.sheet is none {
    return report_error(exit_bad_input, `--svg needs a "sheet" field in the pattern`)
  }

  if would_overwrite_pattern(options) { return spare_pattern(options) }

  asked = if options.svg is none { none } else { request.sheet }
  found = answer.work_out(request, options.places, asked) catch refusal {
    return report_error(exit_refused, "refused: {refusal.message()}")
  }

  if options.svg is some(file) and found.drawing is some(drawn) {
    {
      // A pattern may have been put there while the input was read and fitted.
      if holds_pattern(file.path()) { return spare_pattern(options) }
      io.save(file.path(), svg_file.format(drawn))
    } catch e {
      return report_error(exit_output_lost, "the sheet wasn't saved: {e}")
    }
  }

  io.write_stdout(pattern_file.format(found.fit, options.places)) catch e {
    return report_error(exit_output_lost, "the output is incomplete: {e}")
  }

  0
}
