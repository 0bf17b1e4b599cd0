// fit-cap [--svg FILE] [--places N] [FILE]
//
// Reads a pattern from the named file, or from standard input if there's none, and writes the
// fitted sleeve cap to standard output. With --svg, it first saves a sheet to cut from.
import cli
import io
import system
import ./decimals { Places }
import ./fitting
import ./pattern_file
import ./refusal { Refusal }
import ./rounding { Marked }
import ./sheet { Drawing }
import ./shoulder
import ./svg_file

// Reshapes a sleeve cap to measure its armhole plus ease, and prints it as JSON.
data Options {
  // JSON with armhole, cap, ease, tolerance, cap_height and notches (default: standard input)
  file: cli.FileOrDash?,
  // also draw the cap at true size, to cut from (the pattern needs a sheet field)
  svg: cli.File?,
  // round the result to N decimal places
  places: Places?,
}

Options is cli.Cli { file as "FILE", svg as "--svg FILE", places as "--places N" }

const exit_refused: u8 = 1
const exit_bad_input: u8 = 2
const exit_output_lost: u8 = 3

fn report_error(exit_code: u8, message: Str) -> u8 {
  io.report(exit_code, "fit-cap: {system.unquoted_line(message)}")
}

fn refuse(refusal: Refusal) -> u8 { report_error(exit_refused, "refused: {refusal.message()}") }

// A drawing's path that can't be looked up isn't the pattern's, which was just read.
fn would_overwrite_pattern(options: Options) -> Bool {
  (some(pattern), some(svg)) = (options.file?.path(), options.svg?.path()) else return false
  io.is_same_file(pattern, svg) catch _ { false }
}

// Only an ordinary file is read, since a pipe or a device may never end.
fn holds_pattern(path: Path) -> Bool {
  claim if succeeds and result {
    any io.read(opened, _) returned contents {
      opened == path and pattern_file.parse(contents) succeeds
    }
  }

  io.stat(path)?.kind == :file and pattern_file.is_valid(io.read(path))
}

fn spare_pattern(options: Options) -> u8 {
  report_error(
    exit_bad_input,
    if would_overwrite_pattern(options) {
      "--svg names the pattern's own file"
    } else {
      "--svg names a file that holds a pattern"
    },
  )
}

fn main() -> u8 {
  // Apart from --help, all that's printed is the fit of the pattern that was read, once. So a
  // refusal comes with no curve. It's rounded just when that was asked for.
  claim before io.write_stdout(output) {
    any io.Reader.read_all(_, _) returned source {
      pattern_file.parse(source) returns request
        and fitting.fit(request) returns fitted
        and shoulder.notch(request, fitted) returns notch
        and any cli.read<Options> returned given {
          if given.places is some(places) {
            rounding.round(request, fitted, places) returns shown
              and output == pattern_file.format(shown.fit, shown.shoulder_notch, places).bytes
          } else {
            output == pattern_file.format(fitted, notch).bytes
          }
        }
    }
  }

  claim io.write_stdout.calls.size <= 1, io.Reader.read_all.calls.size <= 1
  claim never uses Stdout except [io.write_stdout, cli.read, cli.report]

  // All that's saved is the drawing of that same fit, once, and only if it was asked for. So a
  // refusal or bad input leaves every file alone.
  claim before io.save(_, saved, _) {
    any io.Reader.read_all(_, _) returned source {
      pattern_file.parse(source) returns request
        and request.sheet is some(asked)
        and fitting.fit(request) returns fitted
        and shoulder.notch(request, fitted) returns notch
        and any cli.read<Options> returned given {
          if given.places is some(places) {
            rounding.round(request, fitted, places) returns shown
              and sheet.draw(asked, shown.fit, shown.shoulder_notch) returns drawn
              and saved == svg_file.format(drawn).bytes
          } else {
            sheet.draw(asked, fitted, notch) returns drawn and saved == svg_file.format(drawn).bytes
          }
        }
    }
  }

  // The sheet never replaces a pattern: what's there isn't an ordinary file, or was read and isn't
  // one.
  claim before io.save(path, _, _) {
    last io.stat(looked_up) returned found
      and looked_up == path
      and (found?.kind != :file
        or (last io.read(opened, _) returned contents
          and opened == path
          and pattern_file.parse(contents) fails _))
  }

  claim io.save.calls.size <= 1
  claim never uses files except [files.read, io.save]
  claim if result == 1 or result == 2 { io.save never called }
  claim before sheet.draw(_, _, _) {
    any cli.read<Options> returned given { given.svg is not none }
  }

  // Nothing is refused for its rounding without --places, or ahead of any other refusal.
  claim before rounding.round(pattern, _, _) {
    fitting.fit(pattern) returns fitted
      and shoulder.notch(pattern, fitted) returns _
      and any cli.read<Options> returned given { given.places is not none }
      and (sheet.draw returned _ or any cli.read<Options> returned given { given.svg is none })
  }

  // If there's to be a drawing, nothing is printed until it's saved.
  claim before io.write_stdout(_) {
    io.save returned _ or any cli.read<Options> returned given { given.svg is none }
  }

  // A fit is never held back, and the exit code says what happened.
  claim result != 0 or io.write_stdout returned _ or cli.read failed _
  claim result != 1
    or fitting.fit failed _
    or shoulder.notch failed _
    or sheet.draw failed _
    or rounding.round failed _
    or cli.read failed _
  claim after pattern_file.parse(_) returned request {
    fitting.fit called
      or io.is_same_file returned true
      or (request.sheet is none and report_error(exit_code: 2) called)
  }

  claim after fitting.fit(_) returned _ { shoulder.notch called }
  claim not (shoulder.notch returned _)
    or io.write_stdout called
    or sheet.draw called
    or rounding.round failed _

  claim after sheet.draw(_, _, _) returned _ {
    io.save called
      or rounding.round failed _
      or sheet.draw failed _
      or (result == 2 and holds_pattern returned true)
      or (result == 3 and holds_pattern failed _)
  }

  claim after io.save(_, _, _) returned _ { io.write_stdout called }
  claim if io.write_stdout called {
    result == if io.write_stdout returned _ { 0 } else { 3 }
  }

  // Rounding may try a cap whose shoulder is refused, and then go on to another.
  claim not (shoulder.notch failed _) or result == 1 or rounding.round returned _
  claim if fitting.fit failed _ or sheet.draw failed _ or rounding.round failed _ { result == 1 }
  claim if pattern_file.parse failed _ { result == 2 }
  claim if io.save failed _ { result == 3 }

  // It only stops before the fit if the arguments or the pattern can't be read, or don't suit each
  // other, or if the sheet's file holds a pattern.
  claim fitting.fit called
    or cli.read failed _
    or (result == 2 and holds_pattern returned true)
    or io.reader_or_stdin failed _
    or io.Reader.read_all failed _
    or pattern_file.parse failed _
    or (result == 2 and io.is_same_file returned true)
    or (result == 2
      and any cli.read<Options> returned given { given.svg is not none }
      and any pattern_file.parse returned request { request.sheet is none })

  options = cli.read<Options>("fit-cap") catch e { return cli.report(e) }

  // If the sheet's file can't be read, that's reported when it's time to save.
  if options.svg is some(file) and (holds_pattern(file.path()) catch _ { false }) {
    return spare_pattern(options)
  }

  request = pattern_file.parse(io.reader_or_stdin(options.file?.path()).read_all()) catch e {
    return report_error(exit_bad_input, "{e}")
  }

  if options.svg is not none and request.sheet is none {
    return report_error(exit_bad_input, `--svg needs a "sheet" field in the pattern`)
  }

  if would_overwrite_pattern(options) { return spare_pattern(options) }

  fit = fitting.fit(request) catch refusal { return refuse(refusal) }
  shoulder_notch = shoulder.notch(request, fit) catch refusal { return refuse(refusal) }

  // The sheet is first drawn before any rounding, so that its refusals don't change with --places.
  var marked = Marked { fit, shoulder_notch }, drawing: Drawing? = none
  if options.svg is not none and request.sheet is some(asked) {
    drawing = sheet.draw(asked, fit, shoulder_notch) catch refusal { return refuse(refusal) }
  }

  if options.places is some(places) {
    marked = rounding.round(request, fit, places) catch refusal { return refuse(refusal) }
    if options.svg is not none and request.sheet is some(asked) {
      drawing = sheet.draw(asked, marked.fit, marked.shoulder_notch) catch refusal {
        return report_error(exit_refused, "refused: with --places {places}, {refusal.message()}")
      }
    }
  }

  if options.svg is some(file) and drawing is some(drawn) {
    {
      // A pattern may have been put there while the input was read and fitted.
      if holds_pattern(file.path()) { return spare_pattern(options) }
      io.save(file.path(), svg_file.format(drawn))
    } catch e {
      return report_error(exit_output_lost, "the sheet wasn't saved: {e}")
    }
  }

  io.write_stdout(pattern_file.format(marked.fit, marked.shoulder_notch, options.places)) catch e {
    return report_error(exit_output_lost, "the output is incomplete: {e}")
  }

  0
}
