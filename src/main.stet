// fit-cap [FILE]
//
// Reads a pattern from the named file, or from standard input if there's none, and writes the
// fitted sleeve cap to standard output.
import cli
import io
import system
import ./fitting
import ./pattern_file
import ./refusal { Refusal }
import ./shoulder

// Reshapes a sleeve cap to measure its armhole plus ease, and prints it as JSON.
data Options {
  // JSON with armhole, cap, ease, tolerance, cap_height and notches (default: standard input)
  file: cli.FileOrDash?,
}

Options is cli.Cli { file as "FILE" }

const exit_refused: u8 = 1
const exit_bad_input: u8 = 2
const exit_output_lost: u8 = 3

fn report_error(exit_code: u8, message: Str) -> u8 {
  io.report(exit_code, "fit-cap: {system.unquoted_line(message)}")
}

fn refuse(refusal: Refusal) -> u8 { report_error(exit_refused, "refused: {refusal.message()}") }

fn main() -> u8 {
  // Apart from --help, all that's written is the fit of the pattern that was read, once. So a
  // refusal comes with no curve.
  claim before io.write_stdout(output) {
    any io.Reader.read_all(_, _) returned source {
      pattern_file.parse(source) returns request
        and fitting.fit(request) returns fitted
        and shoulder.notch(request, fitted) returns notch
        and output == pattern_file.format(fitted, notch).bytes
    }
  }

  claim io.write_stdout.calls.size <= 1, io.Reader.read_all.calls.size <= 1
  claim never uses Stdout except [io.write_stdout, cli.read, cli.report]

  // A fit is never held back, and the exit code says what happened.
  claim result != 0 or io.write_stdout returned _ or cli.read failed _
  claim result != 1 or fitting.fit failed _ or shoulder.notch failed _ or cli.read failed _
  claim after pattern_file.parse(_) returned _ { fitting.fit called }
  claim after fitting.fit(_) returned _ { shoulder.notch called }
  claim after shoulder.notch(_, _) returned _ { io.write_stdout called }
  claim if io.write_stdout called {
    result == if io.write_stdout returned _ { 0 } else { 3 }
  }

  claim if fitting.fit failed _ or shoulder.notch failed _ { result == 1 }
  claim if pattern_file.parse failed _ { result == 2 }

  // It only stops before the fit if the arguments or the pattern can't be read.
  claim fitting.fit called
    or cli.read failed _
    or io.reader_or_stdin failed _
    or io.Reader.read_all failed _
    or pattern_file.parse failed _

  options = cli.read<Options>("fit-cap") catch e { return cli.report(e) }
  request = pattern_file.parse(io.reader_or_stdin(options.file?.path()).read_all()) catch e {
    return report_error(exit_bad_input, "{e}")
  }

  fit = fitting.fit(request) catch refusal { return refuse(refusal) }
  shoulder_notch = shoulder.notch(request, fit) catch refusal { return refuse(refusal) }

  io.write_stdout(pattern_file.format(fit, shoulder_notch)) catch e {
    return report_error(exit_output_lost, "the output is incomplete: {e}")
  }

  0
}
