// Saves the sheet, and keeps it from replacing a pattern. That takes two guards, since one goes by
// what the sheet's file holds and the other by which file it is.
//
// Throughout, `input` is the file that the pattern is read from, or none for standard input.
import io
import ./pattern_file
import ./sheet { Drawing }
import ./svg_file

// Why the sheet's file was left alone.
pub table Spared | message: LogLine {
  own_file       | "--svg names the pattern's own file"
  other_pattern  | "--svg names a file that holds a pattern"
}

pub Spared is Shown {
  fn text(self) -> LogLine { @message }
}

// Fails if the file holds a pattern, and says whose it is.
pub fn check_holds_no_pattern(path: Path, input: Path?) {
  if holds_pattern(path) {
    fail if is_input(path, input) { Spared.own_file } else { Spared.other_pattern }
  }
}

// This catches a pipe that's named as both files, which the guard above doesn't look into.
pub fn check_is_not_input(path: Path, input: Path?) {
  if is_input(path, input) { fail Spared.own_file }
}

pub fn save(drawing: Drawing, path: Path, input: Path?) {
  // A pattern may have been put there while the input was read and fitted.
  check_holds_no_pattern(path, input)
  io.save(path, svg_file.format(drawing))
}

// Only an ordinary file is read, since a pipe or a device may never end.
fn holds_pattern(path: Path) -> Bool {
  claim if succeeds and result {
    any io.read(opened, _) returned contents {
      opened == path and pattern_file.parse(contents) succeeds
    }
  }

  io.stat(path)?.kind == :file and pattern_file.is_valid(io.read(path))
}

// If either file can't be looked up, they aren't one file that was read.
fn is_input(path: Path, input: Path?) -> Bool {
  pattern = input else return false
  io.is_same_file(pattern, path) catch _ { false }
}
