// Printing at once, and what every command does if its answer can't be printed.
must only panic explicitly

import io

pub data Lost {}

// Unlike Console.print, this writes at once, and fails if the reader has closed the pipe.
pub fn print_now(line: Str) {
  io.write_stdout("{line}\n") catch _ { fail Lost {} }
}

// Says that the answer was lost, and returns an exit code that can't be taken for one.
pub fn report_loss() -> u8 { io.report(101, "untangle: couldn't print the answer") }
