// The lines of a session, as they arrive on standard input.
must only panic explicitly

import io
import streams { LineReader }
import system
import ./request { Refusal }

// Linux's terminal keeps this many bytes of a line, and silently drops the rest up to its LF.
const terminal_line_bytes = 4095

// A terminal's line has to be measured as it arrived. io.each_stdin_line would first drop a byte
// order mark and a CR, which could let a cut line through, and a LineReader keeps them.
pub type Input { lines: LineReader, is_terminal: Bool }

pub fn Input.new() -> Input {
  Input { lines: LineReader(system.no_limit), is_terminal: Terminal.is_terminal(:input) }
}

// Waits for the next line, or returns false at the end of the input. It fails with an io.Error if
// the input can't be read.
pub fn Input.advance(edit self) -> Bool {
  // The reader has no limit, so only a line larger than any memory could be too long for it. That
  // has nothing to do with the terminal's limit.
  @lines.next(() => io.read_stdin_chunk()) catch streams.LineTooLong(_) {
    fail io.Error { path: "standard input", reason: :too_large }
  }
}

pub fn Input.line_number(self) -> Size { @lines.number }

// Returns the line without its ending, or refuses it if the terminal may have cut it short.
pub fn Input.line(self) -> Text {
  (arrived, _) = @lines.line_with_ending().cut('\n')
  if @is_terminal and arrived.size >= terminal_line_bytes { fail Refusal.too_long }

  // Some editors begin a file with a byte order mark, which is no part of what was typed.
  text = @lines.line().utf8_lossy()
  if @lines.number == 1 { text.trim_prefix("\u{feff}") } else { text }
}
