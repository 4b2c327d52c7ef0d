// A live session, which answers each line of standard input as it arrives.
must only panic explicitly

import io
import streams { LineReader }
import system
import ./model { alike, played }
import ./moves { Run, spelled }
import ./names { Names }
import ./options { Options }
import ./replies
import ./request { Refusal, Request }
import ./session { Session }
import ./show

type Ending = quit | lost_output

// Leads a session from the tangle that `tying` makes, and returns the exit code.
pub fn run(tying: [Run], options: Options) -> u8 {
  // There's one session, and only a line that has been read in full can change it.
  claim Session.new.calls.size == 1
  claim before Session.new(start) { start == tying }
  claim never uses Session.make except [answer]
  claim never uses Session.back except [answer]
  claim never uses Session.aim_at except [answer]

  names = Names(options.names)  // Every status needs them, so they're only worked out once.
  is_from_terminal = Terminal.is_terminal(:input)
  var session = Session(tying), lines = LineReader(system.no_limit), code: u8 = 0
  {
    print_status(session, names)
    while lines.next(() => io.read_stdin_chunk()) {
      answer(
        edit session,
        read_request(lines, is_from_terminal),
        options,
        names,
      ) catch Refusal(refusal) {
        code = io.report(2, "untangle: {system.unquoted_line("line {lines.number}: {refusal}")}")
      }
    }
  } catch e {
    match e {
      Ending(:quit) => {}
      Ending(:lost_output) => return io.report(101, "untangle: couldn't print the answer")
      io.Error(_) | streams.LineTooLong(_) => return io.report(2, "untangle: {e}")
    }
  }

  code
}

// Linux's terminal keeps this many bytes of a line, and silently drops the rest up to its LF.
const terminal_line_bytes = 4095

fn read_request(lines: LineReader, is_from_terminal: Bool) -> Request {
  // A byte order mark or a CR takes up room there too, so this counts them.
  (arrived, _) = lines.line_with_ending().cut('\n')
  if is_from_terminal and arrived.size >= terminal_line_bytes { fail Refusal.too_long }

  text = lines.line().utf8_lossy()
  request.parse(if lines.number == 1 { text.trim_prefix("\u{feff}") } else { text })
}

fn answer(edit session: Session, asked: Request, options: Options, names: Names) {
  // Only moves and `back` change what stands, and a `back` that's refused doesn't.
  spec lines = (old session).lines()
  claim session.lines() == match asked {
    :moves(runs) => lines + [runs]
    :back => lines[..max(lines.size - 1, 1)]
    else => lines
  }

  claim if asked is :goal(tying) {
    alike(session.goal.ratio(), played(model.untangled(), spelled(tying)))
  } else {
    session.goal == (old session).goal
  }

  claim before show.report(tying, given, _) {
    spelled(tying) == (old session).made() and given == options
  }

  match asked {
    :nothing => {}
    :moves(runs) => {
      session.make(runs)
      print_status(session, names)
    }
    :back => {
      if not session.back() { fail Refusal.nothing_to_forget }
      print_status(session, names)
    }
    :goal(tying) => {
      session.aim_at(tying)
      print_status(session, names)
    }
    :hint => print(replies.hint(session))
    :plan => replies.plan(session, options, line => print(line))
    :show => show.report(session.tying(), options, line => print(line))
    :quit => fail Ending.quit
  }
}

fn print_status(session: Session, names: Names) { print(replies.status(session, names)) }

// Unlike Console.print, this writes at once, and fails if the reader has closed the pipe.
fn print(line: Str) {
  io.write_stdout("{line}\n") catch _ { fail Ending.lost_output }
}
