// A live session, which answers each line of standard input as it arrives.
must only panic explicitly

import io
import system
import ./input { Input }
import ./model { alike, played }
import ./moves { Run, spelled }
import ./names { Names }
import ./options { Options }
import ./output { print_now }
import ./replies
import ./request { Refusal, Request }
import ./session { Session }
import ./show

// Leads a session from the tangle that `tying` makes, and returns the exit code.
pub fn run(tying: [Run], options: Options) -> u8 {
  // There's one session, and only a line that has been read in full can change it.
  claim Session.new.calls.size == 1
  claim before Session.new(start) { start == tying }
  claim never uses Session.make except [answer]
  claim never uses Session.back except [answer]
  claim never uses Session.aim_at except [answer]

  // Each line is answered with the options that were given.
  claim before answer(_, _, given, names) { given == options and names == Names(options.names) }

  var session = Session(tying)
  answer_lines(edit session, options) catch e {
    match e {
      output.Lost(_) => output.report_loss()
      io.Error(unreadable) => io.report(2, "untangle: {unreadable}")
    }
  }
}

// Goes on until `quit` or the end of the input. Returns 2 if any line was refused, and otherwise 0.
fn answer_lines(edit session: Session, options: Options) -> u8 {
  names = Names(options.names)  // They're cleaned once here, and not for each answer.
  var lines = Input(), code: u8 = 0
  print_status(session, names)
  while lines.advance() {
    {
      asked = request.parse(lines.line())
      if asked is :quit { break }
      answer(edit session, asked, options, names)
    } catch Refusal(refusal) {
      message = "line {lines.line_number()}: {refusal}"
      code = io.report(2, "untangle: {system.unquoted_line(message)}")
    }
  }

  code
}

fn answer(edit session: Session, asked: Request, options: Options, names: Names) {
  // Only moves and `back` change what stands, and a `back` that's refused doesn't.
  spec lines = (old session).lines()
  claim session.lines() == match asked {
    :moves(runs) => lines + [runs]
    :back => lines[..max(lines.size - 1, 1)]
    else => lines
  }

  claim if asked is :goal(tying) {
    alike(session.goal.ratio(), played(model.untangled(), spelled(tying)))
  } else {
    session.goal == (old session).goal
  }

  claim before show.report(tying, given, named, _) {
    spelled(tying) == (old session).made() and given == options and named == names
  }

  match asked {
    :nothing | :quit => {}
    :moves(runs) => {
      session.make(runs)
      print_status(session, names)
    }
    :back => {
      if not session.back() { fail Refusal.nothing_to_forget }
      print_status(session, names)
    }
    :goal(tying) => {
      session.aim_at(tying)
      print_status(session, names)
    }
    :hint => print_now(replies.hint(session))
    :plan => replies.plan(session, options, names, line => print_now(line))
    :show => show.report(session.tying(), options, names, line => print_now(line))
  }
}

fn print_status(session: Session, names: Names) { print_now(replies.status(session, names)) }
