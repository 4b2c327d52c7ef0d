// What a line of a live session can ask for.
must only panic explicitly

import unicode
import ./moves { Run }
import ./notation { Mistake }

// A goal is given by the moves that would tie it.
pub type Request = nothing | moves(List<Run>) | back | goal(List<Run>) | hint | plan | show | quit

pub type Refusal = mistyped(Mistake) | bare_fraction | no_goal | nothing_to_forget | too_long

Refusal is Shown {
  fn text(self) -> Text {
    match self {
      :mistyped(mistake) => "{mistake}"
      :bare_fraction => "ropes can't jump to a fraction. To aim for one, type goal before it"
      :no_goal => "goal needs a tangle, as in goal 3/5 or goal TTRT"
      :nothing_to_forget => "there are no moves to take back"
      :too_long =>
        "too long for a terminal, which may have cut it short. Please split the line or use a pipe"
    }
  }
}

pub fn parse(line: Str) -> Request {
  text = unicode.trim(line)
  word = unicode.words(text).first() else return :nothing
  if word.lower_ascii() == "goal" { return :goal(parse_goal(text.trim_prefix(word))) }
  match text.lower_ascii() {
    "back" => :back
    "hint" => :hint
    "plan" => :plan
    "show" => :show
    "quit" => :quit
    else => :moves(parse_moves(text))
  }
}

fn parse_goal(text: Str) -> List<Run> {
  if text.is_empty() { fail Refusal.no_goal }
  notation.parse(unicode.trim(text)).tying_moves() catch mistake { fail Refusal.mistyped(mistake) }
}

fn parse_moves(text: Str) -> List<Run> {
  entry = notation.parse(text) catch mistake {
    fail match mistake {
      :zero_over_zero => Refusal.bare_fraction
      :not_a_move(_) => Refusal.mistyped(mistake)

      // A fraction wouldn't do either, so don't ask for one.
      :not_a_fraction => Refusal.mistyped(:not_a_move(text))
    }
  }

  :moves(runs) = entry else fail Refusal.bare_fraction
  runs
}
