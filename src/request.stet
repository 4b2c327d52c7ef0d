// What a line of a live session can ask for.
must only panic explicitly

import unicode
import ./moves { Run }
import ./notation { Mistake }

pub type Request = nothing | moves(List<Run>) | quit

pub type Refusal = mistyped(Mistake) | bare_fraction

Refusal is Shown {
  fn text(self) -> Text {
    match self {
      :mistyped(mistake) => "{mistake}"
      :bare_fraction => "ropes can't jump to a fraction. To aim for one, type goal before it"
    }
  }
}

pub fn parse(line: Str) -> Request {
  text = unicode.trim(line)
  match text.lower_ascii() {
    "" => :nothing
    "quit" => :quit
    else => :moves(parse_moves(text))
  }
}

fn parse_moves(text: Str) -> List<Run> {
  entry = notation.parse(text) catch mistake {
    fail match mistake {
      :zero_over_zero => Refusal.bare_fraction
      :not_a_move(_) => Refusal.mistyped(mistake)

      // A fraction wouldn't do either, so don't ask for one.
      :not_a_fraction => Refusal.mistyped(:not_a_move(text))
    }
  }

  :moves(runs) = entry else fail Refusal.bare_fraction
  runs
}
