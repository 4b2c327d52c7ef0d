// How moves and fractions are typed and printed. Whatever is printed can be typed back in.
must only panic explicitly

import big { Integer, Nat }
import printf
import scan
import system
import ./euclid { Target }
import ./model { played }
import ./moves { Figure, Run, spelled }

pub type Entry = moves(List<Run>) | target(Target)

pub type Mistake =
  | not_a_move(Text)  // This holds the rest of the entry, from where it went wrong.
  | not_a_fraction
  | zero_over_zero

Mistake is Shown {
  fn text(self) -> Text {
    match self {
      :not_a_move(rest) => "expected a move such as T, R, T5 or (TRT)5 at \"{excerpt(rest)}\""
      :not_a_fraction => "expected a fraction such as 3/5, -2 or infinity"
      :zero_over_zero => "no tangle has the fraction 0/0"
    }
  }
}

fn excerpt(text: Str) -> Text {
  start = text.first_bytes(20)
  printf.replace_control_chars(start) + if start.size < text.size { "..." } else { "" }
}

const digits = ascii_set("0123456789")
const separators = ascii_set(" \t\r\n,")

// A word comes before its first letter, so that it's tried first.
const spellings: List<(Text, Figure)> = [
  ("twist", :twist),
  ("t", :twist),
  ("rotate", :rotate),
  ("r", :rotate),
  ("(trt)", :bottom_twist),
]

// Returns the entry's own moves, or those that tie its target.
pub fn Entry.tying_moves(take self) -> List<Run> {
  claim if old self is :moves(runs) { result == runs }
  claim if old self is :target(target) {
    model.is_equal(played(model.untangled(), spelled(result)), target.ratio())
      and spelled(result).size == spelled(euclid.tying_moves(target)).size
  }

  match take self {
    :moves(runs) => runs
    :target(target) => euclid.tying_moves(target)
  }
}

pub fn parse(typed: Str) -> Entry {
  claim terminates

  text = typed.trim()
  if is_infinity(text) { return :target(parse_target("1/0")) }
  if text.get(0) is some('0'..='9' | '-' | '+') { return :target(parse_target(text)) }
  :moves(parse_moves(text))
}

// There's one infinity, so a sign makes no difference to it.
pub fn is_infinity(text: Str) -> Bool {
  unsigned = text.strip_prefix("-") else text.trim_prefix("+")
  unsigned.lower_ascii() is "infinity" | "inf" | "∞"
}

fn parse_target(text: Str) -> Target {
  (above, below) = text.cut('/')
  top = parse_integer(above)
  bottom = parse_integer(below else "1")
  if top.is_zero() and bottom.is_zero() { fail Mistake.zero_over_zero }
  Target { top, bottom }
}

fn parse_integer(text: Str) -> Integer {
  Integer.parse_decimal(text.trim(), system.no_limit) else fail Mistake.not_a_fraction
}

fn parse_moves(text: Str) -> List<Run> {
  lowered = text.lower_ascii()
  var scanner = scan.new(lowered), runs = List<Run>()
  loop {
    scanner.skip_while(separators)
    if scanner.is_at_end() { return runs }

    figure =
      eat_figure(edit scanner) else fail Mistake.not_a_move(text.last_bytes(scanner.remaining()))

    runs.push(Run { figure, count: parse_count(scanner.eat_while(digits)) })
  }
}

fn parse_count(text: Str) -> Nat {
  if text.is_empty() { return Nat.from_u64(1) }
  Nat.parse_decimal(text, system.no_limit) else panic("it's all digits")
}

fn eat_figure(edit scanner: scan.Scanner) -> Figure? {
  for (spelling, figure) in spellings {
    if scanner.eat(spelling) { return figure }
  }

  none
}

// Short runs are written out, as in "TTT", and long ones are counted, as in "T12".
pub fn format_moves(runs: [Run]) -> Text { runs.filter_map(format_run).join(" ") }

fn format_run(run: Run) -> Text? {
  match (run.figure, run.count.to_u64()) {
    (_, some(0)) => none
    (:twist, some(count)) if count <= 4 => "T".repeat(Int(count))
    (:twist, _) => "T{run.count}"
    (:rotate, some(1)) => "R"
    (:rotate, _) => "R{run.count}"
    (:bottom_twist, some(1)) => "TRT"
    (:bottom_twist, some(2)) => "TRT TRT"
    (:bottom_twist, _) => "(TRT){run.count}"
  }
}

// Writes the moves with their count, as in "R TT  (3 moves)".
pub fn describe_moves(runs: [Run]) -> Text {
  count = moves.count_moves(runs)
  match count.to_u64() {
    some(0) => "no moves"
    some(1) => "{format_moves(runs)}  (1 move)"
    else => "{format_moves(runs)}  ({count} moves)"
  }
}
