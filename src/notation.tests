import ./fraction { Fraction }
import ./helpers { SmallCount, runs_of, single_moves, tangle, tying_of }

fn value_of(typed: Str) -> Text { "{tangle(typed)}" }

test "moves can be letters, words or counted runs" {
  typed = each("TTRT", "t t r t", "T2 R T", " Twist, twist, ROTATE, twist\n", "T(TRT)", "T2R5T0T1")
  expect value_of(typed) == "1/2"
}

expect value_of("") == "0"
expect value_of("T (TRT)99999999999999999999") == "1/100000000000000000000"

expect value_of("T\tT\r\nR,,T") == "1/2"

// big reads 5,000 digits unless it's told otherwise.
test "counts and targets have no limit on their digits" {
  number = "1234567890".repeat(501)
  expect value_of(each("T{number}", number)) == number
  expect value_of("1/{number}") == "1/{number}"
}

test "a target is a fraction or a whole number" {
  expect value_of(each("-3/5", "3/-5", " -6 / +10 ")) == "-3/5"
  expect value_of(each("7", "+7", "007", "14/2")) == "7"
  expect value_of(each("infinity", "INF", "∞", "-inf", "+∞", "1/0", "-4/0")) == "infinity"
}

test "mistakes are refused" {
  expect parse(each("0/0", "-0/00")) fails :zero_over_zero
  expect parse(each("1/", "1/2/3", "1.5", "1 1/2", "-", "3T", "-T")) fails :not_a_fraction
  expect parse(each("--inf", "-+inf", "+-inf", "-info")) fails :not_a_fraction
  expect parse("TTXr") fails :not_a_move("Xr")
  expect parse("T 3") fails :not_a_move("3")
  expect parse("T-1") fails :not_a_move("-1")
  expect parse("(TR)3") fails :not_a_move("(TR)3")
  expect parse("Té") fails :not_a_move("é")
}

test "any text is read or refused" (typed: Text) {
  _ = parse(typed) catch mistake {
    expect "{mistake}".size < 200
    return
  }
}

test "long runs are counted" {
  expect format_moves(runs_of([(:rotate, 1), (:twist, 4), (:bottom_twist, 2)])) == "R TTTT TRT TRT"
  expect format_moves(runs_of([(:twist, 5), (:twist, 0), (:bottom_twist, 3)])) == "T5 (TRT)3"
}

test "printed moves read back the same" (figures: List<(Figure, SmallCount)>) {
  runs = runs_of(figures)
  expect single_moves(tying_of(format_moves(runs))) == single_moves(runs)
}

test "a printed fraction reads back the same" (figures: List<(Figure, SmallCount)>) {
  printed = "{Fraction.tied_by(runs_of(figures))}"
  expect value_of(printed) == printed
}
