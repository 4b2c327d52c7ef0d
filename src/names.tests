import server/scenarios { CommandResult, run_command }
import ./helpers { FewCalls, letters_of }
import ./tool { expect_output, expect_session, expect_start, with_tool }

test "a roll has four different names" {
  expect Names(" Jo Ann, Bo,美咲子さん,Al ").by_person == ["Jo Ann", "Bo", "美咲子さん", "Al"]
  expect Names("Jo Ann,Bo,美咲子さん,Al").width() == 10
  expect not is_roll(each("", "a,b,c", "a,b,c,d,e", "a,b,c, a", "a,b, ,d"))
}

test "a name can't break a line or move the cursor" {
  expect Names("a\nb,c\td,e\u{1b}f,g").by_person == ["a�b", "c�d", "e�f", "g"]
}

// Each row is one name to the eye, and has some ways to type it.
const lookalikes: List<List<Text>> = [
  ["", " ", "\u{a0}", "\u{200b} \u{200b}", "\u{301}", "\u{2800}", "\u{2800}\u{200b} \u{2800}"],
  ["Jo Ann", "Jo\u{a0}Ann", "Jo\u{2009}Ann", "Jo A\u{ad}nn", "Jo\u{2800}Ann", "Jo \u{2800}Ann"],
  ["Zo\u{eb}", "Zoe\u{308}", "Zoe\u{34f}\u{308}"],
  ["민", "\u{1106}\u{1175}\u{11ab}"],
  ["JoAnn", "Jo\u{200b}Ann"],
  ["Zoe"],
  ["zoe"],
  ["👩\u{200d}🏫"],
]

table Padding      | text: Str {
  nothing          | ""
  space            | " "
  zero_width_space | "\u{200b}"
  hidden_space     | " \u{2060}"
  byte_order_mark  | "\u{feff}"
  selector         | "\u{fe0f}"
  filler           | "\u{3164}"
  blank_cell       | "\u{2800}"
}

type Corner = Int where 0 <= it <= 3

test "a roll is accepted just when its names can be seen and told apart" (
  front: Padding,
  back: Padding,
  corner: Corner,
  other_corner: Corner,
) {
  if corner == other_corner { return }
  for row, spellings in lookalikes {
    for other_row, other_spellings in lookalikes {
      var names: List<Text> = ["a", "b", "c", "d"]
      for spelling in spellings {
        names[corner] = "{front.text}{spelling}{back.text}"
        for other_spelling in other_spellings {
          names[other_corner] = other_spelling
          expect is_roll(names.join(",")) == (row != other_row and row != 0 and other_row != 0)
        }
      }
    }
  }
}

const direction_marks =
  "\u{61c}\u{200e}\u{200f}\u{202a}\u{202b}\u{202c}\u{202d}\u{202e}\u{2066}\u{2067}\u{2068}\u{2069}"

// Returns the names as they're printed, or none if they're refused.
fn printed(typed: Str) -> List<Text>? { Names(try Roll.of(typed)).by_person }

test "direction marks make no difference, wherever they are in a roll" {
  for spelling in lookalikes.flat_map(spellings => spellings) {
    typed = " {spelling} ,Jo Ann,Zoe,\u{5d3}\u{5df}"
    for mark in direction_marks.chars {
      expect printed(typed.char_list().map(letter => "{mark}{letter}{mark}").join(""))
        == printed(typed)
    }
  }
}

test "any other character is printed as it's typed, unless it's a control character" {
  for letter in letters_in(0, 0x2fff) {
    if letter == ',' or direction_marks.contains("{letter}") { continue }
    is_control = Int(letter) is 0..=0x1f | 0x7f..=0x9f | 0x2028 | 0x2029
    expect Names("x{letter}y,b,c,d").of(0).contains(if is_control { "x�y" } else { "x{letter}y" })
  }
}

fn letters_in(first: u32, last: u32) -> List<Char> {
  var letters = List<Char>()
  for code in first..=last { letters.push(Char.of(code) else continue) }
  letters
}

test "every blank is dropped at a name's ends, kept between its words, and judged as a space" {
  spaces = letters_in(0, 0xffff).filter(letter => unicode.category(letter).label == "Zs")
  for blank in spaces + ['\u{2800}'] {
    expect printed("{blank} {blank}Jo{blank}Ann{blank} {blank},b,c,d")
      == ["Jo{blank}Ann", "b", "c", "d"]
    expect printed("{blank},b,c,d") is none and printed("Jo{blank}Ann,Jo Ann,c,d") is none
  }
}

test "a braille cell with dots is a letter like any other" {
  for cell in letters_in(0x2801, 0x28ff) {
    expect printed("{cell},Ann{cell},Ann,d") == ["{cell}", "Ann{cell}", "Ann", "d"]
  }
}

const right_to_left_blocks = [
  (0x590, 0x8ff),
  (0xfb1d, 0xfdff),
  (0xfe70, 0xfefc),
  (0x10800, 0x10fff),
  (0x1e800, 0x1efff),
]

test "one right-to-left character puts a name between marks, and no other does" {
  for letter in letters_in(0x80, 0x1ffff) {
    if letter.is_unsafe_to_print() { continue }
    is_marked = right_to_left_blocks.any(((first, last)) => first <= Int(letter) <= last)
    mark = if is_marked { "\u{200e}" } else { "" }
    expect printed("x{letter}y,b,c,d") == ["{mark}x{letter}y{mark}", "b", "c", "d"]
  }
}

fn expect_names_refused(names: Str) {
  ran = run_command("show T --names '{names}'")
  expect ran.exit_code == 2 and ran.stdout == "" and ran.stderr.contains("--names")
}

test "a name that can't be seen, or can't be told from another, is refused" with scenarios {
  names = each("\u{200b},Ben,Cat,Dan", "Ann,Ann\u{200b},Cat,Dan", "Zo\u{eb},Zoe\u{308},Cat,Dan")
  with_tool(() => expect_names_refused(names))
}

test "a direction mark doesn't make a second Ben" with scenarios {
  with_tool(() => expect_names_refused("Ann,Ben\u{200e},Ben,Dan"))
}

test "a blank braille cell isn't a name, and doesn't make a second Ann" with scenarios {
  with_tool(() => expect_names_refused(each("\u{2800},Ben,Cat,Dan", "Ann,Ann\u{2800},Cat,Dan")))
}

test "a blank braille cell is only printed between words" with scenarios {
  with_tool(() => {
    expect run_command("lead --names '\u{2800}Ann\u{2800},Jo\u{2800}Ann,⠃⠑⠝,Dan'", input: "R\n")
      == CommandResult {
        stdout: """
          Now 0: Ann, Jo\u{2800}Ann, ⠃⠑⠝, Dan. That's the goal.
          Now infinity: Dan, Ann, Jo\u{2800}Ann, ⠃⠑⠝. 1 move to 0.

          """,
      }
  })
}

test "a pasted name loses its direction marks" with scenarios {
  with_tool(() => {
    names = "\u{202a}Ann\u{202c},Ben \u{200e},C\u{200f}at,\u{2068}Dan\u{2069}"
    expect run_command("lead --names '{names}'", input: "T\n") == CommandResult {
      stdout: "Now 0: Ann, Ben, Cat, Dan. That's the goal.\nNow 1: Ann, Cat, Ben, Dan. 2 moves to 0.\n",
    }
  })
}

test "names of any width stand beside their own ends" with scenarios {
  with_tool(
    () => expect_start(
      "show TRR --names Alexandria,Bo,美咲,Di",
      """
        Fraction: 1
        To tie:   T R R  (3 moves)
        To undo:  R T  (2 moves)

                Bo ──────╮ ╔══ Di
                       ╔═══╝
              美咲 ════╝ ╰──── Alexandria
        """,
    )
  )
}

test "right-to-left names are printed between marks, which take no columns" with scenarios {
  hebrew = [
    "\u{5d3}\u{5df}",
    "\u{5e8}\u{5d5}\u{5ea}",
    "\u{5d0}\u{5d1}\u{5d9}",
    "\u{5de}\u{5d9}\u{5db}\u{5dc}",
  ]
  [dan, ruth, avi, michal] =
    hebrew.map(name => "\u{200e}{name}\u{200e}") else panic("there are four")
  with_tool(() => {
    expect_output(
      "show 3/2 --names {hebrew.join(",")}",
      """
        Fraction: 3/2
        To tie:   T TRT T  (5 moves)
        To undo:  R TRT TT  (6 moves)

        {michal} ══╗   ╭───╮ ╭── {dan}
               ║ ╭─╯   │ │
               ╚═│═╗   │ │
               ╭─╯ ║ ╭───╯
               │ ╔═╝ │ │
               ╰─║─╮ │ │
         {avi} ════╝ ╰─╯ ╰──── {ruth}

        Step  Move    Top left  Top right  Bottom right  Bottom left  Fraction
         now          {michal}      {dan}         {ruth}           {avi}          3/2
           1  rotate  {avi}       {michal}       {dan}            {ruth}          -2/3
           2  twist   {avi}       {dan}         {michal}          {ruth}          1/3
           3  rotate  {ruth}       {avi}        {dan}            {michal}         -3
           4  twist   {ruth}       {dan}         {avi}           {michal}         -2
           5  twist   {ruth}       {avi}        {dan}            {michal}         -1
           6  twist   {ruth}       {dan}         {avi}           {michal}         0
        """,
    )
  })
}

test "only right-to-left names get marks, and a printed one can be typed back in" with scenarios {
  typed_ali = "\u{639}\u{644}\u{64a}"
  ali = "\u{200e}{typed_ali}\u{200e}"
  maryam = "\u{200e}\u{645}\u{631}\u{64a}\u{645}\u{200e}"
  with_tool(() => {
    expect_session(
      "lead 3/2 --names Ann,{typed_ali},{maryam},Dan",
      input: "R\ngoal 1/3\nplan\n",
      output: """
        Now 3/2: Dan, Ann, {ali}, {maryam}. 6 moves to 0.
        Now -2/3: {maryam}, Dan, Ann, {ali}. 5 moves to 0.
        Now -2/3: {maryam}, Dan, Ann, {ali}. 1 move to 1/3.
        To reach 1/3: T  (1 move)
        Step  Move    Top left  Top right  Bottom right  Bottom left  Fraction
         now          {maryam}      Dan        Ann           {ali}          -2/3
           1  twist   {maryam}      Ann        Dan           {ali}          1/3
        """,
    )
  })
}

// What names are made of. Digits and brackets take their direction from what's around them.
table Piece      | text: Str        | columns: Int | is_right_to_left: Bool {
  latin          | "a"              | 1            | false
  two_words      | "b c"            | 3            | false
  digit          | "2"              | 1            | false
  opening        | "("              | 1            | false
  closing        | ")"              | 1            | false
  wide           | "美"             | 2            | false
  emoji          | "👩\u{200d}🏫"   | 2            | false
  hebrew         | "\u{5d3}"        | 1            | true
  pointed_hebrew | "\u{5df}\u{5b8}" | 1            | true
  arabic         | "\u{639}"        | 1            | true
  arabic_digit   | "\u{663}"        | 1            | true
  adlam          | "\u{1e900}"      | 1            | true
}

type Pieces = List<Piece> where 1 <= it.size <= 8

// Between two left-to-right marks, a name is laid out as one left-to-right word. So nothing moves
// if the page is otherwise the one that such words would give.
test "any names leave the page as Latin ones of the same widths would" (
  names: [Pieces; 4],
  start: FewCalls,
) with scenarios {
  typed = names.map(pieces => pieces.map(piece => piece.text).join(""))
  if Set.of(typed).size < 4 { return }
  stand_ins =
    List.filled_by(4, at => "WXYZ"[at..at + 1].repeat(names[at].sum(piece => piece.columns)))
  command = "lead {letters_of(start)} --steps 3 --size 2 --home"
  input = "show\ngoal 2/3\nplan\n"
  with_tool(() => {
    var page = run_command("{command} --names {stand_ins.join(",")}", input).stdout
    for at, name in typed {
      mark = if names[at].any(piece => piece.is_right_to_left) { "\u{200e}" } else { "" }
      page = page.replace(stand_ins[at], "{mark}{name}{mark}")
    }

    expect run_command("{command} --names '{typed.join(",")}'", input)
      == CommandResult { stdout: page }
  })
}
