// Each row is one name to the eye, and has some ways to type it.
const lookalikes: List<List<Text>> = [
  ["", " ", "\u{a0}", "\u{200b} \u{200b}", "\u{301}", "\u{2800}", "\u{2800}\u{200b} \u{2800}"],
  ["Jo Ann", "Jo\u{a0}Ann", "Jo\u{2009}Ann", "Jo A\u{ad}nn", "Jo\u{2800}Ann", "Jo \u{2800}Ann"],
  ["Zo\u{eb}", "Zoe\u{308}", "Zoe\u{34f}\u{308}"],
  ["민", "\u{1106}\u{1175}\u{11ab}"],
  ["JoAnn", "Jo\u{200b}Ann"],
  ["Zoe"],
  ["zoe"],
  ["👩\u{200d}🏫"],
]

table Padding      | text: Str {
  nothing          | ""
  space            | " "
  zero_width_space | "\u{200b}"
  hidden_space     | " \u{2060}"
  byte_order_mark  | "\u{feff}"
  selector         | "\u{fe0f}"
  filler           | "\u{3164}"
  blank_cell       | "\u{2800}"
}

type Corner = Int where 0 <= it <= 3

test "a roll is accepted just when its names can be seen and told apart" (
  front: Padding,
  back: Padding,
  corner: Corner,
  other_corner: Corner,
) {
  if corner == other_corner { return }
  for row, spellings in lookalikes {
    for other_row, other_spellings in lookalikes {
      var names: List<Text> = ["a", "b", "c", "d"]
      for spelling in spellings {
        names[corner] = "{front.text}{spelling}{back.text}"
        for other_spelling in other_spellings {
          names[other_corner] = other_spelling
          expect is_roll(names.join(",")) == (row != other_row and row != 0 and other_row != 0)
        }
      }
    }
  }
}

const direction_marks =
  "\u{61c}\u{200e}\u{200f}\u{202a}\u{202b}\u{202c}\u{202d}\u{202e}\u{2066}\u{2067}\u{2068}\u{2069}"

// Returns the names as they're printed, or none if they're refused.
fn printed(typed: Str) -> List<Text>? { Names(try Roll.of(typed)).by_person }

test "direction marks make no difference, wherever they are in a roll" {
  for spelling in lookalikes.flat_map(spellings => spellings) {
    typed = " {spelling} ,Jo Ann,Zoe,\u{5d3}\u{5df}"
    for mark in direction_marks.chars {
      expect printed(typed.char_list().map(letter => "{mark}{letter}{mark}").join(""))
        == printed(typed)
    }
  }
}

test "any other character is printed as it's typed, unless it's a control character" {
  for letter in letters_in(0, 0x2fff) {
    if letter == ',' or direction_marks.contains("{letter}") { continue }
    is_control = Int(letter) is 0..=0x1f | 0x7f..=0x9f | 0x2028 | 0x2029
    expect Names("x{letter}y,b,c,d").of(0).contains(if is_control { "x�y" } else { "x{letter}y" })
  }
}

fn letters_in(first: u32, last: u32) -> List<Char> {
  var letters = List<Char>()
  for code in first..=last { letters.push(Char.of(code) else continue) }
  letters
}

test "every blank is dropped at a name's ends, kept between its words, and judged as a space" {
  spaces = letters_in(0, 0xffff).filter(letter => unicode.category(letter).label == "Zs")
  for blank in spaces + ['\u{2800}'] {
    expect printed("{blank} {blank}Jo{blank}Ann{blank} {blank},b,c,d")
      == ["Jo{blank}Ann", "b", "c", "d"]
    expect printed("{blank},b,c,d") is none and printed("Jo{blank}Ann,Jo Ann,c,d") is none
  }
}

test "a braille cell with dots is a letter like any other" {
  for cell in letters_in(0x2801, 0x28ff) {
    expect printed("{cell},Ann{cell},Ann,d") == ["{cell}", "Ann{cell}", "Ann", "d"]
  }
}

const right_to_left_blocks = [
  (0x590, 0x8ff),
  (0xfb1d, 0xfdff),
  (0xfe70, 0xfefc),
  (0x10800, 0x10fff),
  (0x1e800, 0x1efff),
]

test "one right-to-left character puts a name between marks, and no other does" {
  for letter in letters_in(0x80, 0x1ffff) {
    if letter.is_unsafe_to_print() { continue }
    is_marked = right_to_left_blocks.any(((first, last)) => first <= Int(letter) <= last)
    mark = if is_marked { "\u{200e}" } else { "" }
    expect printed("x{letter}y,b,c,d") == ["{mark}x{letter}y{mark}", "b", "c", "d"]
  }
}
