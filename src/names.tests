// Each row is one name to the eye, and has some ways to type it.
const lookalikes: List<List<Text>> = [
  ["", " ", "\u{a0}", "\u{200b} \u{200b}", "\u{301}"],
  ["Jo Ann", "Jo\u{a0}Ann", "Jo\u{2009}Ann", "Jo A\u{ad}nn"],
  ["Zo\u{eb}", "Zoe\u{308}", "Zoe\u{34f}\u{308}"],
  ["민", "\u{1106}\u{1175}\u{11ab}"],
  ["JoAnn", "Jo\u{200b}Ann"],
  ["Zoe"],
  ["zoe"],
  ["👩\u{200d}🏫"],
]

table Padding      | text: Str {
  nothing          | ""
  space            | " "
  zero_width_space | "\u{200b}"
  hidden_space     | " \u{2060}"
  byte_order_mark  | "\u{feff}"
  selector         | "\u{fe0f}"
  filler           | "\u{3164}"
}

type Corner = Int where 0 <= it <= 3

test "a roll is accepted just when its names can be seen and told apart" (
  front: Padding,
  back: Padding,
  corner: Corner,
  other_corner: Corner,
) {
  if corner == other_corner { return }
  for row, spellings in lookalikes {
    for other_row, other_spellings in lookalikes {
      var names: List<Text> = ["a", "b", "c", "d"]
      for spelling in spellings {
        names[corner] = "{front.text}{spelling}{back.text}"
        for other_spelling in other_spellings {
          names[other_corner] = other_spelling
          expect is_roll(names.join(",")) == (row != other_row and row != 0 and other_row != 0)
        }
      }
    }
  }
}
