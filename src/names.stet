// What the four people are called.
import printf
import unicode
import ./places { Person, Places }

// The names as they're typed, clockwise from the top left at the start.
pub type Roll = Text where is_roll(it), "has to be four different names, with commas between them"

fn cleaned_names(typed: Str) -> List<Text> { typed.split(',').map(name => cleaned(name)) }

// The order matters. A direction mark would hide the spaces behind it from the trimming, and so it
// goes first. Control characters go last, or a mark, or a tab at either end, would be printed as �.
fn cleaned(name: Str) -> Text {
  unmarked = unicode.split_where(name, is_direction_mark).join("")
  trimmed = unicode.trim_where(unmarked, is_blank)
  printf.replace_control_chars(trimmed)
}

fn is_direction_mark(letter: Char) -> Bool {
  letter is '\u{61c}' | '\u{200e}' | '\u{200f}' | '\u{202a}'..='\u{202e}' | '\u{2066}'..='\u{2069}'
}

// Unicode calls the blank braille cell a symbol, but it looks like a space.
fn is_blank(letter: Char) -> Bool { letter.is_space() or letter == '\u{2800}' }

fn is_roll(typed: Str) -> Bool {
  looks = cleaned_names(typed).map(name => look_of(name))
  looks.size == 4 and Set.of(looks).size == 4 and looks.all(look => unicode.display_width(look) > 0)
}

// What a reader sees of a name. Unlike `unicode.name_key`, it keeps A apart from a.
fn look_of(name: Str) -> Text {
  visible = unicode.split_where(name, unicode.is_default_ignorable).join("")
  words = unicode.split_where(visible, is_blank).filter(word => not word.is_empty())
  unicode.nfc(words.join(" "))
}

// The names as they're printed.
pub type Names { by_person: List<Text> } where by_person.size == 4

pub fn Names.new(roll: Roll) -> Names {
  Names { by_person: cleaned_names(roll).map(name => kept_in_place(name)) }
}

// A left-to-right mark on each side stops a right-to-left name from turning its neighbors around.
fn kept_in_place(name: Str) -> Text {
  if name.chars.any(is_right_to_left) { "\u{200e}{name}\u{200e}" } else { name }
}

fn is_right_to_left(letter: Char) -> Bool {
  letter is '\u{590}'..='\u{8ff}' | '\u{fb1d}'..='\u{fdff}' | '\u{fe70}'..='\u{fefc}'
    | '\u{10800}'..='\u{10fff}' | '\u{1e800}'..='\u{1efff}'
}

pub fn Names.of(self, person: Person) -> Str { @by_person[person] }

pub fn Names.clockwise(self, places: Places) -> List<Text> {
  places.clockwise().map(person => @by_person[person])
}

// Returns how many of the terminal's columns the widest name takes.
pub fn Names.width(self) -> Int {
  @by_person.map(name => unicode.display_width(name)).max() else panic("there are four names")
}
