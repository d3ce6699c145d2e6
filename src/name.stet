// The names of ingredients, recipes, meals, tags and occasions.
import unicode

// A name has one spelling, so that "Sour  Cream" can't get past the label on "sour cream".
pub type Name = distinct Text

pub fn Name.typed(text: Str) -> Name { Name(unicode.name_key(single_spaced(text))) }

// Its length in bytes.
pub fn Name.size(self) -> Size { Text(self).size }

// Text that's pasted from a web page often has other kinds of space.
pub fn single_spaced(text: Str) -> Text {
  var plain = ""
  for char in text.chars {
    plain.push_char(if char.is_space() { ' ' } else { char })
  }

  plain.words().list().join(" ")
}

test "case, spacing and the way an accent was typed don't matter" {
  expect Name.typed(" Sour \u{a0}Cream") == Name.typed("sour cream")
  expect Name.typed("Be\u{301}chamel") == Name.typed("béchamel")
  expect Name.typed("pâte") != Name.typed("pâté")
}
