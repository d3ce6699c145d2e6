// Finds the names that a note or a step mentions.
import unicode
import ./name { Name }

// Returns each name that stands whole in the words, and not only inside longer names, in the order
// of first mention. No name has more than `longest` bytes.
pub fn names_in(words: Str, longest: Size, is_name: fn(Name) -> Bool) -> List<Name> {
  text = Text(Name.typed(words))
  var found = List<Name>(), covered = 0
  for start in 0..text.size {
    if not may_start(text, start) { continue }

    // A name that ended by `covered` would be inside the one that was found last.
    for end in reverse max(start, covered) + 1..min(start + longest, text.size) + 1 {
      if not may_end(text, end) { continue }
      name = Name(text[start..end])
      if is_name(name) {
        found.push_unique(name)
        covered = end
        break
      }
    }
  }

  found
}

fn may_start(text: Str, at: Int) -> Bool {
  var before = text.slice(0, at) else return false
  not is_letter_or_digit(before.next_back())
}

fn may_end(text: Str, at: Int) -> Bool {
  var after = text.slice(at, text.size) else return false
  not is_letter_or_digit(after.next_char())
}

fn is_letter_or_digit(neighbor: Char?) -> Bool {
  neighbor is some(char) and (unicode.is_letter(char) or unicode.is_digit(char))
}
