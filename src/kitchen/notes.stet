// Finds an ingredient or a recipe that's listed in a line's note, where nothing would trace it or
// buy it.
import unicode
import ../amount
import ../name { Name }

// Each name is kept under its bare words. `longest` is the most that any of them has.
pub type KnownNames { names: Map<List<Text>, Name> = Map(), longest: Size = 0 }

pub fn KnownNames.new(names: Set<Name>) -> KnownNames {
  var known = KnownNames {}
  for name in names {
    words = bare_words(name)
    known.longest = max(known.longest, words.size)
    known.names[words] = name
  }

  known
}

const stops = ".!?:;*…"

// The straight, full-width and ornamental quotes, and the angle brackets on a keyboard.
const other_marks = "'\"\u{ff02}\u{ff07}\u{275b}\u{275c}\u{275d}\u{275e}\u{275f}\u{2760}"
  + "\u{1f676}\u{1f677}\u{1f678}<>"

// Unicode's categories for what opens and closes have all the rest of its quotes and brackets.
fn is_punctuation(char: Char) -> Bool {
  unicode.category(char) is :open_punctuation | :close_punctuation | :initial_punctuation
      | :final_punctuation
    or stops.contains("{char}")
    or other_marks.contains("{char}")
}

// The words without the punctuation that touches them, and with each joining sign spelled out.
fn bare_words(name: Name) -> List<Text> {
  spelled = "{name}".replace("&", " and ").replace("+", " plus ").replace("and/or", "or")
  spelled.words()
    .map(word => Text(unicode.trim_where(word, is_punctuation)))
    .filter(word => not word.is_empty())
}

// The first name that stands, with or without an amount, between any two of these: a comma or
// a semicolon, a joining word and either end of the note.
pub fn KnownNames.first_listed(self, note: Str) -> Name? {
  for clause in note.split_in(ascii_set(",;")) {
    words = bare_words(Name.typed(clause))
    for start in 0..words.size {
      if start > 0 and not is_joining(words[start - 1]) { continue }

      // A name may begin like an amount, as "4 oz steaks" does.
      for skipped in 0..=amount_size(words[start..]) {
        if @name_at_start(words[start + skipped..]) is some(name) { return name }
      }
    }
  }

  none
}

// It tries the longest first, since a name such as "half and half" has a joining word inside it.
fn KnownNames.name_at_start(self, words: [Text]) -> Name? {
  for size in reverse 1..=min(words.size, @longest) {
    if words.get(size) is some(next) and not is_joining(next) { continue }
    if @names.get(words[..size]) is some(name) { return name }
  }

  none
}

fn is_joining(word: Str) -> Bool { word is "and" | "or" | "plus" }

// How many of the first words are an amount, such as "2 cups of". A range counts too.
fn amount_size(words: [Text]) -> Size {
  text = words.join(" ")
  (_, rest) = amount.read_start(text) else return 0
  words.size - rest.trim_prefix("of ").words().count()
}
