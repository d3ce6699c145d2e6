// Finds an ingredient or a recipe that's listed in a line's note, where nothing would trace it or
// buy it.
import ../amount
import ../name { Name }

// `longest` is the most words that any of the names has.
pub type KnownNames { names: Set<Name>, longest: Size }

pub fn KnownNames.new(take names: Set<Name>) -> KnownNames {
  var longest: Size = 0
  for name in names { longest = max(longest, "{name}".words().count()) }
  KnownNames { names, longest }
}

// The first name that stands, with or without an amount, between any two of these: a comma, a
// joining word and either end of the note.
pub fn KnownNames.first_listed(self, note: Str) -> Name? {
  for clause in note.lower_ascii().split(',') {
    words = clause.words().list()
    for start in 0..words.size {
      if start > 0 and not is_joining(words[start - 1]) { continue }

      // A name may begin like an amount, as "4 oz steaks" does.
      for skipped in 0..=amount_size(words[start..]) {
        if @name_at_start(words[start + skipped..]) is some(name) { return name }
      }
    }
  }

  none
}

// It tries the longest first, since a name such as "half and half" has a joining word inside it.
fn KnownNames.name_at_start(self, words: [Str]) -> Name? {
  for size in reverse 1..=min(words.size, @longest) {
    if words.get(size) is some(next) and not is_joining(next) { continue }
    name = Name.typed(words[..size].join(" "))
    if @names.has(name) { return name }
  }

  none
}

fn is_joining(word: Str) -> Bool { word is "and" | "or" | "plus" }

// How many of the first words are an amount, such as "2 cups of". A range counts too.
fn amount_size(words: [Str]) -> Size {
  text = words.join(" ")
  (_, rest) = amount.read_start(text) else return 0
  words.size - rest.trim_prefix("of ").words().count()
}
