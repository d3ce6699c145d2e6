// Finds the names that a note or a step mentions.
import unicode
import ./name { Name }

// This part of the text is a name, and no letter or digit touches either end of it.
spec fn has_name_at(text: Str, start: Int, end: Int, is_name: fn(Name) -> Bool) -> Bool {
  start < end and may_start(text, start) and may_end(text, end) and is_name(Name(text[start..end]))
}

// It has a name there that isn't part of a longer one.
spec fn has_mention_at(text: Str, start: Int, end: Int, is_name: fn(Name) -> Bool) -> Bool {
  has_name_at(text, start, end, is_name) and every from in 0..=start {
    every to in end..=text.size {
      if has_name_at(text, from, to, is_name) { from == start and to == end }
    }
  }
}

// The text has a mention of the name that starts before `limit`.
spec fn is_mentioned_before(limit: Int, name: Name, text: Str, is_name: fn(Name) -> Bool) -> Bool {
  any start in 0..limit {
    any end in 0..=text.size {
      has_mention_at(text, start, end, is_name) and name == Name(text[start..end])
    }
  }
}

pub spec fn is_mentioned(name: Name, words: Str, is_name: fn(Name) -> Bool) -> Bool {
  text = Text(Name.typed(words))
  is_mentioned_before(text.size, name, text, is_name)
}

// Returns the names in the order of first mention.
pub fn names_in(words: Str, longest: Size, is_name: fn(Name) -> Bool) -> List<Name> {
  proved require every name: Name {
    if is_name(name) { name.size() <= longest }
  }

  claim every name: Name { result.has(name) == is_mentioned(name, words, is_name) }

  text = Text(Name.typed(words))

  // `covered` is as far as any earlier name reaches.
  var found = List<Name>(), covered = 0
  for start in 0..text.size {
    invariant every from in 0..start {
      every to in 0..=text.size {
        if has_name_at(text, from, to, is_name) { to <= covered }
      }
    }

    invariant covered == 0 or any from in 0..start { has_name_at(text, from, covered, is_name) }
    invariant every name: Name {
      found.has(name) == is_mentioned_before(start, name, text, is_name)
    }

    end = end_of_longest_name(text, start, longest, is_name) else continue
    if end <= covered { continue }
    prove has_mention_at(text, start, end, is_name)
    found.push_unique(Name(text[start..end]))
    covered = end
  }

  found
}

fn end_of_longest_name(text: Str, start: Size, longest: Size, is_name: fn(Name) -> Bool) -> Int? {
  proved require every name: Name {
    if is_name(name) { name.size() <= longest }
  }

  claim if result is some(end) { has_name_at(text, start, end, is_name) }
  claim every to in 0..=text.size {
    if has_name_at(text, start, to, is_name) { result is some(end) and to <= end }
  }

  if not may_start(text, start) { return none }
  for end in reverse start + 1..min(start + longest, text.size) + 1 {
    if may_end(text, end) and is_name(Name(text[start..end])) { return end }
  }

  none
}

fn may_start(text: Str, at: Int) -> Bool {
  var before = text.slice(0, at) else return false
  not is_letter_or_digit(before.next_back())
}

fn may_end(text: Str, at: Int) -> Bool {
  var after = text.slice(at, text.size) else return false
  not is_letter_or_digit(after.next_char())
}

fn is_letter_or_digit(neighbor: Char?) -> Bool {
  neighbor is some(char) and (unicode.is_letter(char) or unicode.is_digit(char))
}
