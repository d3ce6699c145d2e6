// Finds a second amount that's left in an ingredient's name, where it wouldn't be rescaled.
//
// A name may still give the size of each piece, as in "2 cans (400 g/14 oz) tomatoes".
import ../amount { Amount, Flaw }
import ../fraction
import ../recipes { Line }

// Web pages write "1 1/2" with this, which would be read as one of something.
const fraction_slash = "\u{2044}"

pub fn flaw_in(line: Line) -> Flaw? {
  name = "{line.item}"
  if name.cut(' ').0.contains(fraction_slash) { return :fraction_slash }
  is_restated = line.amount?.is_volume_or_weight() == true and has_bracketed_amount(name)
  if is_restated or has_joined_amount(name) { :second_amount } else { none }
}

// As in "milk (240 ml)".
fn has_bracketed_amount(name: Str) -> Bool {
  name.split('(').list()[1..].any(rest => {
    inside = rest.cut(')').0.trim_prefix("about ")
    amount.read_start(inside) is some((:amount(found), after))
      and found.measure is not :count
      and (after.is_empty() or after.starts_with("/"))
  })
}

// As in "eggs + 1 yolk". A joint that follows a size only continues that size.
fn has_joined_amount(name: Str) -> Bool {
  spaced = name.replace("+", " + ").replace("&", " & ").replace("(", " ")
  apart = spaced.words().map(fraction.unhyphenated).join(" ").replace("/", " / ")
  words = apart.words().list()
  for at, word in words {
    if word is not "+" | "&" | "/" | "and" | "or" | "plus" | "minus" | "less" { continue }
    next = words.get(at + 1) else continue
    if Amount.parse(next) is not none and not ends_with_size(words[..at]) { return true }
  }

  false
}

// As in "400g", "14 oz" or "8 fl oz".
fn ends_with_size(words: [Str]) -> Bool {
  [1, 2, 3].any(size => Amount.parse(words.last_items(size).join(" ")) is not none)
}
