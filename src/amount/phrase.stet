// Finds the numbers, units and joints at the start of a text. It refuses nothing: reading.stet
// judges whether they make an amount.
part of amount

// All that's written like one amount, as "1 cup + 2 tbsp" and "2 to 3 cups" are, and the text after
// it. Each joint comes after the term at its own position.
type Phrase { terms: List<Term>, joints: List<Joint>, rest: Str }

// One number and its unit, and the text that follows them.
type Term { number: Fraction, unit: Amount, rest: Str }

type Joint = sum | range | unmarked

fn Term.amount(self) -> Amount { @unit.times(@number) }

// What follows its last joint begins with a number but can't be read, as in "1 cup + 2T".
fn Phrase.is_unfinished(self) -> Bool { @joints.size == @terms.size }

// It's none if the text doesn't begin with a term.
fn first_phrase(text: Str) -> Phrase? {
  var terms = List<Term>(), joints = List<Joint>(), rest = text
  while first_term(rest) is some(term) {
    next = joint_after(term.unit, term.rest)
    rest = term.rest.trim()
    terms.push(term)
    (joint, after) = next else break
    joints.push(joint)
    rest = after
  }

  if terms.is_empty() { none } else { Phrase { terms, joints, rest } }
}

// Ounces need no mark to join them to pounds. Other amounts that convert do, since "2 l 330 ml
// cans" may not be a sum.
fn joint_after(unit: Amount, text: Str) -> (Joint, Str)? {
  from text

  next = first_term(text) else return joint_at(text)
  if unit == one("lb") and next.unit == one("oz") { return (Joint.sum, text) }
  if unit.is_volume_or_weight() and next.unit.measure == unit.measure {
    return (Joint.unmarked, text)
  }

  none
}

// The dashes are the hyphens, the figure, en, em and long dashes, and the minus sign.
const range_marks = ["to ", "or ", "-", "--", "\u{2010}", "\u{2011}", "‒", "–", "—", "―", "−"]
const sum_marks = ["+", "plus "]

// The joint that the text begins with, and what follows. A mark is one only before a number.
fn joint_at(text: Str) -> (Joint, Str)? {
  rest = text.trim_start()
  for mark in range_marks {
    if number_after(mark, rest) is some(after) { return (Joint.range, after) }
  }

  for mark in sum_marks {
    if number_after(mark, rest) is some(after) { return (Joint.sum, after) }
  }

  none
}

fn number_after(mark: Str, text: Str) -> Str? {
  if not text.first_bytes(mark.size).equals_no_case_ascii(mark) { return none }
  after = text[mark.size..].trim_start()
  if fraction.starts_with_number(after) { after } else { none }
}

// As in "1 1/2 fl oz".
const longest_term_words = 4

// The longest term that the text begins with. It ends at a space, at a joint that touches it, or
// at the slash in "1 lb/450 g".
fn first_term(untrimmed: Str) -> Term? {
  text = untrimmed.trim()
  if not fraction.starts_with_number(text) { return none }
  var ends = List<Size>()
  for (at, char) in unicode.char_indices(text) {
    is_slash_after_unit =
      char == '/' and number_and_unit(text[..at]) is some((_, unit)) and unit.is_volume_or_weight()
    if char == ' ' or is_slash_after_unit or joint_at(text[at..]) is not none { ends.push(at) }
    if ends.size == longest_term_words { break }
  }

  if ends.size < longest_term_words { ends.push(text.size) }
  for end in ends.reversed() {
    (number, unit) = number_and_unit(text[..end]) else continue
    return Term { number, unit, rest: text[end..] }
  }

  none
}

// Reads text such as "1 1/2 cups", "250g" or "3", with nothing after it.
fn number_and_unit(text: Str) -> (Fraction, Amount)? {
  var words = spaced(fraction.unhyphenated(text).lower_ascii())
    .replace("fl oz", "floz")
    .words()
    .map(word => Text(word))
  var quantity = try Fraction.parse(try words.first())
  _ = words.remove(0)

  // Only a proper fraction can follow a whole number, so "2 14 oz" and "2 0.5 l" aren't sums.
  if words.first() is some(word) and not word.has('.') and Fraction.parse(word) is some(part) {
    if not quantity.is_whole() or not part.is_below_one() { return none }
    quantity = quantity.plus(part)
    _ = words.remove(0)
  }

  match words {
    [] => (quantity, Amount { quantity: Fraction(1), measure: :count })
    [word] => (quantity, try one(word.trim_suffix(".")))
    else => none
  }
}

// Puts a space between a number and a unit that touches it.
fn spaced(text: Str) -> Text {
  at = text.find_in(ascii_set("abcdefghijklmnopqrstuvwxyz")) else return text
  "{text[..at]} {text[at..]}"
}
