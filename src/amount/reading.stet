// Reads an amount as a cook types it, or says why it's refused.
part of amount

// Why something that's written like an amount isn't one.
pub table Flaw   | message: Str {
  range          | "expected an amount, but this is a range, so choose one amount"
  unlike_units   | "amounts can be added only if they have units that convert"
  side_by_side   | `put "+" between these amounts, or "of" if the second is part of the name`
  second_amount  | "only the first amount would be rescaled, so give each line one amount"
  fraction_slash | `type this fraction again, with an ordinary "/"`
  stuck_fraction | `write "1 1/2 cups", or "1 of 1/2-inch" if the fraction is part of the name`
  and_more       | `"and" can't follow an amount, so write all of it as in "1 1/2 cups"`
}

pub type Reading = amount(Amount) | flawed(Flaw)

// Reads text such as "1 cup + 2 tbsp", "250g" or "3", with nothing after it.
pub fn Amount.parse(text: Str) -> Amount? {
  (:amount(amount), "") = try read_start(text) else return none
  amount
}

// Reads text such as "2 cups of flour", and returns the name too. It's none if either is missing.
pub fn read_with_name(text: Str) -> (Reading, Str)? {
  (reading, rest) = try read_start(text)
  (first, after) = rest.cut(' ')
  name = if first.equals_no_case_ascii("of") { after else "" } else { rest }
  :amount(found) = reading else return (reading, name)
  if not name.is_empty() { return (reading, name) }
  if found.is_volume_or_weight() { return none }

  // In "3 cloves", what looked like a unit is the name. The end of "1 1/2" isn't one.
  (number, piece) = text.trim().cut_last(' ')
  count = try Amount.parse(number)
  is_all_of_it = count.measure is :count and count.quantity == found.quantity
  if is_all_of_it { (Reading.amount(count), try piece) } else { none }
}

// Reads all of the amount that the text begins with, and returns what follows it.
pub fn read_start(text: Str) -> (Reading, Str)? {
  var term = try first_term(text)
  if stuck_fraction_after(term.amount(), term.rest) is some(rest) {
    return (Reading.flawed(:stuck_fraction), rest)
  }

  var reading = Reading.amount(term.amount())
  while joint_after(term.unit, term.rest) is some((joint, after)) {
    next = first_term(after)
    reading = joined(reading, joint, next?.amount())
    term = next else return (reading, after)
  }

  rest = term.rest.trim()
  if reading is :amount(_) and starts_with_and(rest) { reading = :flawed(:and_more) }
  (reading, rest)
}

fn starts_with_and(text: Str) -> Bool {
  (word, _) = unicode.split_prefix_where(text, unicode.is_letter)
  word.equals_no_case_ascii("and") or text.starts_with("&")
}

type Joint = sum | range | unmarked

// A range is reported first, since its ends needn't both have a unit.
fn joined(so_far: Reading, joint: Joint, next: Amount?) -> Reading {
  if joint is :range or so_far is :flawed(:range) { return :flawed(:range) }
  if joint is :unmarked or so_far is :flawed(:side_by_side) { return :flawed(:side_by_side) }
  (:amount(sum), some(more)) = (so_far, next) else return :flawed(:unlike_units)
  if sum.measure is :count or sum.measure != more.measure { return :flawed(:unlike_units) }
  :amount(sum.plus(more))
}

// One number and its unit, and the text that follows them.
type Term { number: Fraction, unit: Amount, rest: Str }

fn Term.amount(self) -> Amount { @unit.times(@number) }

// The "1/2c" of "1 1/2c", and what follows. It may be the rest of the number, or begin a name.
fn stuck_fraction_after(amount: Amount, text: Str) -> Str? {
  from text

  next = fraction.after_hyphen(text) else text.trim_start()
  if amount.measure is :count and amount.quantity.is_whole() and is_stuck(next) {
    next
  } else {
    none
  }
}

// It begins with a fraction that touches something other than a unit.
fn is_stuck(text: Str) -> Bool {
  fraction.at_start(text) is not none and first_term(text) is none
}

// Ounces need no mark to join them to pounds. Other amounts that convert do, since "2 l 330 ml
// cans" may not be a sum.
fn joint_after(unit: Amount, text: Str) -> (Joint, Str)? {
  from text

  next = first_term(text) else return joint_at(text)
  if unit == one("lb") and next.unit == one("oz") { return (Joint.sum, text) }
  if unit.is_volume_or_weight() and next.unit.measure == unit.measure {
    return (Joint.unmarked, text)
  }

  none
}

// The dashes are the hyphens, the figure, en, em and long dashes, and the minus sign.
const range_marks = ["to ", "or ", "-", "--", "\u{2010}", "\u{2011}", "‒", "–", "—", "―", "−"]
const sum_marks = ["+", "plus "]

// The joint that the text begins with, and what follows. A mark is one only before a number.
fn joint_at(text: Str) -> (Joint, Str)? {
  rest = text.trim_start()
  for mark in range_marks {
    if number_after(mark, rest) is some(after) { return (Joint.range, after) }
  }

  for mark in sum_marks {
    if number_after(mark, rest) is some(after) { return (Joint.sum, after) }
  }

  none
}

fn number_after(mark: Str, text: Str) -> Str? {
  if not text.first_bytes(mark.size).equals_no_case_ascii(mark) { return none }
  after = text[mark.size..].trim_start()
  if fraction.starts_with_number(after) { after } else { none }
}

// As in "1 1/2 fl oz".
const longest_term_words = 4

// The longest term that the text begins with. It ends at a space, at a joint that touches it, or
// at the slash in "1 lb/450 g".
fn first_term(untrimmed: Str) -> Term? {
  text = untrimmed.trim()
  if not fraction.starts_with_number(text) { return none }
  var ends = List<Size>()
  for (at, char) in unicode.char_indices(text) {
    is_slash_after_unit =
      char == '/' and number_and_unit(text[..at]) is some((_, unit)) and unit.is_volume_or_weight()
    if char == ' ' or is_slash_after_unit or joint_at(text[at..]) is not none { ends.push(at) }
    if ends.size == longest_term_words { break }
  }

  if ends.size < longest_term_words { ends.push(text.size) }
  for end in ends.reversed() {
    (number, unit) = number_and_unit(text[..end]) else continue
    return Term { number, unit, rest: text[end..] }
  }

  none
}

// Reads text such as "1 1/2 cups", "250g" or "3", with nothing after it.
fn number_and_unit(text: Str) -> (Fraction, Amount)? {
  var words = spaced(fraction.unhyphenated(text).lower_ascii())
    .replace("fl oz", "floz")
    .words()
    .map(word => Text(word))
  var quantity = try Fraction.parse(try words.first())
  _ = words.remove(0)

  // Only a proper fraction can follow a whole number, so "2 14 oz" and "2 0.5 l" aren't sums.
  if words.first() is some(word) and not word.has('.') and Fraction.parse(word) is some(part) {
    if not quantity.is_whole() or not part.is_below_one() { return none }
    quantity = quantity.plus(part)
    _ = words.remove(0)
  }

  match words {
    [] => (quantity, Amount { quantity: Fraction(1), measure: :count })
    [word] => (quantity, try one(word.trim_suffix(".")))
    else => none
  }
}

// Puts a space between a number and a unit that touches it.
fn spaced(text: Str) -> Text {
  at = text.find_in(ascii_set("abcdefghijklmnopqrstuvwxyz")) else return text
  "{text[..at]} {text[at..]}"
}
