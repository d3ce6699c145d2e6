// Amounts, such as "1 1/2 cups": how they're read, scaled and written.
import unicode
import ./fraction { Fraction, Positive, Ratio, ratio_product, ratio_quotient, ratio_sum }

// Units convert into each other only if they have the same measure.
pub type Measure =
  | us_volume
  | us_weight
  | metric_volume
  | metric_weight
  | count
  | piece(Text)  // One of `pieces`, in the singular.

// `quantity` is in the measure's smallest unit.
pub data Amount { quantity: Fraction, measure: Measure }

table Unit    | measure: Measure | size: Positive | spellings: Str {
  teaspoon    | :us_volume       | 1              | "tsp teaspoon teaspoons"
  tablespoon  | :us_volume       | 3              | "tbsp tablespoon tablespoons"
  fluid_ounce | :us_volume       | 6              | "floz"
  cup         | :us_volume       | 48             | "cup cups"
  pint        | :us_volume       | 96             | "pint pints"
  quart       | :us_volume       | 192            | "quart quarts"
  gallon      | :us_volume       | 768            | "gallon gallons"
  ounce       | :us_weight       | 1              | "oz ounce ounces"
  pound       | :us_weight       | 16             | "lb lbs pound pounds"
  milliliter  | :metric_volume   | 1              | "ml"
  liter       | :metric_volume   | 1000           | "l liter liters litre litres"
  gram        | :metric_weight   | 1              | "g gram grams"
  kilogram    | :metric_weight   | 1000           | "kg kilogram kilograms"
}

// Things that are counted by name, in the singular and the plural.
const pieces = [
  ("batch", "batches"),
  ("bottle", "bottles"),
  ("bunch", "bunches"),
  ("can", "cans"),
  ("clove", "cloves"),
  ("head", "heads"),
  ("jar", "jars"),
  ("loaf", "loaves"),
  ("package", "packages"),
  ("pinch", "pinches"),
  ("serving", "servings"),
  ("sheet", "sheets"),
  ("slice", "slices"),
  ("sprig", "sprigs"),
  ("stalk", "stalks"),
  ("stick", "sticks"),
]

pub fn Amount.servings(quantity: Fraction) -> Amount {
  Amount { quantity, measure: :piece("serving") }
}

pub fn Amount.is_servings(self) -> Bool { @measure == :piece("serving") }
pub fn Amount.is_batches(self) -> Bool { @measure == :piece("batch") }
pub fn Amount.is_cloves(self) -> Bool { @measure == :piece("clove") }
pub fn Amount.is_volume_or_weight(self) -> Bool { @measure is not :count | :piece(_) }

// As "1" and "1 head" are.
pub fn Amount.is_one_thing(self) -> Bool { not @is_volume_or_weight() and @quantity == Fraction(1) }

pub fn Amount.plus(self, other: Amount) -> Amount {
  require @measure == other.measure

  Amount { quantity: @quantity.plus(other.quantity), measure: @measure }
}

spec fn exact_sum(amounts: [Amount]) -> Ratio {
  last = amounts.last() else return Ratio { above: 0, below: 1 }
  ratio_sum(exact_sum(amounts[..amounts.size - 1]), last.quantity.ratio())
}

// The total is exactly what the amounts add up to, in their one measure. It's none if there are
// none.
pub spec fn is_total(total: Amount?, amounts: [Amount]) -> Bool {
  sum = total else return amounts.is_empty()
  amounts.size > 0
    and sum.quantity.is_exactly(exact_sum(amounts))
    and every each in amounts { each.measure == sum.measure }
}

// This is `more` added to a total, or just `more` if there's none yet.
pub spec fn Amount.is_sum(self, total: Amount?, more: Amount) -> Bool {
  sum = total else return self == more
  @measure == sum.measure
    and @measure == more.measure
    and @quantity.is_exactly(ratio_sum(sum.quantity.ratio(), more.quantity.ratio()))
}

pub proof fn total_grows(total: Amount?, so_far: [Amount], more: Amount, next: Amount) {
  require is_total(total, so_far), next.is_sum(total, more)
  claim is_total(next, so_far + [more])

  if total is some(sum) {
    fraction.total_stays_exact(sum.quantity, exact_sum(so_far), more.quantity, next.quantity)
  }
}

pub fn Amount.times(self, factor: Fraction) -> Amount {
  Amount { quantity: @quantity.times(factor), measure: @measure }
}

// How many of `other` this is. It's none if their units don't convert.
pub fn Amount.over(self, other: Amount) -> Fraction? {
  if @measure == other.measure { @quantity.over(other.quantity) } else { none }
}

// The rule of three: what this comes to when `from` becomes `to`, in this amount's measure.
pub spec fn Amount.in_proportion(self, from: Amount, to: Amount) -> Ratio {
  ratio_product(@quantity.ratio(), ratio_quotient(to.quantity.ratio(), from.quantity.ratio()))
}

// It's none if the units of `from` and `to` don't convert.
pub fn Amount.rescaled(self, from: Amount, to: Amount) -> Amount? {
  claim (result is not none) == (from.measure == to.measure)
  claim if result is some(found) {
    found.measure == @measure and found.quantity.is_exactly(@in_proportion(from, to))
  }

  factor = try to.over(from)
  scaled = @times(factor)
  proof fraction.product_stays_exact(
    @quantity,
    factor,
    ratio_quotient(to.quantity.ratio(), from.quantity.ratio()),
    scaled.quantity,
  )
  scaled
}

// Why something that's written like an amount isn't one.
pub table Flaw   | message: Str {
  range          | "expected an amount, but this is a range, so choose one amount"
  unlike_units   | "amounts can be added only if they have units that convert"
  side_by_side   | `put "+" between these amounts, or "of" if the second is part of the name`
  second_amount  | "only the first amount would be rescaled, so give each line one amount"
  fraction_slash | `type this fraction again, with an ordinary "/"`
  stuck_fraction | `write "1 1/2 cups", or "1 of 1/2-inch" if the fraction is part of the name`
  and_more       | `"and" can't follow an amount, so write all of it as in "1 1/2 cups"`
}

pub type Reading = amount(Amount) | flawed(Flaw)

// Reads text such as "1 cup + 2 tbsp", "250g" or "3", with nothing after it.
pub fn Amount.parse(text: Str) -> Amount? {
  (:amount(amount), "") = try read_start(text) else return none
  amount
}

// Reads text such as "2 cups of flour", and returns the name too. It's none if either is missing.
pub fn read_with_name(text: Str) -> (Reading, Str)? {
  (reading, rest) = try read_start(text)
  (first, after) = rest.cut(' ')
  name = if first.equals_no_case_ascii("of") { after else "" } else { rest }
  :amount(found) = reading else return (reading, name)
  if not name.is_empty() { return (reading, name) }
  if found.is_volume_or_weight() { return none }

  // In "3 cloves", what looked like a unit is the name. The end of "1 1/2" isn't one.
  (number, piece) = text.trim().cut_last(' ')
  count = try Amount.parse(number)
  is_all_of_it = count.measure is :count and count.quantity == found.quantity
  if is_all_of_it { (Reading.amount(count), try piece) } else { none }
}

// Reads all of the amount that the text begins with, and returns what follows it.
pub fn read_start(text: Str) -> (Reading, Str)? {
  var term = try first_term(text)
  if stuck_fraction_after(term.amount(), term.rest) is some(rest) {
    return (Reading.flawed(:stuck_fraction), rest)
  }

  var reading = Reading.amount(term.amount())
  while joint_after(term.unit, term.rest) is some((joint, after)) {
    next = first_term(after)
    reading = joined(reading, joint, next?.amount())
    term = next else return (reading, after)
  }

  rest = term.rest.trim()
  if reading is :amount(_) and starts_with_and(rest) { reading = :flawed(:and_more) }
  (reading, rest)
}

fn starts_with_and(text: Str) -> Bool {
  (word, _) = unicode.split_prefix_where(text, unicode.is_letter)
  word.equals_no_case_ascii("and") or text.starts_with("&")
}

type Joint = sum | range | unmarked

// A range is reported first, since its ends needn't both have a unit.
fn joined(so_far: Reading, joint: Joint, next: Amount?) -> Reading {
  if joint is :range or so_far is :flawed(:range) { return :flawed(:range) }
  if joint is :unmarked or so_far is :flawed(:side_by_side) { return :flawed(:side_by_side) }
  (:amount(sum), some(more)) = (so_far, next) else return :flawed(:unlike_units)
  if sum.measure is :count or sum.measure != more.measure { return :flawed(:unlike_units) }
  :amount(sum.plus(more))
}

// One number and its unit, and the text that follows them.
type Term { number: Fraction, unit: Amount, rest: Str }

fn Term.amount(self) -> Amount { @unit.times(@number) }

// The "1/2c" of "1 1/2c", and what follows. It may be the rest of the number, or begin a name.
fn stuck_fraction_after(amount: Amount, text: Str) -> Str? {
  from text

  next = fraction.after_hyphen(text) else text.trim_start()
  if amount.measure is :count and amount.quantity.is_whole() and is_stuck(next) {
    next
  } else {
    none
  }
}

// It begins with a fraction that touches something other than a unit.
fn is_stuck(text: Str) -> Bool {
  fraction.at_start(text) is not none and first_term(text) is none
}

// Ounces need no mark to join them to pounds. Other amounts that convert do, since "2 l 330 ml
// cans" may not be a sum.
fn joint_after(unit: Amount, text: Str) -> (Joint, Str)? {
  from text

  next = first_term(text) else return joint_at(text)
  if unit == one("lb") and next.unit == one("oz") { return (Joint.sum, text) }
  if unit.is_volume_or_weight() and next.unit.measure == unit.measure {
    return (Joint.unmarked, text)
  }

  none
}

// The dashes are the hyphens, the figure, en, em and long dashes, and the minus sign.
const range_marks = ["to ", "or ", "-", "--", "\u{2010}", "\u{2011}", "‒", "–", "—", "―", "−"]
const sum_marks = ["+", "plus "]

// The joint that the text begins with, and what follows. A mark is one only before a number.
fn joint_at(text: Str) -> (Joint, Str)? {
  rest = text.trim_start()
  for mark in range_marks {
    if number_after(mark, rest) is some(after) { return (Joint.range, after) }
  }

  for mark in sum_marks {
    if number_after(mark, rest) is some(after) { return (Joint.sum, after) }
  }

  none
}

fn number_after(mark: Str, text: Str) -> Str? {
  if not text.first_bytes(mark.size).equals_no_case_ascii(mark) { return none }
  after = text[mark.size..].trim_start()
  if fraction.starts_with_number(after) { after } else { none }
}

// As in "1 1/2 fl oz".
const longest_term_words = 4

// The longest term that the text begins with. It ends at a space, at a joint that touches it, or
// at the slash in "1 lb/450 g".
fn first_term(untrimmed: Str) -> Term? {
  text = untrimmed.trim()
  if not fraction.starts_with_number(text) { return none }
  var ends = List<Size>()
  for (at, char) in unicode.char_indices(text) {
    is_slash_after_unit =
      char == '/' and number_and_unit(text[..at]) is some((_, unit)) and unit.is_volume_or_weight()
    if char == ' ' or is_slash_after_unit or joint_at(text[at..]) is not none { ends.push(at) }
    if ends.size == longest_term_words { break }
  }

  if ends.size < longest_term_words { ends.push(text.size) }
  for end in ends.reversed() {
    (number, unit) = number_and_unit(text[..end]) else continue
    return Term { number, unit, rest: text[end..] }
  }

  none
}

// Reads text such as "1 1/2 cups", "250g" or "3", with nothing after it.
fn number_and_unit(text: Str) -> (Fraction, Amount)? {
  var words = spaced(fraction.unhyphenated(text).lower_ascii())
    .replace("fl oz", "floz")
    .words()
    .map(word => Text(word))
  var quantity = try Fraction.parse(try words.first())
  _ = words.remove(0)

  // Only a proper fraction can follow a whole number, so "2 14 oz" and "2 0.5 l" aren't sums.
  if words.first() is some(word) and not word.has('.') and Fraction.parse(word) is some(part) {
    if not quantity.is_whole() or not part.is_below_one() { return none }
    quantity = quantity.plus(part)
    _ = words.remove(0)
  }

  match words {
    [] => (quantity, Amount { quantity: Fraction(1), measure: :count })
    [word] => (quantity, try one(word.trim_suffix(".")))
    else => none
  }
}

// Puts a space between a number and a unit that touches it.
fn spaced(text: Str) -> Text {
  at = text.find_in(ascii_set("abcdefghijklmnopqrstuvwxyz")) else return text
  "{text[..at]} {text[at..]}"
}

// One of the unit that this word names.
fn one(word: Str) -> Amount? {
  if Unit.all.first_where(unit => unit.spellings.words().has(word)) is some(unit) {
    return Amount { quantity: Fraction(unit.size), measure: unit.measure }
  }

  (singular, _) = try pieces.first_where(((singular, plural)) => word == singular or word == plural)
  Amount { quantity: Fraction(1), measure: :piece(singular) }
}

// Writes it exactly, in units that a cook can measure, as in "1 1/4 cups + 2 tsp".
pub fn Amount.text(self) -> Text {
  match @measure {
    :us_volume => in_cups_and_spoons(@quantity)
    :us_weight => in_pounds_and_ounces(@quantity)
    :metric_volume => in_metric(@quantity, "ml", "l")
    :metric_weight => in_metric(@quantity, "g", "kg")
    :count => @quantity.text()
    :piece(singular) => {
      (_, plural) = pieces.first_where(piece => piece.0 == singular) else panic("a known piece")
      "{@quantity.text()} {if @quantity.is_above_one() { plural } else { singular }}"
    }
  }
}

pub fn Amount.text_with_name(self, name: Str) -> Text { with_name(@text(), name) }

// Puts a name after an amount, with "of" where they'd be misread, as in "2 lb of 4 oz steaks"
// or "1 1/2 of 1/2-inch sticks".
pub fn with_name(written: Str, name: Str) -> Text {
  line = "{written} {name}"
  is_unclear = is_stuck(name) and Amount.parse(written)?.measure == :count
  if read_with_name(line) is some((:amount(_), read)) and read == name and not is_unclear {
    line
  } else {
    "{written} of {name}"
  }
}

fn is_multiple(quantity: Fraction, step: Fraction) -> Bool { quantity.split(step).1 is none }

fn in_cups_and_spoons(teaspoons: Fraction) -> Text {
  cup = Fraction(Unit.cup.size)
  step = cup.over(Fraction(if is_multiple(teaspoons, cup.over(Fraction(3))) { 3 } else { 4 }))
  (large, rest) = teaspoons.split(step)
  var parts = List<Text>()
  if large is some(part) {
    cups = part.over(cup)
    parts.push("{cups.text()} {if cups.is_above_one() { "cups" } else { "cup" }}")
  }

  if rest is some(part) { parts.push(in_spoons(part)) }
  parts.join(" + ")
}

fn in_spoons(teaspoons: Fraction) -> Text {
  tablespoon = Fraction(Unit.tablespoon.size)
  tablespoons = teaspoons.over(tablespoon)
  if tablespoons.is_above_one() and is_multiple(tablespoons, Fraction(1, 2)) {
    return "{tablespoons.text()} tbsp"
  }

  in_two_units(teaspoons, "tsp", tablespoon, "tbsp")
}

fn in_pounds_and_ounces(ounces: Fraction) -> Text {
  pound = Fraction(Unit.pound.size)
  pounds = ounces.over(pound)
  if pounds.is_above_one() and is_multiple(pounds, Fraction(1, 4)) { return "{pounds.text()} lb" }
  in_two_units(ounces, "oz", pound, "lb")
}

fn in_two_units(quantity: Fraction, small: Str, large_size: Fraction, large: Str) -> Text {
  (whole, rest) = quantity.split(large_size)
  var parts = List<Text>()
  if whole is some(part) { parts.push("{part.over(large_size).text()} {large}") }
  if rest is some(part) { parts.push("{part.text()} {small}") }
  parts.join(" + ")
}

fn in_metric(quantity: Fraction, small: Str, large: Str) -> Text {
  thousands = quantity.over(Fraction(1000))
  is_round = thousands.split(Fraction(1)).0 is not none and is_multiple(thousands, Fraction(1, 4))
  if is_round { "{thousands.text()} {large}" } else { "{quantity.text()} {small}" }
}
