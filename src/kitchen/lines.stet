// Reads a line such as "2 cups of flour, sifted", in a recipe, a meal or a substitution. This is
// where one is accepted or refused, apart from what its note lists, which notes.stet checks.
import ../amount { Amount, Reading, read_start, starts_with_stuck_fraction }
import ../fraction
import ../name { Name }
import ../recipes { Cookbook, Line }
import ./outline { Row }

// Why a line is refused, other than for a flaw in its amount.
table Fault      | message: Str {
  no_name        | "a name is missing"
  bad_start      | `expected an amount above zero and then a name, as in "1 1/2 cups flour"`
  fraction_slash | `type this fraction again, with an ordinary "/"`
  second_amount  | "only the first amount would be rescaled, so give each line one amount"
}

// A line with no amount, such as "salt", leaves that to the cook.
pub fn read_line(row: Row, text: Str, book: Cookbook) -> Line {
  (before, note) = text.cut(',')
  line = recipe_line(before, book) else ingredient_line(row, before)
  Line { ..line, note: (note else "").trim() }
}

// The longest name of a recipe is tried first, since "1 Pound cake" isn't a pound of cake.
fn recipe_line(text: Str, book: Cookbook) -> Line? {
  words = text.words().list()
  for start in 0..words.size {
    item = Name.typed(words[start..].join(" "))
    if not book.is_recipe(item) { continue }
    amount = Amount.parse(words[..start].join(" "))
    if start == 0 or amount is not none { return Line { item, amount } }
  }

  none
}

fn ingredient_line(row: Row, text: Str) -> Line {
  line = match amount_and_name(text) {
    some((reading, name)) => Line { item: Name.typed(name), amount: accepted(row, reading) }
    none if text.is_blank() => fail row.mistake(Fault.no_name.message)
    none if fraction.starts_like_number(text) => fail row.mistake(Fault.bad_start.message)
    none => Line { item: Name.typed(text), amount: none }
  }

  name = "{line.item}"
  if has_fraction_slash(name) { fail row.mistake(Fault.fraction_slash.message) }
  if has_second_amount(name, line.amount) { fail row.mistake(Fault.second_amount.message) }
  line
}

fn accepted(row: Row, reading: Reading) -> Amount {
  match reading {
    :amount(amount) => amount
    :flawed(flaw) => fail row.mistake(flaw.message)
  }
}

// When the cook writes a recipe's name with no amount, she means one batch.
pub fn measured(row: Row, line: Line, book: Cookbook) -> Line {
  if book.measured(line) is some(converted) { return converted }
  recipe = book.recipes.get(line.item) else panic("only a recipe's line can fail to convert")
  if line.amount is none { return Line { ..line, amount: recipe.makes } }
  fail row.mistake(
    "{recipe.title} makes {recipe.makes.text()}, so ask for it in a unit like that, or in batches"
  )
}

pub fn read_servings(row: Row, text: Str) -> Amount {
  some(Amount { quantity, measure: :count }) =
    Amount.parse(text) else fail row.mistake("expected a number above zero")
  Amount.servings(quantity)
}

// Reads an amount with nothing after it.
pub fn read_amount(row: Row, text: Str) -> Amount {
  some((reading, "")) =
    read_start(text) else fail row.mistake(`expected an amount, such as "2 cups" or "24"`)
  accepted(row, reading)
}

// Reads text such as "2 cups of flour". It's none if the amount or the name is missing.
fn amount_and_name(text: Str) -> (Reading, Str)? {
  (reading, rest) = try read_start(text)
  (first, after) = rest.cut(' ')
  name = if first.equals_no_case_ascii("of") { after else "" } else { rest }
  if name.is_empty() and reading is :amount(found) { return unit_as_name(text, found) }
  (reading, name)
}

// In "3 cloves", what looked like a unit is the name. The end of "1 1/2" isn't one.
fn unit_as_name(text: Str, found: Amount) -> (Reading, Str)? {
  from text

  if found.is_volume_or_weight() { return none }
  (number, piece) = text.trim().cut_last(' ')
  count = try Amount.parse(number)
  is_all_of_it = count.measure is :count and count.quantity == found.quantity
  if is_all_of_it { (Reading.amount(count), try piece) } else { none }
}

// "2 cloves + 1 tsp cinnamon" can't be a sum, so its first part is the spice, for `unit_as_name` to
// read. No other unit is a food, so "1 stick + 2 tbsp butter" is left whole, to be refused.
fn starts_with_spice(text: Str, reading: Reading) -> Bool {
  reading is :flawed(_) and Amount.parse(text.cut('+').0)?.is_cloves() == true
}

// Splits a substitute into its lines, at each "+" that follows a name. One that's inside an amount
// belongs to it.
pub fn split_parts(text: Str) -> List<Str> {
  var parts = List<Str>(), rest = text.trim()
  loop {
    (_, some(next)) = after_amount(rest).cut('+') else break
    parts.push(rest[..rest.size - next.size - 1])
    rest = next
  }

  parts.push(rest)
  parts
}

fn after_amount(text: Str) -> Str {
  (reading, rest) = read_start(text) else return text
  if starts_with_spice(text, reading) { text } else { rest }
}

// Web pages write "1 1/2" with this slash, and it would be read as one of something.
fn has_fraction_slash(name: Str) -> Bool { name.cut(' ').0.contains("\u{2044}") }

// An amount that's left in a name wouldn't be rescaled. A name may still give the size of each
// piece, as in "2 cans (400 g/14 oz) tomatoes".
fn has_second_amount(name: Str, first: Amount?) -> Bool {
  is_restated = first?.is_volume_or_weight() == true and has_bracketed_amount(name)
  is_restated or has_joined_amount(name)
}

// As in "milk (240 ml)".
fn has_bracketed_amount(name: Str) -> Bool {
  name.split('(').list()[1..].any(rest => {
    inside = rest.cut(')').0.trim_prefix("about ")
    read_start(inside) is some((:amount(found), after))
      and found.measure is not :count
      and (after.is_empty() or after.starts_with("/"))
  })
}

// As in "eggs + 1 yolk". A joint that follows a size only continues that size.
fn has_joined_amount(name: Str) -> Bool {
  spaced = name.replace("+", " + ").replace("&", " & ").replace("(", " ")
  apart = spaced.words().map(fraction.unhyphenated).join(" ").replace("/", " / ")
  words = apart.words().list()
  for at, word in words {
    if word is not "+" | "&" | "/" | "and" | "or" | "plus" | "minus" | "less" { continue }
    next = words.get(at + 1) else continue
    if Amount.parse(next) is not none and not ends_with_size(words[..at]) { return true }
  }

  false
}

// As in "400g", "14 oz" or "8 fl oz".
fn ends_with_size(words: [Str]) -> Bool {
  [1, 2, 3].any(size => Amount.parse(words.last_items(size).join(" ")) is not none)
}

// Whether this amount and name would be misread with only a space between them, as "2 lb" and "4 oz
// steaks" would, or "1 1/2" and "1/2-inch sticks".
pub fn would_run_together(amount: Str, name: Str) -> Bool {
  line = "{amount} {name}"
  reads_back = amount_and_name(line) is some((:amount(_), read)) and read == name
  not reads_back or (starts_with_stuck_fraction(name) and Amount.parse(amount)?.measure == :count)
}
