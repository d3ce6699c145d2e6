// Reads an amount as a cook types it, or says why it's refused.
part of amount

// Why something that's written like an amount isn't one.
pub table Flaw   | message: Str {
  range          | "expected an amount, but this is a range, so choose one amount"
  unlike_units   | "amounts can be added only if they have units that convert"
  side_by_side   | `put "+" between these amounts, or "of" if the second is part of the name`
  stuck_fraction | `write "1 1/2 cups", or "1 of 1/2-inch" if the fraction is part of the name`
  and_more       | `"and" can't follow an amount, so write all of it as in "1 1/2 cups"`
}

pub type Reading = amount(Amount) | flawed(Flaw)

// Reads text such as "1 cup + 2 tbsp", "250g" or "3", with nothing after it.
pub fn Amount.parse(text: Str) -> Amount? {
  (:amount(amount), "") = try read_start(text) else return none
  amount
}

// Reads all of the amount that the text begins with, and returns what follows it.
pub fn read_start(text: Str) -> (Reading, Str)? {
  phrase = try first_phrase(text)
  (phrase.reading(), phrase.rest)
}

// This is where an amount is accepted or refused. The order matters: the hyphen in "1-1/2c" looks
// like a range's, and a range's ends needn't both have a unit.
fn Phrase.reading(self) -> Reading {
  if @terms[0].is_before_stuck_fraction() { return :flawed(:stuck_fraction) }
  if @joints.has(:range) { return :flawed(:range) }
  if @joints.has(:unmarked) { return :flawed(:side_by_side) }
  if @joints.has(:sum) and not @has_like_units() { return :flawed(:unlike_units) }
  if starts_with_and(@rest) { return :flawed(:and_more) }

  var total = @terms[0].amount()
  for term in @terms[1..] { total = total.plus(term.amount()) }
  :amount(total)
}

// As the 1 of "1 1/2c" is. The fraction may be the rest of the number, or begin a name.
fn Term.is_before_stuck_fraction(self) -> Bool {
  next = fraction.after_hyphen(@rest) else @rest.trim_start()
  @unit.measure is :count and @number.is_whole() and starts_with_stuck_fraction(next)
}

// A fraction is stuck if it touches something other than a unit, as in "1/2-inch".
pub fn starts_with_stuck_fraction(text: Str) -> Bool {
  fraction.at_start(text) is not none and first_term(text) is none
}

// Every number has a unit, and they all convert.
fn Phrase.has_like_units(self) -> Bool {
  measure = @terms[0].unit.measure
  measure is not :count
    and not @is_unfinished()
    and @terms.all(term => term.unit.measure == measure)
}

fn starts_with_and(text: Str) -> Bool {
  (word, _) = unicode.split_prefix_where(text, unicode.is_letter)
  word.equals_no_case_ascii("and") or text.starts_with("&")
}
