// Reads the [Recipe: NAME] and [Substitutions] sections.
import ../amount { Amount, Reading, read_start, read_with_name }
import ../fraction { starts_with_number }
import ../name { Name }
import ../recipes { Cookbook, Line, Recipe }
import ../substitution { Substitution }
import ./leftovers
import ./outline { Row, Section }

// Reads text such as "2 cups of flour, sifted", or "salt" for an amount that's left to the cook.
pub fn read_line(row: Row, text: Str, book: Cookbook) -> Line {
  (before, after) = text.cut(',')
  note = (after else "").trim()
  if recipe_line(before, book) is some(line) { return Line { ..line, note } }
  line = ingredient_line(row, before)
  if leftovers.flaw_in(line) is some(flaw) { fail row.mistake(flaw.message) }
  Line { ..line, note }
}

fn ingredient_line(row: Row, text: Str) -> Line {
  if read_with_name(text) is some((reading, name)) {
    return Line { item: Name.typed(name), amount: accepted(row, reading) }
  }

  // "↉" is the one-character fraction that's zero.
  first = text.words().first() else fail row.mistake("a name is missing")
  if starts_with_number(first) or first == "↉" {
    fail row.mistake(`expected an amount above zero and then a name, as in "1 1/2 cups flour"`)
  }

  Line { item: Name.typed(text), amount: none }
}

// The longest name of a recipe is tried first, since "1 Pound cake" isn't a pound of cake.
fn recipe_line(text: Str, book: Cookbook) -> Line? {
  words = text.words().list()
  for start in 0..words.size {
    item = Name.typed(words[start..].join(" "))
    if not book.is_recipe(item) { continue }
    amount = Amount.parse(words[..start].join(" "))
    if start == 0 or amount is not none { return Line { item, amount } }
  }

  none
}

fn accepted(row: Row, reading: Reading) -> Amount {
  match reading {
    :amount(amount) => amount
    :flawed(flaw) => fail row.mistake(flaw.message)
  }
}

// When the cook writes a recipe's name with no amount, she means one batch.
pub fn measured(row: Row, line: Line, book: Cookbook) -> Line {
  if book.measured(line) is some(converted) { return converted }
  recipe = book.recipes.get(line.item) else panic("only a recipe's line can fail to convert")
  if line.amount is none { return Line { ..line, amount: recipe.makes } }
  fail row.mistake(
    "{recipe.title} makes {recipe.makes.text()}, so ask for it in a unit like that, or in batches"
  )
}

pub fn read_servings(row: Row, text: Str) -> Amount {
  some(Amount { quantity, measure: :count }) =
    Amount.parse(text) else fail row.mistake("expected a number above zero")
  Amount.servings(quantity)
}

// Reads an amount with nothing after it.
pub fn read_amount(row: Row, text: Str) -> Amount {
  some((reading, "")) =
    read_start(text) else fail row.mistake(`expected an amount, such as "2 cups" or "24"`)
  accepted(row, reading)
}

pub fn read_cookbook(sections: [Section]) -> Cookbook {
  // A recipe may use one that's further down, so what each makes is read before any lines.
  var book = Cookbook {}
  for section in sections {
    name = Name.typed(section.title)
    if book.is_recipe(name) { fail section.heading.mistake("another recipe has this name") }
    if section.title.contains(",") { fail section.heading.mistake("a name can't have a comma") }
    recipe = Recipe { title: section.title, makes: read_yield(section), lines: [] }
    book.recipes[name] = Frozen.of(recipe)
  }

  for section in sections {
    recipe = read_recipe(section, book)
    book.recipes[Name.typed(section.title)] = Frozen.of(recipe)
  }

  if book.cooking_order(book.recipes.keys()) is :cycle(names) {
    section = sections.first_where(each => Name.typed(each.title) == names[0])
      else panic("every recipe has a section")
    path = (names + [names[0]]).map(name => book.title(name)).join(" › ")
    fail section.heading.mistake("a recipe can't contain itself: {path}")
  }

  book
}

fn read_yield(section: Section) -> Amount {
  var yields = List<Amount>()
  for row in section.rows {
    if row.text.starts_with("-") or row.text.starts_with(">") { continue }

    // Other text isn't taken for the method, since a forgotten dash would hide an ingredient.
    yields.push(match row.setting() {
      some(("serves", value)) => read_servings(row, value)
      some(("makes", value)) => read_amount(row, value)
      else => fail row.mistake(`expected "- ingredient", "> step", "serves:" or "makes:"`)
    })
  }

  [only] = yields else fail section.heading.mistake(`a recipe needs one "serves:" or "makes:"`)
  only
}

fn read_recipe(section: Section, book: Cookbook) -> Recipe {
  var recipe = Recipe { title: section.title, makes: read_yield(section), lines: [] }
  for row in section.rows {
    if row.text.strip_prefix(">") is some(step) { recipe.method.push(step.trim()) }
    if row.text.strip_prefix("-") is some(text) {
      recipe.lines.push(measured(row, read_line(row, text, book), book))
    }
  }

  if recipe.lines.is_empty() {
    fail section.heading.mistake("this recipe has no ingredients")
  }

  recipe
}

const substitution_forms = `write "butter = margarine", or give every part an amount, as in `
  + `"1 cup buttermilk = 1 cup soy milk + 1 tbsp vinegar"`

pub fn read_substitution(row: Row, book: Cookbook) -> Substitution {
  [left, right] = row.text.split('=').list() else fail row.mistake(substitution_forms)
  if row.text.contains(",") {
    fail row.mistake("put each substitution on a line of its own")
  }

  target = read_line(row, left, book)
  parts = split_parts(right).map(part => read_line(row, part, book))
  if target.amount is none {
    [Line { amount: none, .. }] = parts else fail row.mistake(substitution_forms)
    return Substitution { wording: row.text, target, parts }
  }

  if parts.any(part => part.amount is none) { fail row.mistake(substitution_forms) }
  Substitution {
    wording: row.text,
    target: measured(row, target, book),
    parts: parts.map(part => measured(row, part, book)),
  }
}

// Splits at each "+" that follows a name. One that's inside an amount belongs to it.
fn split_parts(text: Str) -> List<Str> {
  var parts = List<Str>(), rest = text.trim()
  loop {
    (_, some(next)) = from_name(rest).cut('+') else break
    parts.push(rest[..rest.size - next.size - 1])
    rest = next
  }

  parts.push(rest)
  parts
}

// Skips the amount that the text begins with, if it has one.
fn from_name(text: Str) -> Str {
  (reading, rest) = read_start(text) else return text

  // Cloves are a unit, but in "2 cloves + 1 tsp cinnamon" they're the spice.
  is_spice = reading is :flawed(_) and Amount.parse(text.cut('+').0)?.is_cloves() == true
  if is_spice { text } else { rest }
}
