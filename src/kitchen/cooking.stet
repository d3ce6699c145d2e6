// Reads the [Recipe: NAME] and [Substitutions] sections.
import ../amount { Amount }
import ../name { Name }
import ../recipes { Cookbook, Line, Recipe }
import ../substitution { Substitution }
import ./lines { measured, read_amount, read_line, read_servings, split_parts }
import ./outline { Row, Section }

pub fn read_cookbook(sections: [Section]) -> Cookbook {
  // A recipe may use one that's further down, so what each makes is read before any lines.
  var book = Cookbook {}
  for section in sections {
    name = Name.typed(section.title)
    if book.is_recipe(name) { fail section.heading.mistake("another recipe has this name") }
    if section.title.contains(",") { fail section.heading.mistake("a name can't have a comma") }
    recipe = Recipe { title: section.title, makes: read_yield(section), lines: [] }
    book.recipes[name] = Frozen.of(recipe)
  }

  for section in sections {
    recipe = read_recipe(section, book)
    book.recipes[Name.typed(section.title)] = Frozen.of(recipe)
  }

  if book.cooking_order(book.recipes.keys()) is :cycle(names) {
    section = sections.first_where(each => Name.typed(each.title) == names[0])
      else panic("every recipe has a section")
    path = (names + [names[0]]).map(name => book.title(name)).join(" › ")
    fail section.heading.mistake("a recipe can't contain itself: {path}")
  }

  book
}

fn read_yield(section: Section) -> Amount {
  var yields = List<Amount>()
  for row in section.rows {
    if row.text.starts_with("-") or row.text.starts_with(">") { continue }

    // Other text isn't taken for the method, since a forgotten dash would hide an ingredient.
    yields.push(match row.setting() {
      some(("serves", value)) => read_servings(row, value)
      some(("makes", value)) => read_amount(row, value)
      else => fail row.mistake(`expected "- ingredient", "> step", "serves:" or "makes:"`)
    })
  }

  [only] = yields else fail section.heading.mistake(`a recipe needs one "serves:" or "makes:"`)
  only
}

fn read_recipe(section: Section, book: Cookbook) -> Recipe {
  var recipe = Recipe { title: section.title, makes: read_yield(section), lines: [] }
  for row in section.rows {
    if row.text.strip_prefix(">") is some(step) { recipe.method.push(step.trim()) }
    if row.text.strip_prefix("-") is some(text) {
      recipe.lines.push(measured(row, read_line(row, text, book), book))
    }
  }

  if recipe.lines.is_empty() {
    fail section.heading.mistake("this recipe has no ingredients")
  }

  recipe
}

const substitution_forms = `write "butter = margarine", or give every part an amount, as in `
  + `"1 cup buttermilk = 1 cup soy milk + 1 tbsp vinegar"`

pub fn read_substitution(row: Row, book: Cookbook) -> Substitution {
  [left, right] = row.text.split('=').list() else fail row.mistake(substitution_forms)
  if row.text.contains(",") {
    fail row.mistake("put each substitution on a line of its own")
  }

  target = read_line(row, left, book)
  parts = split_parts(right).map(part => read_line(row, part, book))
  if target.amount is none {
    [Line { amount: none, .. }] = parts else fail row.mistake(substitution_forms)
    return Substitution { wording: row.text, target, parts }
  }

  if parts.any(part => part.amount is none) { fail row.mistake(substitution_forms) }
  Substitution {
    wording: row.text,
    target: measured(row, target, book),
    parts: parts.map(part => measured(row, part, book)),
  }
}
