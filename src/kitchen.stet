// Everything that the cook supplies, as read from kitchen.txt.
import ./household { Household, Label }
import ./kitchen/cooking
import ./kitchen/meals
import ./kitchen/notes { KnownNames }
import ./kitchen/outline { Row, rows_on }
import ./kitchen/practice
import ./kitchen/supplies
import ./menu { Meal }
import ./name { Name }
import ./recipes { Cookbook }
import ./substitution { Refusal, Substitution }
import ./supply { Supply }

pub data Kitchen {
  household: Household,
  labels: Map<Name, Label>,
  book: Cookbook,
  substitutions: List<Substitution>,
  meals: List<Meal>,
  supplies: Map<Name, Supply> = Map(),
}

// Fails with the first mistake that it finds.
pub fn Kitchen.parse(text: Str) -> Kitchen {
  sections = outline.sections(text)
  household = practice.read_household(rows_on(:household, sections))
  book = cooking.read_cookbook(sections.filter(section => section.topic is :recipe))
  var kitchen = Kitchen {
    household,
    labels: read_labels(rows_on(:labels, sections), household, book),
    substitutions: rows_on(:substitutions, sections)
      .map(row => cooking.read_substitution(row, book)),
    meals: meals.read_meals(sections.filter(section => section.topic is :meal), household, book),
    book,
  }

  names = kitchen.names()
  kitchen.supplies = supplies.read_supplies(sections, names, kitchen.book)
  for edit each in kitchen.substitutions {
    if kitchen.supplies.get(each.target.item) is some(supply) {
      each.equivalents = supply.equivalents
    }
  }

  kitchen.check_notes(rows_on(:recipe, sections), KnownNames(names))
  kitchen
}

// This comes last, since a note may list a name that's only known from further down.
fn Kitchen.check_notes(self, rows: [Row], known: KnownNames) {
  for row in rows {
    (_, some(note)) = (row.text.strip_prefix("-") else continue).cut(',') else continue
    name = known.first_listed(note) else continue
    fail row.mistake("the note lists \"{@book.title(name)}\", so give that a line of its own")
  }
}

// Every recipe, and every ingredient in a label, a substitution or a recipe's line.
fn Kitchen.names(self) -> Set<Name> {
  var names = Set.of(@labels.keys())
  for recipe, _ in @book.recipes { names.extend([recipe] + @book.parts(recipe)) }
  for each in @substitutions {
    names.extend([each.target.item] + each.parts.map(part => part.item))
  }

  names
}

pub fn Kitchen.substitution(self, wording: Str) -> read Substitution {
  @substitutions.first_where(each => each.wording == wording) else fail Refusal.not_there
}

fn read_labels(rows: [Row], household: Household, book: Cookbook) -> Map<Name, Label> {
  var labels = Map<Name, Label>()
  for row in rows {
    (ingredients, label) = practice.read_labels(row, household)
    for ingredient in ingredients {
      if labels.has(ingredient) { fail row.mistake("\"{ingredient}\" already has a label") }
      if book.is_recipe(ingredient) {
        fail row.mistake("\"{ingredient}\" is a recipe, so its ingredients decide what it is")
      }

      labels[ingredient] = label
    }
  }

  labels
}
