// Everything that the cook supplies, as read from kitchen.txt.
import ./household { Household, Label }
import ./kitchen/cooking
import ./kitchen/meals
import ./kitchen/outline { Row, rows_on }
import ./kitchen/practice
import ./menu { Meal }
import ./name { Name }
import ./recipes { Cookbook }
import ./substitution { Refusal, Substitution }

pub data Kitchen {
  household: Household,
  labels: Map<Name, Label>,
  book: Cookbook,
  substitutions: List<Substitution>,
  meals: List<Meal>,
}

// Fails with the first mistake that it finds.
pub fn Kitchen.parse(text: Str) -> Kitchen {
  sections = outline.sections(text)
  household = practice.read_household(rows_on(:household, sections))
  book = cooking.read_cookbook(sections.filter(section => section.topic is :recipe))
  Kitchen {
    household,
    labels: read_labels(rows_on(:labels, sections), household, book),
    substitutions: rows_on(:substitutions, sections)
      .map(row => cooking.read_substitution(row, book)),
    meals: meals.read_meals(sections.filter(section => section.topic is :meal), household, book),
    book,
  }
}

pub fn Kitchen.substitution(self, wording: Str) -> read Substitution {
  @substitutions.first_where(each => each.wording == wording) else fail Refusal.not_there
}

fn read_labels(rows: [Row], household: Household, book: Cookbook) -> Map<Name, Label> {
  var labels = Map<Name, Label>()
  for row in rows {
    (ingredients, label) = practice.read_labels(row, household)
    for ingredient in ingredients {
      if labels.has(ingredient) { fail row.mistake("\"{ingredient}\" already has a label") }
      if book.is_recipe(ingredient) {
        fail row.mistake("\"{ingredient}\" is a recipe, so its ingredients decide what it is")
      }

      labels[ingredient] = label
    }
  }

  labels
}
