// Everything that the cook supplies, as read from kitchen.txt.
import ./household { Household, Label }
import ./kitchen/outline { Row, rows_on }
import ./kitchen/practice
import ./name { Name }

pub data Kitchen { household: Household, labels: Map<Name, Label> }

// Fails with the first mistake that it finds.
pub fn Kitchen.parse(text: Str) -> Kitchen {
  sections = outline.sections(text)
  household = practice.read_household(rows_on(:household, sections))
  Kitchen { household, labels: read_labels(rows_on(:labels, sections), household) }
}

fn read_labels(rows: [Row], household: Household) -> Map<Name, Label> {
  var labels = Map<Name, Label>()
  for row in rows {
    (ingredients, label) = practice.read_labels(row, household)
    for ingredient in ingredients {
      if labels.has(ingredient) { fail row.mistake("\"{ingredient}\" already has a label") }
      labels[ingredient] = label
    }
  }

  labels
}
