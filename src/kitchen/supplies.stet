// Reads the [Equivalents], [Pantry] and [Packages] sections.
import ../amount { Amount }
import ../equivalents { Equivalents }
import ../name { Name }
import ../recipes { Cookbook }
import ../supply { Package, Supply }
import ./lines { read_amount }
import ./outline { Row, Section }

// `known` is every name in the rest of the kitchen.
pub fn read_supplies(sections: [Section], known: Set<Name>, book: Cookbook) -> Map<Name, Supply> {
  var supplies = Map<Name, Supply>()
  for section in sections {
    if section.topic is not :equivalents | :pantry | :packages { continue }
    for row in section.rows {
      (ingredients, value) = split_row(row, known, book)
      for ingredient in ingredients {
        edit supply = supplies.get_or_insert(ingredient, Supply {})
        match section.topic {
          :equivalents if not supply.equivalents.amounts.is_empty() =>
            fail row.mistake("\"{ingredient}\" already has equivalents, so put them on one line")
          :equivalents => supply.equivalents = read_equivalents(row, value)
          :packages if supply.package is not none =>
            fail row.mistake("\"{ingredient}\" already has a package size")
          :packages => supply.package = Package { size: read_amount(row, value), wording: value }
          else => add_to_pantry(edit supply, row, without_name(value, ingredient))
        }
      }
    }
  }

  supplies
}

// The ingredients that a row names, and what it says of each.
fn split_row(row: Row, known: Set<Name>, book: Cookbook) -> (Set<Name>, Text) {
  (before, value) =
    row.setting() else fail row.mistake(`expected names and then a colon, as in "salt, water:"`)
  names = row.names(before)
  for name in names {
    if book.is_recipe(name) {
      fail row.mistake("\"{book.title(name)}\" is a recipe, so name its ingredients instead")
    }

    if not known.has(name) {
      fail row.mistake("no label, substitution or recipe line has \"{name}\"")
    }
  }

  (Set.of(names), value)
}

fn read_equivalents(row: Row, text: Str) -> Equivalents {
  if not text.has('=') {
    fail row.mistake(`expected two or more equal amounts, as in "1 stick = 8 tbsp"`)
  }

  var amounts = List<Amount>()
  for part in text.split('=') {
    amount = read_amount(row, part)
    if amounts.any(other => other.measure == amount.measure) {
      fail row.mistake("two of these amounts have units that already convert")
    }

    amounts.push(amount)
  }

  Equivalents { amounts }
}

// The list may write a count as "2 × 12 eggs", and that has to be read back.
fn without_name(text: Str, ingredient: Name) -> Text {
  lower = text.lower_ascii()
  lower.strip_suffix(" {ingredient}")?.trim_suffix(" of") else text
}

// Reads text such as "plenty", "1 lb" or "2 × 1 lb".
fn add_to_pantry(edit supply: Supply, row: Row, text: Str) {
  match text.lower_ascii().replace("×", "x").split('x').list() {
    ["plenty"] => supply.is_plenty = true
    [count, size] if Amount.parse(count) is some(Amount { quantity, measure: :count }) =>
      supply.pantry.push(read_amount(row, size).times(quantity))
    else => supply.pantry.push(read_amount(row, text))
  }
}
