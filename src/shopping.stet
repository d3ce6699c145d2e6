// Adds up the ingredients of all the adapted recipes.
import ./amount { Amount, Measure }
import ./batches
import ./fraction { Fraction }
import ./menu { Meal }
import ./name { Name }
import ./recipes { Line }

// It has an amount for each measure that the recipes use. `is_as_needed` says that some recipe
// uses it with no amount.
pub data Purchase { ingredient: Name, amounts: List<Amount> = [], is_as_needed: Bool = false }

// One list for all the meals, sorted by name.
pub fn list(meals: [Meal]) -> List<Purchase> {
  lines = lines_to_buy(meals)
  var purchases = Map<Name, Purchase>()
  for line in lines {
    edit purchase = purchases.get_or_insert(line.item, Purchase { ingredient: line.item })
    if line.amount is none { purchase.is_as_needed = true }
  }

  for (ingredient, measure), quantity in totals(lines) {
    purchases[ingredient].amounts.push(Amount { quantity, measure })
  }

  purchases.values().sorted_by(purchase => "{purchase.ingredient}")
}

// These are the very lines that the adapted recipes show.
fn lines_to_buy(meals: [Meal]) -> List<Line> {
  var lines = List<Line>()
  for meal in meals {
    for _, batch in batches.of_meal(meal) {
      for portion in batch.portions {
        if portion.made_in is none { lines.push(portion.line) }
      }
    }
  }

  lines
}

fn totals(lines: [Line]) -> Map<(Name, Measure), Fraction> {
  var sums = Map<(Name, Measure), Fraction>()
  for line in lines {
    amount = line.amount else continue
    key = (line.item, amount.measure)
    sums[key] = if sums.get(key) is some(sum) { sum.plus(amount.quantity) } else { amount.quantity }
  }

  sums
}
