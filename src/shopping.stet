// Adds up the ingredients of all the adapted recipes.
import ./amount { Amount, Measure }
import ./batches
import ./fraction { Fraction, Ratio, ratio_sum }
import ./menu { Meal }
import ./name { Name }
import ./recipes { Line }

// It has an amount for each measure that the recipes use. `is_as_needed` says that some recipe
// uses it with no amount.
pub data Purchase { ingredient: Name, amounts: List<Amount> = [], is_as_needed: Bool = false }

// One list for all the meals, sorted by name.
pub fn list(meals: [Meal]) -> List<Purchase> {
  lines = lines_to_buy(meals)
  var purchases = Map<Name, Purchase>()
  for line in lines {
    edit purchase = purchases.get_or_insert(line.item, Purchase { ingredient: line.item })
    if line.amount is none { purchase.is_as_needed = true }
  }

  for (ingredient, measure), quantity in totals(lines) {
    purchases[ingredient].amounts.push(Amount { quantity, measure })
  }

  purchases.values().sorted_by(purchase => "{purchase.ingredient}")
}

// These are the very lines that the adapted recipes show.
fn lines_to_buy(meals: [Meal]) -> List<Line> {
  var lines = List<Line>()
  for meal in meals {
    for _, batch in batches.of_meal(meal) {
      for portion in batch.portions {
        if portion.made_in is none { lines.push(portion.line) }
      }
    }
  }

  lines
}

// The sum of the lines that have this ingredient in this measure, by school arithmetic. It's none
// if no line does.
spec fn exact_total(lines: [Line], key: (Name, Measure)) -> Ratio? {
  claim if result is some(total) { total.below > 0 }

  last = lines.last() else return none
  before = exact_total(lines[..lines.size - 1], key)
  amount = last.amount else return before
  if (last.item, amount.measure) != key { return before }
  if before is some(total) {
    ratio_sum(total, amount.quantity.ratio())
  } else {
    amount.quantity.ratio()
  }
}

spec fn adds_up(sums: Map<(Name, Measure), Fraction>, lines: [Line], key: (Name, Measure)) -> Bool {
  match exact_total(lines, key) {
    some(total) => sums.get(key) is some(sum) and sum.is_exactly(total)
    none => not sums.has(key)
  }
}

fn totals(lines: [Line]) -> Map<(Name, Measure), Fraction> {
  claim every key: (Name, Measure) { adds_up(result, lines, key) }

  var sums = Map<(Name, Measure), Fraction>()
  for at, line in lines {
    invariant every each: (Name, Measure) { adds_up(sums, lines[..at], each) }

    amount = line.amount else continue
    key = (line.item, amount.measure)
    if sums.get(key) is some(sum) {
      next = sum.plus(amount.quantity)
      proof if exact_total(lines[..at], key) is some(so_far) {
        fraction.total_stays_exact(sum, so_far, amount.quantity, next)
      }

      sums[key] = next
    } else {
      sums[key] = amount.quantity
    }
  }

  sums
}
