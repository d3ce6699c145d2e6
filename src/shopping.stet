// Adds up the ingredients of some meals' adapted recipes.
import ./amount { Amount, Measure }
import ./batches { Batch, BatchId, Portion }
import ./fraction { Fraction, Ratio, ratio_sum }
import ./menu { Meal }
import ./name { Name }
import ./recipes { Line }

// It has an amount for each measure that the recipes use. `is_as_needed` says that some recipe
// uses it with no amount.
pub data Purchase { ingredient: Name, amounts: List<Amount> = [], is_as_needed: Bool = false }

pub fn Purchase.is_nothing(self) -> Bool { @amounts.is_empty() and not @is_as_needed }

// Each of its amounts is the exact sum of the lines in that measure, and it has no measure twice.
spec fn Purchase.is_exact(self, lines: [Line]) -> Bool {
  every at, amount in @amounts {
    exact_total(lines, (@ingredient, amount.measure)) is some(total)
      and amount.quantity.is_exactly(total)
      and every earlier in 0..at { @amounts[earlier].measure != amount.measure }
  }
}

// Some line has its ingredient, and it's "as needed" only if one of those has no amount.
spec fn Purchase.is_wanted(self, lines: [Line]) -> Bool {
  any line in lines {
    line.item == @ingredient and (line.amount is none or not @is_as_needed)
  }
}

spec fn Purchase.has_measure(self, measure: Measure) -> Bool {
  any amount in @amounts { amount.measure == measure }
}

spec fn Purchase.covers(self, line: Line) -> Bool {
  @ingredient == line.item
    and if line.amount is some(amount) { @has_measure(amount.measure) } else { @is_as_needed }
}

// The purchases are the exact sum of the lines, with none left off, added or listed twice.
pub spec fn is_sum_of(purchases: [Purchase], lines: [Line]) -> Bool {
  every purchase in purchases { purchase.is_exact(lines) and purchase.is_wanted(lines) }
    and every line in lines {
      any purchase in purchases { purchase.covers(line) }
    }
    and every at, purchase in purchases {
      every earlier in 0..at { purchases[earlier].ingredient != purchase.ingredient }
    }
}

pub spec fn is_in_a_meal(meals: [Meal], ingredient: Name) -> Bool {
  any meal in meals { batches.is_in_a_dish(meal.dishes, ingredient) }
}

spec fn has_item(lines: [Line], item: Name) -> Bool {
  any line in lines { line.item == item }
}

// What one trip's meals need, sorted by name. trips.for_meals works out from this what to buy.
pub fn needs(meals: [Meal]) -> List<Purchase> {
  claim is_sum_of(result, ingredient_lines(meals))

  // It has every ingredient that any dish has, at any depth, and no other.
  claim every ingredient: Name {
    (any purchase in result { purchase.ingredient == ingredient })
      == is_in_a_meal(meals, ingredient)
  }

  added_up(lines_to_buy(meals))
}

fn added_up(lines: [Line]) -> List<Purchase> {
  claim is_sum_of(result, lines)

  var purchases = unmeasured(lines)
  spec blank = purchases
  sums = totals(lines)
  for key, quantity in sums {
    invariant every name: Name {
      purchases.get(name)?.is_as_needed == blank.get(name)?.is_as_needed
    }

    invariant every name, purchase in purchases {
      purchase.ingredient == name and purchase.is_exact(lines)
    }

    invariant every name, purchase in purchases {
      every measure: Measure {
        purchase.has_measure(measure)
          == (sums.has((name, measure)) and not _rest.has((name, measure)))
      }
    }

    (ingredient, measure) = key
    purchases[ingredient].amounts.push(Amount { quantity, measure })
  }

  prove every line in lines {
    purchases.get(line.item) is some(purchase) and purchase.covers(line)
  }

  prove every _, purchase in purchases { purchase.is_wanted(lines) }
  found = purchases.values()
  prove is_sum_of(found, lines)
  found.sorted_by(purchase => "{purchase.ingredient}")
}

// A purchase for each ingredient, with no amounts yet.
fn unmeasured(lines: [Line]) -> Map<Name, Purchase> {
  claim every name, purchase in result {
    purchase.ingredient == name and purchase.amounts.is_empty() and purchase.is_wanted(lines)
  }

  claim every line in lines {
    result.get(line.item) is some(purchase) and (line.amount is not none or purchase.is_as_needed)
  }

  var purchases = Map<Name, Purchase>()
  for line in lines {
    edit purchase = purchases.get_or_insert(line.item, Purchase { ingredient: line.item })
    if line.amount is none { purchase.is_as_needed = true }
  }

  purchases
}

// It's optional so that a proof can call it for each meal.
fn cooked_for(meal: Meal) -> Map<BatchId, Batch>? { batches.of_meal(meal) }

spec fn ingredients_among(portions: [Portion]) -> [Line] {
  portions.filter(portion => portion.made_in is none).map(portion => portion.line)
}

// Each line of each meal's batches that isn't made in another batch, once.
pub spec fn ingredient_lines(meals: [Meal]) -> [Line] {
  last = meals.last() else return []
  before = ingredient_lines(meals[..meals.size - 1])
  if cooked_for(last) is some(cooked) {
    before + ingredients_among(batches.portions_of(cooked))
  } else {
    before
  }
}

// These are the very lines that the adapted recipes show.
fn lines_to_buy(meals: [Meal]) -> List<Line> {
  claim result == ingredient_lines(meals)
  claim every item: Name { has_item(result, item) == is_in_a_meal(meals, item) }

  var lines = List<Line>()
  for meal in meals { add_ingredients(edit lines, batches.of_meal(meal)) }

  lines
}

fn add_ingredients(edit lines: List<Line>, cooked: Map<BatchId, Batch>) {
  claim lines == old lines + ingredients_among(batches.portions_of(cooked))
  claim every item: Name {
    has_item(lines, item) == (has_item(old lines, item) or batches.buys(cooked, item))
  }

  for _, batch in cooked {
    spec before = lines
    for at, portion in batch.portions {
      invariant lines == before + ingredients_among(batch.portions[..at])

      if portion.made_in is none { lines.push(portion.line) }
    }
  }
}

// The sum of the lines that have this ingredient in this measure, by school arithmetic. It's none
// if no line does.
spec fn exact_total(lines: [Line], key: (Name, Measure)) -> Ratio? {
  claim if result is some(total) { total.below > 0 }
  claim every line in lines {
    if line.amount is some(amount) and (line.item, amount.measure) == key { result is not none }
  }

  last = lines.last() else return none
  before = exact_total(lines[..lines.size - 1], key)
  amount = last.amount else return before
  if (last.item, amount.measure) != key { return before }
  if before is some(total) {
    ratio_sum(total, amount.quantity.ratio())
  } else {
    amount.quantity.ratio()
  }
}

spec fn adds_up(sums: Map<(Name, Measure), Fraction>, lines: [Line], key: (Name, Measure)) -> Bool {
  match exact_total(lines, key) {
    some(total) => sums.get(key) is some(sum) and sum.is_exactly(total)
    none => not sums.has(key)
  }
}

fn totals(lines: [Line]) -> Map<(Name, Measure), Fraction> {
  claim every key: (Name, Measure) { adds_up(result, lines, key) }

  var sums = Map<(Name, Measure), Fraction>()
  for at, line in lines {
    amount = line.amount else continue
    key = (line.item, amount.measure)
    if sums.get(key) is some(sum) {
      next = sum.plus(amount.quantity)
      proof if exact_total(lines[..at], key) is some(so_far) {
        fraction.total_stays_exact(sum, so_far, amount.quantity, next)
      }

      sums[key] = next
    } else {
      sums[key] = amount.quantity
    }
  }

  sums
}
