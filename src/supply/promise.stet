// What each row of the shopping list promises the cook: `is_need` and `is_right_errand`, which
// trips.for_meals claims of every errand. The rest of this file defines their words.
part of supply

// The need is exactly what's used, with nothing left off.
pub spec fn Supply.is_need(self, need: Purchase, used: Purchase) -> Bool {
  need.ingredient == used.ingredient
    and need.is_as_needed == used.is_as_needed
    and @are_totals(need.amounts, used.amounts)
}

// The errand says that she has just what the earlier ones left, and it buys just enough more.
pub spec fn Supply.is_right_errand(self, earlier: [Errand], errand: Errand) -> Bool {
  if @is_plenty { return errand.buy.is_nothing() }
  errand.buy.is_as_needed == errand.need.is_as_needed
    and @lists(errand)
    and every measure: Measure {
      if @is_listed(measure) {
        ratio_is_same(total_in(errand.have, measure), @left_by(earlier, measure))
          and @is_just_enough(
            errand.leaves(@left_by(earlier, measure), measure),
            errand.buy.amounts,
            measure,
          )
      }
    }
}

// `rest` is what's left in this measure once she has cooked. She isn't short, and of what she has
// just bought, less than a package is left, or none if it's loose.
spec fn Supply.is_just_enough(self, rest: Ratio, bought: [Amount], measure: Measure) -> Bool {
  rest.above >= 0 and every amount in bought {
    if amount.measure == measure {
      if @package?.size is some(size) and size.measure == measure {
        amount.quantity.is_multiple_of(size.quantity) and ratio_is_less(rest, size.quantity.ratio())
      } else {
        rest.above == 0
      }
    }
  }
}

// What these errands leave of the pantry, by school arithmetic.
spec fn Supply.left_by(self, errands: [Errand], measure: Measure) -> Ratio {
  claim result.below > 0

  last = errands.last() else return @worth(@pantry, measure)
  last.leaves(@left_by(errands[..errands.size - 1], measure), measure)
}

// What she had before in this measure, and what she buys, less what she cooks. It's negative if
// she's short.
spec fn Errand.leaves(self, before: Ratio, measure: Measure) -> Ratio {
  ratio_difference(
    ratio_sum(before, total_in(@buy.amounts, measure)),
    total_in(@need.amounts, measure),
  )
}

spec fn Supply.worth(self, amounts: [Amount], measure: Measure) -> Ratio {
  @equivalents.worth_of_all(amounts, measure)
}

// It's zero if none of the totals is in this measure.
spec fn total_in(totals: [Amount], measure: Measure) -> Ratio {
  claim result.above >= 0 and result.below > 0

  total = totals.first_where(each => each.measure == measure)
    else return Ratio { above: 0, below: 1 }
  total.quantity.ratio()
}

// Each amount converts to just one of the totals, which is the exact sum of those that do. A total
// that converts to the package is in its measure.
spec fn Supply.are_totals(self, totals: [Amount], amounts: [Amount]) -> Bool {
  every amount in amounts {
    any total in totals { @equivalents.links(amount.measure, total.measure) }
  }
    and every at, total in totals {
      total.quantity.is_exactly(@equivalents.worth_of_all(amounts, total.measure))
        and @suits_package(total.measure)
        and every earlier in 0..at {
          not @equivalents.links(totals[earlier].measure, total.measure)
        }
    }
}

spec fn Supply.suits_package(self, measure: Measure) -> Bool {
  size = @package?.size else return true
  measure == size.measure or not @equivalents.links(measure, size.measure)
}

spec fn Supply.lists(self, errand: Errand) -> Bool {
  @are_listed(errand.need.amounts) and @are_listed(errand.have) and @are_listed(errand.buy.amounts)
}

spec fn Supply.are_listed(self, totals: [Amount]) -> Bool {
  has_no_measure_twice(totals) and every total in totals { @is_listed(total.measure) }
}

// The list gives totals in this measure, and doesn't convert them to another.
spec fn Supply.is_listed(self, measure: Measure) -> Bool { @listed_measure(measure) == measure }

spec fn has_no_measure_twice(amounts: [Amount]) -> Bool {
  every at, amount in amounts {
    every earlier in 0..at { amounts[earlier].measure != amount.measure }
  }
}
