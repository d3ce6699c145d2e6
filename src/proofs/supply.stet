// The steps from one errand to the promise in supply/promise.stet. `carries_over` is the last of
// them.
part of supply

// The stock is just what these errands leave of the pantry.
pub spec fn Supply.is_left_by(self, stock: [Amount], errands: [Errand]) -> Bool {
  every measure: Measure {
    if @is_listed(measure) and not @is_plenty {
      ratio_is_same(@worth(stock, measure), @left_by(errands, measure))
    }
  }
}

// The errand buys just enough for the stock that she had before, and leaves the one after, with
// nothing lost or made up.
pub spec fn Supply.is_step(self, before: [Amount], errand: Errand, after: [Amount]) -> Bool {
  @lists(errand)
    and @are_totals(errand.have, before)
    and @are_just_enough(before, errand.buy.amounts, errand.need.amounts)
    and errand.buy.is_as_needed == (errand.need.is_as_needed and not @is_plenty)
    and every measure: Measure {
      if @is_listed(measure) and not @is_plenty {
        ratio_is_same(@worth(after, measure), errand.leaves(@worth(before, measure), measure))
      }
    }
}

// What's bought is just enough in every measure, for these needs and this stock.
spec fn Supply.are_just_enough(self, stock: [Amount], bought: [Amount], needs: [Amount]) -> Bool {
  if @is_plenty { return bought.is_empty() }
  every measure: Measure {
    @is_just_enough(@surplus(stock, bought, needs, measure), bought, measure)
  }
}

// As `Errand.leaves`, for an errand that's still being put together.
spec fn Supply.surplus(
  self,
  stock: [Amount],
  bought: [Amount],
  needs: [Amount],
  measure: Measure,
) -> Ratio {
  ratio_difference(
    ratio_sum(@worth(stock, measure), total_in(bought, measure)),
    total_in(needs, measure),
  )
}

// It's zero if all of the whole is taken.
spec fn is_rest(rest: Ratio, whole: Ratio, taken: Ratio) -> Bool {
  if ratio_is_less(taken, whole) {
    ratio_is_same(rest, ratio_difference(whole, taken))
  } else {
    rest.above == 0
  }
}

// Totals don't convert to each other, so just one of them counts in a measure.
proof fn worth_is_total(supply: Supply, totals: [Amount], measure: Measure) {
  require supply.are_listed(totals), supply.is_listed(measure)
  claim ratio_is_same(supply.equivalents.worth_of_all(totals, measure), total_in(totals, measure))

  if totals.last() is some(last) {
    earlier = totals[..totals.size - 1]
    worth_is_total(supply, earlier, measure)
  }
}

proof fn worth_is_zero(equivalents: Equivalents, amounts: [Amount], measure: Measure) {
  require every amount in amounts { not equivalents.links(amount.measure, measure) }
  claim equivalents.worth_of_all(amounts, measure).above == 0

  if amounts.size > 0 {
    worth_is_zero(equivalents, amounts[..amounts.size - 1], measure)
  }
}

// A measure has no total only if nothing converts to it.
proof fn total_is_worth(supply: Supply, totals: [Amount], amounts: [Amount], measure: Measure) {
  require supply.are_totals(totals, amounts), supply.are_listed(totals), supply.is_listed(measure)
  claim ratio_is_same(total_in(totals, measure), supply.equivalents.worth_of_all(amounts, measure))

  if every total in totals { total.measure != measure } {
    worth_is_zero(supply.equivalents, amounts, measure)
  }
}

proof fn worth_adds_up(
  equivalents: Equivalents,
  these: [Amount],
  those: [Amount],
  measure: Measure,
) {
  claim equivalents.worth_of_all(these + those, measure)
    == ratio_sum(equivalents.worth_of_all(these, measure), equivalents.worth_of_all(those, measure))

  if those.last() is some(last) {
    earlier = those[..those.size - 1]
    worth_adds_up(equivalents, these, earlier, measure)
    prove equivalents.worth_of_all(these + those, measure) == ratio_sum(
      equivalents.worth_of_all(these + earlier, measure),
      equivalents.worth(last, measure),
    )
  }
}

proof fn rest_stays(rest: Ratio, whole: Ratio, same: Ratio, taken: Ratio) {
  require is_rest(rest, whole, taken), ratio_is_same(whole, same), rest.below > 0, taken.below > 0
  claim is_rest(rest, same, taken)
}

proof fn stock_stays_exact(
  supply: Supply,
  before: [Amount],
  errand: Errand,
  left: [Amount],
  measure: Measure,
) {
  require supply.is_listed(measure), not supply.is_plenty, supply.are_listed(left)
  require supply.are_listed(errand.buy.amounts), supply.are_listed(errand.need.amounts)
  require supply.are_just_enough(before, errand.buy.amounts, errand.need.amounts)
  require is_rest(
    total_in(left, measure),
    supply.worth(before + errand.buy.amounts, measure),
    supply.worth(errand.need.amounts, measure),
  )
  claim ratio_is_same(
    supply.worth(left, measure),
    errand.leaves(supply.worth(before, measure), measure),
  )

  (had, rest) = (supply.worth(before, measure), total_in(left, measure))
  (buy, need) = (errand.buy.amounts, errand.need.amounts)
  (bought, needed) = (total_in(buy, measure), total_in(need, measure))
  worth_is_total(supply, buy, measure)   // What's bought counts as just its one total.
  worth_is_total(supply, need, measure)  // So do what's needed and what's left.
  worth_is_total(supply, left, measure)
  worth_adds_up(supply.equivalents, before, buy, measure)
  stock = ratio_sum(had, bought)
  rest_stays(rest, ratio_sum(had, supply.worth(buy, measure)), stock, supply.worth(need, measure))

  // She isn't short, so all of the need comes off.
  prove not ratio_is_less(stock, needed)
  rest_is_difference(rest, stock, supply.worth(need, measure), needed)
  fraction.interchangeable(rest, errand.leaves(had, measure), supply.worth(left, measure))
}

proof fn rest_is_difference(rest: Ratio, whole: Ratio, taken: Ratio, same: Ratio) {
  require is_rest(rest, whole, taken), ratio_is_same(taken, same), not ratio_is_less(whole, same)
  require rest.below > 0, whole.below > 0
  claim ratio_is_same(rest, ratio_difference(whole, same))
}

// Whatever errands came before, the next is right after them, and the stock stays exact.
pub proof fn carries_over(
  supply: Supply,
  earlier: [Errand],
  before: [Amount],
  errand: Errand,
  after: [Amount],
) {
  require supply.is_left_by(before, earlier), supply.is_step(before, errand, after)
  claim supply.is_right_errand(earlier, errand)
  claim supply.is_left_by(after, earlier + [errand])

  if not supply.is_plenty {
    prove every measure: Measure {
      if supply.is_listed(measure) {
        ratio_is_same(total_in(errand.have, measure), supply.left_by(earlier, measure))
          and supply.is_just_enough(
            errand.leaves(supply.left_by(earlier, measure), measure),
            errand.buy.amounts,
            measure,
          )
          and ratio_is_same(
            supply.worth(after, measure),
            supply.left_by(earlier + [errand], measure),
          )
      }
    } by {
      (had, left) = (supply.worth(before, measure), supply.left_by(earlier, measure))
      total_is_worth(supply, errand.have, before, measure)
      leaves_the_same(errand, had, left, measure)
      stays_just_enough(
        supply,
        errand.leaves(had, measure),
        errand.leaves(left, measure),
        errand.buy.amounts,
        measure,
      )
    }
  }
}

proof fn leaves_the_same(errand: Errand, had: Ratio, same: Ratio, measure: Measure) {
  require ratio_is_same(had, same)
  claim ratio_is_same(errand.leaves(had, measure), errand.leaves(same, measure))
}

proof fn stays_just_enough(
  supply: Supply,
  rest: Ratio,
  same: Ratio,
  bought: [Amount],
  measure: Measure,
) {
  require supply.is_just_enough(rest, bought, measure), ratio_is_same(rest, same)
  claim supply.is_just_enough(same, bought, measure)
}

proof fn surplus_is_added(had: Ratio, need: Fraction, missing: Fraction, bought: Fraction) {
  require missing.is_exactly(ratio_difference(need.ratio(), had)), had.below > 0
  claim ratio_is_same(
    ratio_difference(bought.ratio(), missing.ratio()),
    ratio_difference(ratio_sum(had, bought.ratio()), need.ratio()),
  )
}
