// The steps from one errand to the promise in supply/promise.stet. `carries_over` is the last of
// them.
part of supply

// This is the first supply, with just what the errands leave in its pantry.
pub spec fn Supply.is_left_by(self, first: Supply, errands: [Errand]) -> Bool {
  @differs_only_in_pantry(first) and every measure: Measure {
    if first.is_listed(measure) and not first.is_plenty {
      ratio_is_same(@at_home(measure), first.left_by(errands, measure))
    }
  }
}

// The errand buys just enough for the supply that she had before, and this is what it leaves, with
// nothing lost or made up.
pub spec fn Supply.is_one_errand_on(self, before: Supply, errand: Errand) -> Bool {
  @differs_only_in_pantry(before)
    and before.lists(errand)
    and before.are_totals(errand.have, before.pantry)
    and before.are_just_enough(errand.buy.amounts, errand.need.amounts)
    and errand.buy.is_as_needed == (errand.need.is_as_needed and not @is_plenty)
    and every measure: Measure {
      if @is_listed(measure) and not @is_plenty {
        ratio_is_same(@at_home(measure), errand.leaves(before.at_home(measure), measure))
      }
    }
}

spec fn Supply.differs_only_in_pantry(self, other: Supply) -> Bool {
  identical(self, Supply { ..other, pantry: @pantry })
}

// Just enough is bought for each need, and nothing else is.
spec fn Supply.are_just_enough(self, bought: [Amount], needs: [Amount]) -> Bool {
  has_no_measure_twice(bought)
    and every need in needs {
      @is_just_enough(none, need) or any amount in bought { @is_just_enough(amount, need) }
    }
    and every amount in bought {
      any need in needs { @is_just_enough(amount, need) }
    }
}

// This is enough, and one package fewer, or any less of an unpackaged amount, wouldn't be.
spec fn Supply.is_just_enough(self, bought: Amount?, need: Amount) -> Bool {
  amount = bought else return not @is_short(Ratio { above: 0, below: 1 }, need)
  quantity = amount.quantity.ratio()
  if amount.measure != need.measure or @is_short(quantity, need) { return false }
  if @package?.size is some(size) and size.measure == need.measure {
    amount.quantity.is_multiple_of(size.quantity)
      and @is_short(ratio_difference(quantity, size.quantity.ratio()), need)
  } else {
    every less: Ratio {
      if less.below > 0 and ratio_is_less(less, quantity) { @is_short(less, need) }
    }
  }
}

// She'd be short if she bought only this much, in the need's measure.
spec fn Supply.is_short(self, bought: Ratio, need: Amount) -> Bool {
  not @is_plenty and ratio_is_less(ratio_sum(bought, @at_home(need.measure)), need.quantity.ratio())
}

// It's zero if all of the whole is taken.
spec fn is_rest(rest: Ratio, whole: Ratio, taken: Ratio) -> Bool {
  if ratio_is_less(taken, whole) {
    ratio_is_same(rest, ratio_difference(whole, taken))
  } else {
    rest.above == 0
  }
}

// Totals don't convert to each other, so just one of them counts in a measure.
proof fn worth_is_total(supply: Supply, totals: [Amount], measure: Measure) {
  require supply.are_listed(totals), supply.is_listed(measure)
  claim ratio_is_same(supply.equivalents.worth_of_all(totals, measure), total_in(totals, measure))

  if totals.last() is some(last) {
    earlier = totals[..totals.size - 1]
    worth_is_total(supply, earlier, measure)
  }
}

proof fn worth_is_zero(equivalents: Equivalents, amounts: [Amount], measure: Measure) {
  require every amount in amounts { not equivalents.links(amount.measure, measure) }
  claim equivalents.worth_of_all(amounts, measure).above == 0

  if amounts.size > 0 {
    worth_is_zero(equivalents, amounts[..amounts.size - 1], measure)
  }
}

// A measure has no total only if nothing converts to it.
proof fn total_is_worth(supply: Supply, totals: [Amount], amounts: [Amount], measure: Measure) {
  require supply.are_totals(totals, amounts), supply.are_listed(totals), supply.is_listed(measure)
  claim ratio_is_same(total_in(totals, measure), supply.equivalents.worth_of_all(amounts, measure))

  if every total in totals { total.measure != measure } {
    worth_is_zero(supply.equivalents, amounts, measure)
  }
}

proof fn worth_adds_up(
  equivalents: Equivalents,
  these: [Amount],
  those: [Amount],
  measure: Measure,
) {
  claim equivalents.worth_of_all(these + those, measure)
    == ratio_sum(equivalents.worth_of_all(these, measure), equivalents.worth_of_all(those, measure))

  if those.last() is some(last) {
    earlier = those[..those.size - 1]
    worth_adds_up(equivalents, these, earlier, measure)
    prove equivalents.worth_of_all(these + those, measure) == ratio_sum(
      equivalents.worth_of_all(these + earlier, measure),
      equivalents.worth(last, measure),
    )
  }
}

proof fn rest_stays(rest: Ratio, whole: Ratio, same: Ratio, taken: Ratio) {
  require is_rest(rest, whole, taken), ratio_is_same(whole, same), rest.below > 0, taken.below > 0
  claim is_rest(rest, same, taken)
}

proof fn pantry_stays_exact(before: Supply, errand: Errand, left: [Amount], measure: Measure) {
  require before.is_listed(measure), not before.is_plenty, before.are_listed(left)
  require before.are_listed(errand.buy.amounts), before.are_listed(errand.need.amounts)
  require before.are_just_enough(errand.buy.amounts, errand.need.amounts)
  require is_rest(
    total_in(left, measure),
    before.equivalents.worth_of_all(before.pantry + errand.buy.amounts, measure),
    before.equivalents.worth_of_all(errand.need.amounts, measure),
  )
  claim ratio_is_same(
    before.equivalents.worth_of_all(left, measure),
    errand.leaves(before.at_home(measure), measure),
  )

  (equivalents, had, rest) = (before.equivalents, before.at_home(measure), total_in(left, measure))
  (buy, need) = (errand.buy.amounts, errand.need.amounts)
  (bought, needed) = (total_in(buy, measure), total_in(need, measure))
  worth_is_total(before, buy, measure)   // What's bought counts as just its one total.
  worth_is_total(before, need, measure)  // So do what's needed and what's left.
  worth_is_total(before, left, measure)
  worth_adds_up(equivalents, before.pantry, buy, measure)
  stock = ratio_sum(had, bought)
  fraction.interchangeable(equivalents.worth_of_all(buy, measure), bought, had)
  rest_stays(
    rest,
    ratio_sum(had, equivalents.worth_of_all(buy, measure)),
    stock,
    equivalents.worth_of_all(need, measure),
  )

  // She isn't short, so all of the need comes off.
  prove not ratio_is_less(stock, needed)
  rest_is_difference(rest, stock, equivalents.worth_of_all(need, measure), needed)
}

proof fn rest_is_difference(rest: Ratio, whole: Ratio, taken: Ratio, same: Ratio) {
  require is_rest(rest, whole, taken), ratio_is_same(taken, same), not ratio_is_less(whole, same)
  require rest.below > 0, whole.below > 0
  claim ratio_is_same(rest, ratio_difference(whole, same))
}

// Whatever errands came before, the next is right after them, and the pantry stays exact.
pub proof fn carries_over(
  first: Supply,
  earlier: [Errand],
  before: Supply,
  errand: Errand,
  after: Supply,
) {
  require before.is_left_by(first, earlier), after.is_one_errand_on(before, errand)
  claim first.is_right_errand(earlier, errand)
  claim after.is_left_by(first, earlier + [errand])

  if first.is_plenty {
    if errand.buy.amounts.first() is some(bought) {
      prove ratio_is_less(Ratio { above: 0, below: 1 }, bought.quantity.ratio())
    }
  } else {
    prove every measure: Measure {
      if first.is_listed(measure) {
        ratio_is_same(total_in(errand.have, measure), first.left_by(earlier, measure))
          and first.is_fair_rest(
            errand.leaves(first.left_by(earlier, measure), measure),
            errand.buy.amounts,
            measure,
          )
          and ratio_is_same(after.at_home(measure), first.left_by(earlier + [errand], measure))
      }
    } by {
      (had, left) = (before.at_home(measure), first.left_by(earlier, measure))
      total_is_worth(before, errand.have, before.pantry, measure)
      leaves_the_same(errand, had, left, measure)
      fraction.interchangeable(
        errand.leaves(had, measure),
        errand.leaves(left, measure),
        after.at_home(measure),
      )
      rest_is_fair(before, errand, errand.leaves(left, measure), measure)
    }
  }
}

proof fn leaves_the_same(errand: Errand, had: Ratio, same: Ratio, measure: Measure) {
  require ratio_is_same(had, same)
  claim ratio_is_same(errand.leaves(had, measure), errand.leaves(same, measure))

  (bought, needed) = (total_in(errand.buy.amounts, measure), total_in(errand.need.amounts, measure))
  fraction.interchangeable(ratio_sum(had, bought), ratio_sum(same, bought), needed)
}

proof fn rest_is_fair(supply: Supply, errand: Errand, rest: Ratio, measure: Measure) {
  require supply.lists(errand), not supply.is_plenty
  require supply.are_just_enough(errand.buy.amounts, errand.need.amounts)
  require ratio_is_same(errand.leaves(supply.at_home(measure), measure), rest)
  claim supply.is_fair_rest(rest, errand.buy.amounts, measure)

  had = supply.at_home(measure)
  left = errand.leaves(had, measure)
  prove not ratio_is_less(
    ratio_sum(had, total_in(errand.buy.amounts, measure)),
    total_in(errand.need.amounts, measure),
  )
  prove rest.above >= 0
  if errand.buy.amounts.first_where(each => each.measure == measure) is some(bought)
      and errand.need.amounts.first_where(each => each.measure == measure) is some(need) {
    prove left == ratio_difference(ratio_sum(had, bought.quantity.ratio()), need.quantity.ratio())
    if supply.package?.size is some(size) and size.measure == measure {
      less_than_a_package(
        had,
        bought.quantity.ratio(),
        need.quantity.ratio(),
        size.quantity.ratio(),
      )
    } else {
      // Just what's missing would have been enough.
      prove not supply.is_short(ratio_difference(need.quantity.ratio(), had), need)
      prove not ratio_is_less(ratio_difference(need.quantity.ratio(), had), bought.quantity.ratio())
      prove left.above == 0
    }
  }
}

proof fn less_than_a_package(had: Ratio, bought: Ratio, need: Ratio, size: Ratio) {
  require ratio_is_less(ratio_sum(ratio_difference(bought, size), had), need)
  claim ratio_is_less(ratio_difference(ratio_sum(had, bought), need), size)
}
