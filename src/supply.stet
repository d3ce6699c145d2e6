// What the cook has said about shopping for one ingredient, and what that leaves her to buy.
part proofs/supply

import ./amount { Amount, Measure }
import ./equivalents { Equivalents }
import ./fraction { Ratio, ratio_difference, ratio_is_less, ratio_is_same, ratio_sum }
import ./shopping { Purchase }

// `wording` is the size as she typed it.
pub data Package { size: Amount, wording: Text }

pub data Supply {
  equivalents: Equivalents = Equivalents {},
  // An amount for each of the pantry's lines, other than those that say "plenty".
  pantry: List<Amount> = [],
  is_plenty: Bool = false,
  package: Package? = none,
}

// One row of the shopping list. Each of `need`, `have` and `buy` has its amounts as totals.
pub data Errand { need: Purchase, have: List<Amount>, buy: Purchase }

// Each amount converts to just one of the totals, which is the exact sum of those that do. A total
// that converts to the package is in its measure.
spec fn Supply.are_totals(self, totals: [Amount], amounts: [Amount]) -> Bool {
  every amount in amounts {
    any total in totals { @equivalents.links(amount.measure, total.measure) }
  }
    and every at, total in totals {
      total.quantity.is_exactly(@equivalents.worth_of_all(amounts, total.measure))
        and @suits_package(total.measure)
        and every earlier in 0..at {
          not @equivalents.links(totals[earlier].measure, total.measure)
        }
    }
}

spec fn Supply.suits_package(self, measure: Measure) -> Bool {
  size = @package?.size else return true
  measure == size.measure or not @equivalents.links(measure, size.measure)
}

spec fn Supply.at_home(self, measure: Measure) -> Ratio {
  @equivalents.worth_of_all(@pantry, measure)
}

// She'd be short if she bought only this much, in the need's measure.
spec fn Supply.is_short(self, bought: Ratio, need: Amount) -> Bool {
  not @is_plenty and ratio_is_less(ratio_sum(bought, @at_home(need.measure)), need.quantity.ratio())
}

// This is enough, and one package fewer, or any less of an unpackaged amount, wouldn't be.
spec fn Supply.is_just_enough(self, bought: Amount?, need: Amount) -> Bool {
  amount = bought else return not @is_short(Ratio { above: 0, below: 1 }, need)
  quantity = amount.quantity.ratio()
  if amount.measure != need.measure or @is_short(quantity, need) { return false }
  if @package?.size is some(size) and size.measure == need.measure {
    amount.quantity.is_multiple_of(size.quantity)
      and @is_short(ratio_difference(quantity, size.quantity.ratio()), need)
  } else {
    every less: Ratio {
      if less.below > 0 and ratio_is_less(less, quantity) { @is_short(less, need) }
    }
  }
}

spec fn has_no_measure_twice(amounts: [Amount]) -> Bool {
  every at, amount in amounts {
    every earlier in 0..at { amounts[earlier].measure != amount.measure }
  }
}

// The list gives totals in this measure, and doesn't convert them to another.
spec fn Supply.is_listed(self, measure: Measure) -> Bool { @listed_measure(measure) == measure }

spec fn Supply.are_listed(self, totals: [Amount]) -> Bool {
  has_no_measure_twice(totals) and every total in totals { @is_listed(total.measure) }
}

spec fn Supply.lists(self, errand: Errand) -> Bool {
  @are_listed(errand.need.amounts) and @are_listed(errand.have) and @are_listed(errand.buy.amounts)
}

// It's zero if none of the totals is in this measure.
spec fn total_in(totals: [Amount], measure: Measure) -> Ratio {
  claim result.above >= 0 and result.below > 0

  total = totals.first_where(each => each.measure == measure)
    else return Ratio { above: 0, below: 1 }
  total.quantity.ratio()
}

// Just enough is bought for each need, and nothing else is.
spec fn Supply.are_just_enough(self, bought: [Amount], needs: [Amount]) -> Bool {
  has_no_measure_twice(bought)
    and every need in needs {
      @is_just_enough(none, need) or any amount in bought { @is_just_enough(amount, need) }
    }
    and every amount in bought {
      any need in needs { @is_just_enough(amount, need) }
    }
}

// `used` is the sum of the recipes for all of a trip's meals.
fn Supply.errand(self, used: Purchase) -> Errand {
  // What she needs and what she has are exact, with nothing left off.
  claim result.need.ingredient == used.ingredient and result.need.is_as_needed == used.is_as_needed
  claim @are_totals(result.need.amounts, used.amounts) and @are_totals(result.have, @pantry)
  claim @lists(result)

  // She's never short, and buys nothing more.
  claim @are_just_enough(result.buy.amounts, result.need.amounts)

  // Only "plenty" covers "as needed".
  claim result.buy.is_as_needed == (used.is_as_needed and not @is_plenty)

  need = Purchase { ..used, amounts: @totals(used.amounts) }
  buy = Purchase {
    ingredient: used.ingredient,
    amounts: @all_to_buy(need.amounts),
    is_as_needed: used.is_as_needed and not @is_plenty,
  }

  Errand { need, have: @totals(@pantry), buy }
}

spec fn Supply.differs_only_in_pantry(self, other: Supply) -> Bool {
  identical(self, Supply { ..other, pantry: @pantry })
}

// The need is exactly what's used, with nothing left off.
pub spec fn Supply.is_need(self, need: Purchase, used: Purchase) -> Bool {
  need.ingredient == used.ingredient
    and need.is_as_needed == used.is_as_needed
    and @are_totals(need.amounts, used.amounts)
}

// What she had before in this measure, and what she buys, less what she cooks. It's negative if
// she's short.
spec fn Errand.leaves(self, before: Ratio, measure: Measure) -> Ratio {
  ratio_difference(
    ratio_sum(before, total_in(@buy.amounts, measure)),
    total_in(@need.amounts, measure),
  )
}

// The errand buys just enough for the supply that she had before, and this is what it leaves, with
// nothing lost or made up.
pub spec fn Supply.follows(self, before: Supply, errand: Errand) -> Bool {
  @differs_only_in_pantry(before)
    and before.lists(errand)
    and before.are_totals(errand.have, before.pantry)
    and before.are_just_enough(errand.buy.amounts, errand.need.amounts)
    and errand.buy.is_as_needed == (errand.need.is_as_needed and not @is_plenty)
    and every measure: Measure {
      if @is_listed(measure) and not @is_plenty {
        ratio_is_same(@at_home(measure), errand.leaves(before.at_home(measure), measure))
      }
    }
}

// What these errands leave of the pantry, by school arithmetic.
spec fn Supply.left_by(self, errands: [Errand], measure: Measure) -> Ratio {
  claim result.below > 0

  last = errands.last() else return @at_home(measure)
  last.leaves(@left_by(errands[..errands.size - 1], measure), measure)
}

// This is the first supply, with just what the errands leave in its pantry.
pub spec fn Supply.is_after(self, first: Supply, errands: [Errand]) -> Bool {
  @differs_only_in_pantry(first) and every measure: Measure {
    if first.is_listed(measure) and not first.is_plenty {
      ratio_is_same(@at_home(measure), first.left_by(errands, measure))
    }
  }
}

// She isn't short. Of what she has just bought, less than a package is left, or none if it's loose.
spec fn Supply.is_fair_rest(self, rest: Ratio, bought: [Amount], measure: Measure) -> Bool {
  rest.above >= 0 and every amount in bought {
    if amount.measure == measure {
      if @package?.size is some(size) and size.measure == measure {
        amount.quantity.is_multiple_of(size.quantity) and ratio_is_less(rest, size.quantity.ratio())
      } else {
        rest.above == 0
      }
    }
  }
}

// The errand says that she has just what the earlier ones left, and it buys just enough more.
pub spec fn Supply.is_right_after(self, earlier: [Errand], errand: Errand) -> Bool {
  if @is_plenty { return errand.buy.is_nothing() }
  errand.buy.is_as_needed == errand.need.is_as_needed
    and @lists(errand)
    and every measure: Measure {
      if @is_listed(measure) {
        ratio_is_same(total_in(errand.have, measure), @left_by(earlier, measure))
          and @is_fair_rest(
            errand.leaves(@left_by(earlier, measure), measure),
            errand.buy.amounts,
            measure,
          )
      }
    }
}

// Shops for what's used, and cooks it. The pantry then has what's left, including the rest of a
// package, so that a later trip neither counts on what's gone nor buys what's still there.
pub fn Supply.shop_and_cook(edit self, used: Purchase) -> Errand {
  claim @is_need(result.need, used)
  claim @follows(old self, result)

  errand = @errand(used)
  @pantry.extend(errand.buy.amounts)
  @pantry = @left_after(errand.need.amounts)
  prove every measure: Measure {
    if @is_listed(measure) and not @is_plenty {
      ratio_is_same(@at_home(measure), errand.leaves((old self).at_home(measure), measure))
    }
  } by {
    pantry_stays_exact(old self, errand, @pantry, measure)
  }

  errand
}

// It's zero if all of the whole is taken.
spec fn is_rest(rest: Ratio, whole: Ratio, taken: Ratio) -> Bool {
  if ratio_is_less(taken, whole) {
    ratio_is_same(rest, ratio_difference(whole, taken))
  } else {
    rest.above == 0
  }
}

// The pantry's totals, once the needs are taken off.
fn Supply.left_after(self, needs: [Amount]) -> List<Amount> {
  claim @are_listed(result)
  claim every measure: Measure {
    if @is_listed(measure) {
      is_rest(
        total_in(result, measure),
        @at_home(measure),
        @equivalents.worth_of_all(needs, measure),
      )
    }
  }

  totals = @totals(@pantry)
  var left = List<Amount>()
  for at, total in totals {
    invariant every rest in left {
      any done in 0..at { totals[done].measure == rest.measure }
    }

    invariant every done in totals[..at] {
      is_rest(
        total_in(left, done.measure),
        done.quantity.ratio(),
        @equivalents.worth_of_all(needs, done.measure),
      )
    }

    if @rest_of(total, needs) is some(rest) { left.push(rest) }
  }

  prove every measure: Measure {
    if @is_listed(measure) {
      is_rest(total_in(left, measure), @at_home(measure), @equivalents.worth_of_all(needs, measure))
    }
  } by {
    total_is_worth(self, totals, @pantry, measure)
    rest_stays(
      total_in(left, measure),
      total_in(totals, measure),
      @at_home(measure),
      @equivalents.worth_of_all(needs, measure),
    )
  }

  left
}

fn Supply.all_to_buy(self, needs: [Amount]) -> List<Amount> {
  proved require has_no_measure_twice(needs)
  claim @are_just_enough(result, needs)

  var amounts = List<Amount>()
  for at, need in needs {
    invariant @are_just_enough(amounts, needs[..at])

    if @to_buy(need) is some(amount) { amounts.push(amount) }
  }

  amounts
}

// It's none if she has enough.
fn Supply.to_buy(self, need: Amount) -> Amount? {
  claim @is_just_enough(result, need)

  if @is_plenty { return none }
  missing = try @rest_of(need, @pantry)
  prove every bought: Ratio {
    if bought.below > 0 {
      @is_short(bought, need) == ratio_is_less(bought, missing.quantity.ratio())
    }
  } by {
    fraction.order_stays(
      missing.quantity,
      ratio_difference(need.quantity.ratio(), @at_home(need.measure)),
      bought,
    )
  }

  if @package?.size is some(size) and size.measure == need.measure {
    Amount { ..missing, quantity: missing.quantity.rounded_up(size.quantity) }
  } else {
    missing
  }
}

// What's left of the whole, once those of the amounts that convert are taken off.
fn Supply.rest_of(self, whole: Amount, amounts: [Amount]) -> Amount? {
  spec taken = @equivalents.worth_of_all(amounts, whole.measure)
  claim (result is not none) == ratio_is_less(taken, whole.quantity.ratio())
  claim if result is some(left) {
    left.measure == whole.measure
      and left.quantity.is_exactly(ratio_difference(whole.quantity.ratio(), taken))
  }

  total = @equivalents.total(amounts, whole.measure) else return whole
  Amount { quantity: try whole.quantity.minus(total.quantity), measure: whole.measure }
}

// The measure in which the list gives an amount that's in this one.
fn Supply.listed_measure(self, measure: Measure) -> Measure {
  if @package?.size is some(size) and @equivalents.links(measure, size.measure) {
    return size.measure
  }

  first = @equivalents.amounts.first() else return measure
  if @equivalents.links(measure, first.measure) { first.measure } else { measure }
}

// Amounts that convert become one total, which stands where the first of them did.
fn Supply.totals(self, amounts: [Amount]) -> List<Amount> {
  claim @are_totals(result, amounts)
  claim @are_listed(result)

  measures = Set.of(amounts.map(amount => @listed_measure(amount.measure))).keys()
  measures.map(
    measure => @equivalents.total(amounts, measure) else panic("an amount is listed in it")
  )
}
