// What the cook has said about shopping for one ingredient, and what that leaves her to buy.
//
// supply/promise.stet says what the shopping list promises her. The other spec functions that these
// claims use are only steps to that, and are in proofs/supply.stet.
part proofs/supply, supply/promise

import ./amount { Amount, Measure }
import ./equivalents { Equivalents }
import ./fraction { Fraction, Ratio, ratio_difference, ratio_is_less, ratio_is_same, ratio_sum }
import ./shopping { Purchase }

// `wording` is the size as she typed it.
pub data Package { size: Amount, wording: Text }

// All of this is as she typed it. Shopping and cooking don't change it.
pub data Supply {
  equivalents: Equivalents = Equivalents {},
  // An amount for each of the pantry's lines, other than those that say "plenty".
  pantry: List<Amount> = [],
  is_plenty: Bool = false,
  package: Package? = none,
}

// One row of the shopping list. Each of `need`, `have` and `buy` has its amounts as totals.
pub data Errand { need: Purchase, have: List<Amount>, buy: Purchase }

// Shops for what's used, and cooks it. `stock` is what she has, which is her pantry before the
// first trip. It ends as what's left, including the rest of a package, so that a later trip neither
// counts on what's gone nor buys what's still there.
pub fn Supply.shop_and_cook(self, edit stock: List<Amount>, used: Purchase) -> Errand {
  claim @is_need(result.need, used)
  claim @is_step(old stock, result, stock)

  errand = @errand(stock, used)
  stock.extend(errand.buy.amounts)
  stock = @left_after(stock, errand.need.amounts)
  prove every measure: Measure {
    if @is_listed(measure) and not @is_plenty {
      ratio_is_same(@worth(stock, measure), errand.leaves(@worth(old stock, measure), measure))
    }
  } by {
    stock_stays_exact(self, old stock, errand, stock, measure)
  }

  errand
}

// `used` is the sum of the recipes for all of a trip's meals.
fn Supply.errand(self, stock: [Amount], used: Purchase) -> Errand {
  // What she needs and what she has are exact, with nothing left off.
  claim result.need.ingredient == used.ingredient and result.need.is_as_needed == used.is_as_needed
  claim @are_totals(result.need.amounts, used.amounts) and @are_totals(result.have, stock)
  claim @lists(result)

  // She's never short, and buys nothing more.
  claim @are_just_enough(stock, result.buy.amounts, result.need.amounts)

  // Only "plenty" covers "as needed".
  claim result.buy.is_as_needed == (used.is_as_needed and not @is_plenty)

  need = Purchase { ..used, amounts: @totals(used.amounts) }
  buy = Purchase {
    ingredient: used.ingredient,
    amounts: @all_to_buy(stock, need.amounts),
    is_as_needed: used.is_as_needed and not @is_plenty,
  }

  Errand { need, have: @totals(stock), buy }
}

fn Supply.all_to_buy(self, stock: [Amount], needs: [Amount]) -> List<Amount> {
  proved require has_no_measure_twice(needs)
  claim @are_just_enough(stock, result, needs)
  claim has_no_measure_twice(result) and every amount in result {
    any need in needs { need.measure == amount.measure }
  }

  var amounts = List<Amount>()
  for at, need in needs {
    invariant @are_just_enough(stock, amounts, needs[..at])
    invariant has_no_measure_twice(amounts) and every amount in amounts {
      any done in needs[..at] { done.measure == amount.measure }
    }

    if @to_buy(stock, need) is some(amount) { amounts.push(amount) }
  }

  amounts
}

// It's none if she has enough.
fn Supply.to_buy(self, stock: [Amount], need: Amount) -> Amount? {
  claim @are_just_enough(stock, if result is some(amount) { [amount] } else { [] }, [need])
  claim if result is some(amount) { amount.measure == need.measure }

  if @is_plenty { return none }
  missing = try @rest_of(need, stock)
  spec lack = missing.quantity
  bought = if @package?.size is some(size) and size.measure == need.measure {
    Amount { ..missing, quantity: missing.quantity.rounded_up(size.quantity) }
  } else {
    missing
  }

  // What's left is just what rounding up has added.
  spec added = ratio_difference(bought.quantity.ratio(), lack.ratio())
  proof surplus_is_added(@worth(stock, need.measure), need.quantity, lack, bought.quantity)
  proof stays_just_enough(
    self,
    added,
    @surplus(stock, [bought], [need], need.measure),
    [bought],
    need.measure,
  )
  bought
}

// The stock's totals, once the needs are taken off.
fn Supply.left_after(self, stock: [Amount], needs: [Amount]) -> List<Amount> {
  claim @are_listed(result)
  claim every measure: Measure {
    if @is_listed(measure) {
      is_rest(total_in(result, measure), @worth(stock, measure), @worth(needs, measure))
    }
  }

  totals = @totals(stock)
  var left = List<Amount>()
  for at, total in totals {
    invariant every rest in left {
      any done in 0..at { totals[done].measure == rest.measure }
    }

    invariant every done in totals[..at] {
      is_rest(total_in(left, done.measure), done.quantity.ratio(), @worth(needs, done.measure))
    }

    if @rest_of(total, needs) is some(rest) { left.push(rest) }
  }

  prove every measure: Measure {
    if @is_listed(measure) {
      is_rest(total_in(left, measure), @worth(stock, measure), @worth(needs, measure))
    }
  } by {
    total_is_worth(self, totals, stock, measure)
    rest_stays(
      total_in(left, measure),
      total_in(totals, measure),
      @worth(stock, measure),
      @worth(needs, measure),
    )
  }

  left
}

// What's left of the whole, once those of the amounts that convert are taken off.
fn Supply.rest_of(self, whole: Amount, amounts: [Amount]) -> Amount? {
  spec taken = @worth(amounts, whole.measure)
  claim (result is not none) == ratio_is_less(taken, whole.quantity.ratio())
  claim if result is some(left) {
    left.measure == whole.measure
      and left.quantity.is_exactly(ratio_difference(whole.quantity.ratio(), taken))
  }

  total = @equivalents.total(amounts, whole.measure) else return whole
  Amount { quantity: try whole.quantity.minus(total.quantity), measure: whole.measure }
}

// Amounts that convert become one total, which stands where the first of them did.
fn Supply.totals(self, amounts: [Amount]) -> List<Amount> {
  claim @are_totals(result, amounts)
  claim @are_listed(result)

  measures = Set.of(amounts.map(amount => @listed_measure(amount.measure))).keys()
  measures.map(
    measure => @equivalents.total(amounts, measure) else panic("an amount is listed in it")
  )
}

// The measure in which the list gives an amount that's in this one.
fn Supply.listed_measure(self, measure: Measure) -> Measure {
  if @package?.size is some(size) and @equivalents.links(measure, size.measure) {
    return size.measure
  }

  first = @equivalents.amounts.first() else return measure
  if @equivalents.links(measure, first.measure) { first.measure } else { measure }
}
