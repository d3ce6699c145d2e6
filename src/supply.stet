// What the cook has said about shopping for one ingredient, and what that leaves her to buy.
import ./amount { Amount, Measure }
import ./equivalents { Equivalents }
import ./shopping { Purchase }

// `wording` is the size as she typed it.
pub data Package { size: Amount, wording: Text }

pub data Supply {
  equivalents: Equivalents = Equivalents {},
  // An amount for each of the pantry's lines, other than those that say "plenty".
  pantry: List<Amount> = [],
  is_plenty: Bool = false,
  package: Package? = none,
}

// One row of the shopping list. Each of `need`, `have` and `buy` has its amounts as totals.
pub data Errand { supply: Supply, need: Purchase, have: List<Amount>, buy: Purchase }

// `used` is the sum of the recipes for all the meals, so the pantry is taken off only once.
pub fn Supply.errand(self, used: Purchase) -> Errand {
  need = Purchase { ..used, amounts: @totals(used.amounts) }
  buy = Purchase {
    ingredient: used.ingredient,
    amounts: need.amounts.filter_map(total => @to_buy(total)),
    is_as_needed: used.is_as_needed and not @is_plenty,
  }

  Errand { supply: self, need, have: @totals(@pantry), buy }
}

// It's none if she has enough.
fn Supply.to_buy(self, need: Amount) -> Amount? {
  if @is_plenty { return none }
  missing = try @shortfall(need)
  size = @package?.size else return missing
  packages = missing.over(size) else return missing
  size.times(packages.rounded_up())
}

// What's left of the need, once the pantry's amounts are taken off.
fn Supply.shortfall(self, need: Amount) -> Amount? {
  have = @equivalents.total(@pantry, need.measure) else return need
  Amount { quantity: try need.quantity.minus(have.quantity), measure: need.measure }
}

// The measure in which the list gives an amount that's in this one.
fn Supply.listed_measure(self, measure: Measure) -> Measure {
  if @package?.size is some(size) and @equivalents.links(measure, size.measure) {
    return size.measure
  }

  first = @equivalents.amounts.first() else return measure
  if @equivalents.links(measure, first.measure) { first.measure } else { measure }
}

// Amounts that convert become one total, which stands where the first of them did.
pub fn Supply.totals(self, amounts: [Amount]) -> List<Amount> {
  var measures = List<Measure>()
  for amount in amounts { measures.push_unique(@listed_measure(amount.measure)) }
  measures.map(
    measure => @equivalents.total(amounts, measure) else panic("an amount is listed in it")
  )
}
