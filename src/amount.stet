// Amounts, such as "1 1/2 cups", and their arithmetic.
part amount/phrase, amount/reading, amount/units, amount/writing

import unicode
import ./fraction { Fraction, Positive, Ratio, ratio_product, ratio_quotient, ratio_sum }

// Units convert into each other only if they have the same measure.
pub type Measure =
  | us_volume
  | us_weight
  | metric_volume
  | metric_weight
  | count
  | piece(Text)  // One of `pieces`, in the singular.

// `quantity` is in the measure's smallest unit.
pub data Amount { quantity: Fraction, measure: Measure }

pub fn Amount.servings(quantity: Fraction) -> Amount {
  Amount { quantity, measure: :piece("serving") }
}

pub fn Amount.is_servings(self) -> Bool { @measure == :piece("serving") }
pub fn Amount.is_batches(self) -> Bool { @measure == :piece("batch") }
pub fn Amount.is_cloves(self) -> Bool { @measure == :piece("clove") }
pub fn Amount.is_volume_or_weight(self) -> Bool { @measure is not :count | :piece(_) }

// As "1" and "1 head" are.
pub fn Amount.is_one_thing(self) -> Bool { not @is_volume_or_weight() and @quantity == Fraction(1) }

pub fn Amount.plus(self, other: Amount) -> Amount {
  require @measure == other.measure

  Amount { quantity: @quantity.plus(other.quantity), measure: @measure }
}

spec fn exact_sum(amounts: [Amount]) -> Ratio {
  last = amounts.last() else return Ratio { above: 0, below: 1 }
  ratio_sum(exact_sum(amounts[..amounts.size - 1]), last.quantity.ratio())
}

// The total is exactly what the amounts add up to, in their one measure. It's none if there are
// none.
pub spec fn is_total(total: Amount?, amounts: [Amount]) -> Bool {
  sum = total else return amounts.is_empty()
  amounts.size > 0
    and sum.quantity.is_exactly(exact_sum(amounts))
    and every each in amounts { each.measure == sum.measure }
}

// This is `more` added to a total, or just `more` if there's none yet.
pub spec fn Amount.is_sum(self, total: Amount?, more: Amount) -> Bool {
  sum = total else return self == more
  @measure == sum.measure
    and @measure == more.measure
    and @quantity.is_exactly(ratio_sum(sum.quantity.ratio(), more.quantity.ratio()))
}

pub proof fn total_grows(total: Amount?, so_far: [Amount], more: Amount, next: Amount) {
  require is_total(total, so_far), next.is_sum(total, more)
  claim is_total(next, so_far + [more])

  if total is some(sum) {
    fraction.total_stays_exact(sum.quantity, exact_sum(so_far), more.quantity, next.quantity)
  }
}

pub fn Amount.times(self, factor: Fraction) -> Amount {
  Amount { quantity: @quantity.times(factor), measure: @measure }
}

// How many of `other` this is. It's none if their units don't convert.
pub fn Amount.over(self, other: Amount) -> Fraction? {
  if @measure == other.measure { @quantity.over(other.quantity) } else { none }
}

// The rule of three: what this comes to when `from` becomes `to`, in this amount's measure.
pub spec fn Amount.in_proportion(self, from: Amount, to: Amount) -> Ratio {
  ratio_product(@quantity.ratio(), ratio_quotient(to.quantity.ratio(), from.quantity.ratio()))
}

// It's none if the units of `from` and `to` don't convert.
pub fn Amount.rescaled(self, from: Amount, to: Amount) -> Amount? {
  claim (result is not none) == (from.measure == to.measure)
  claim if result is some(found) {
    found.measure == @measure and found.quantity.is_exactly(@in_proportion(from, to))
  }

  factor = try to.over(from)
  scaled = @times(factor)
  proof fraction.product_stays_exact(
    @quantity,
    factor,
    ratio_quotient(to.quantity.ratio(), from.quantity.ratio()),
    scaled.quantity,
  )
  scaled
}
