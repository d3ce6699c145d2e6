// Converting between measures, by the amounts that the cook says are equal for one ingredient.
import ./amount { Amount, Measure }
import ./fraction { Ratio, ratio_sum }

// Each has a measure of its own. There are none if she has given no line for the ingredient.
pub data Equivalents { amounts: List<Amount> = [] }

fn Equivalents.in_measure(self, measure: Measure) -> read Amount? {
  claim (result is not none) == any each in @amounts { each.measure == measure }
  claim if result is some(found) { found.measure == measure and @amounts.has(found) }

  @amounts.first_where(each => each.measure == measure)
}

// Nothing is guessed: two measures convert only if she gave an amount in each.
pub fn Equivalents.links(self, from: Measure, to: Measure) -> Bool {
  from == to or (@in_measure(from) is not none and @in_measure(to) is not none)
}

// What the amount comes to in this measure, by the rule of three. It's zero if it doesn't convert.
pub spec fn Equivalents.worth(self, amount: Amount, measure: Measure) -> Ratio {
  claim result.above >= 0 and result.below > 0

  if amount.measure == measure { return amount.quantity.ratio() }
  (some(from), some(to)) = (@in_measure(amount.measure), @in_measure(measure))
    else return Ratio { above: 0, below: 1 }
  to.in_proportion(from, amount)
}

pub fn Equivalents.convert(self, amount: Amount, measure: Measure) -> Amount? {
  claim (result is not none) == @links(amount.measure, measure)
  claim if result is some(found) {
    found.measure == measure and found.quantity.is_exactly(@worth(amount, measure))
  }

  if amount.measure == measure { return amount }
  (try @in_measure(measure)).rescaled(try @in_measure(amount.measure), amount)
}

pub spec fn Equivalents.worth_of_all(self, amounts: [Amount], measure: Measure) -> Ratio {
  claim result.above >= 0 and result.below > 0

  last = amounts.last() else return Ratio { above: 0, below: 1 }
  ratio_sum(@worth_of_all(amounts[..amounts.size - 1], measure), @worth(last, measure))
}

spec fn Equivalents.is_total(self, total: Amount?, amounts: [Amount], measure: Measure) -> Bool {
  sum = total else return @worth_of_all(amounts, measure).above == 0
  sum.measure == measure and sum.quantity.is_exactly(@worth_of_all(amounts, measure))
}

// Adds up the amounts that convert to this measure. It's none if none does.
pub fn Equivalents.total(self, amounts: [Amount], measure: Measure) -> Amount? {
  claim @is_total(result, amounts, measure)

  var total: Amount? = none
  for at, amount in amounts {
    invariant @is_total(total, amounts[..at], measure)

    more = @convert(amount, measure) else continue
    spec added = more.quantity
    next = total?.plus(more) else more
    proof if total is some(sum) {
      fraction.sum_stays_exact(
        sum.quantity,
        @worth_of_all(amounts[..at], measure),
        added,
        @worth(amount, measure),
        next.quantity,
      )
    }

    total = next
  }

  total
}
