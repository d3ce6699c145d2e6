// What the cook has said about shopping for one ingredient.
import ./amount { Amount, Measure }
import ./equivalents { Equivalents }

pub data Supply { equivalents: Equivalents = Equivalents {} }

// The measure in which the list gives an amount that's in this one.
fn Supply.listed_measure(self, measure: Measure) -> Measure {
  first = @equivalents.amounts.first() else return measure
  if @equivalents.links(measure, first.measure) { first.measure } else { measure }
}

// Amounts that convert become one total, which stands where the first of them did.
pub fn Supply.totals(self, amounts: [Amount]) -> List<Amount> {
  var measures = List<Measure>()
  for amount in amounts { measures.push_unique(@listed_measure(amount.measure)) }
  measures.map(
    measure => @equivalents.total(amounts, measure) else panic("an amount is listed in it")
  )
}
