import ./samples { amount_of }

fn butter() -> Equivalents {
  Equivalents { amounts: ["1 stick", "8 tbsp", "4 oz"].map(amount_of) }
}

test "any two of the measures convert, in any of their units" {
  equal = ["4 sticks", "1 pint", "1 lb"].map(amount_of)
  (from, to) = (each(equal), each(equal))
  expect butter().convert(from, to.measure) == to
}

test "any other measure converts only to itself" {
  other = amount_of(each("100 g", "1 l", "2", "1 slice"))
  expect butter().convert(other, :us_weight) is none
  expect butter().convert(amount_of("1 stick"), other.measure) is none
  expect butter().convert(other, other.measure) == other
}
