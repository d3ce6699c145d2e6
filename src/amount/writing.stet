// Writes an amount for a cook to measure.
part of amount

// Writes it exactly, in units that a cook can measure, as in "1 1/4 cups + 2 tsp".
pub fn Amount.text(self) -> Text {
  match @measure {
    :us_volume => in_cups_and_spoons(@quantity)
    :us_weight => in_pounds_and_ounces(@quantity)
    :metric_volume => in_metric(@quantity, "ml", "l")
    :metric_weight => in_metric(@quantity, "g", "kg")
    :count => @quantity.text()
    :piece(singular) => {
      (_, plural) = pieces.first_where(piece => piece.0 == singular) else panic("a known piece")
      "{@quantity.text()} {if @quantity.is_above_one() { plural } else { singular }}"
    }
  }
}

fn is_multiple(quantity: Fraction, step: Fraction) -> Bool { quantity.split(step).1 is none }

fn in_cups_and_spoons(teaspoons: Fraction) -> Text {
  cup = Fraction(Unit.cup.size)
  step = cup.over(Fraction(if is_multiple(teaspoons, cup.over(Fraction(3))) { 3 } else { 4 }))
  (large, rest) = teaspoons.split(step)
  var parts = List<Text>()
  if large is some(part) {
    cups = part.over(cup)
    parts.push("{cups.text()} {if cups.is_above_one() { "cups" } else { "cup" }}")
  }

  if rest is some(part) { parts.push(in_spoons(part)) }
  parts.join(" + ")
}

fn in_spoons(teaspoons: Fraction) -> Text {
  tablespoon = Fraction(Unit.tablespoon.size)
  tablespoons = teaspoons.over(tablespoon)
  if tablespoons.is_above_one() and is_multiple(tablespoons, Fraction(1, 2)) {
    return "{tablespoons.text()} tbsp"
  }

  in_two_units(teaspoons, "tsp", tablespoon, "tbsp")
}

fn in_pounds_and_ounces(ounces: Fraction) -> Text {
  pound = Fraction(Unit.pound.size)
  pounds = ounces.over(pound)
  if pounds.is_above_one() and is_multiple(pounds, Fraction(1, 4)) { return "{pounds.text()} lb" }
  in_two_units(ounces, "oz", pound, "lb")
}

fn in_two_units(quantity: Fraction, small: Str, large_size: Fraction, large: Str) -> Text {
  (whole, rest) = quantity.split(large_size)
  var parts = List<Text>()
  if whole is some(part) { parts.push("{part.over(large_size).text()} {large}") }
  if rest is some(part) { parts.push("{part.text()} {small}") }
  parts.join(" + ")
}

fn in_metric(quantity: Fraction, small: Str, large: Str) -> Text {
  thousands = quantity.over(Fraction(1000))
  is_round = thousands.split(Fraction(1)).0 is not none and is_multiple(thousands, Fraction(1, 4))
  if is_round { "{thousands.text()} {large}" } else { "{quantity.text()} {small}" }
}
