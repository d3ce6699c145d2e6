// The units that amounts are read and written in.
part of amount

table Unit    | measure: Measure | size: Positive | spellings: Str {
  teaspoon    | :us_volume       | 1              | "tsp teaspoon teaspoons"
  tablespoon  | :us_volume       | 3              | "tbsp tablespoon tablespoons"
  fluid_ounce | :us_volume       | 6              | "floz"
  cup         | :us_volume       | 48             | "cup cups"
  pint        | :us_volume       | 96             | "pint pints"
  quart       | :us_volume       | 192            | "quart quarts"
  gallon      | :us_volume       | 768            | "gallon gallons"
  ounce       | :us_weight       | 1              | "oz ounce ounces"
  pound       | :us_weight       | 16             | "lb lbs pound pounds"
  milliliter  | :metric_volume   | 1              | "ml"
  liter       | :metric_volume   | 1000           | "l liter liters litre litres"
  gram        | :metric_weight   | 1              | "g gram grams"
  kilogram    | :metric_weight   | 1000           | "kg kilogram kilograms"
}

// Things that are counted by name, in the singular and the plural.
const pieces = [
  ("batch", "batches"),
  ("bottle", "bottles"),
  ("bunch", "bunches"),
  ("can", "cans"),
  ("clove", "cloves"),
  ("head", "heads"),
  ("jar", "jars"),
  ("loaf", "loaves"),
  ("package", "packages"),
  ("pinch", "pinches"),
  ("serving", "servings"),
  ("sheet", "sheets"),
  ("slice", "slices"),
  ("sprig", "sprigs"),
  ("stalk", "stalks"),
  ("stick", "sticks"),
]

// One of the unit that this word names.
fn one(word: Str) -> Amount? {
  if Unit.all.first_where(unit => unit.spellings.words().has(word)) is some(unit) {
    return Amount { quantity: Fraction(unit.size), measure: unit.measure }
  }

  (singular, _) = try pieces.first_where(((singular, plural)) => word == singular or word == plural)
  Amount { quantity: Fraction(1), measure: :piece(singular) }
}
