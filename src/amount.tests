type Small = Int where 1 <= it <= 5000

fn rewritten(text: Str) -> Text? { Amount.parse(text).map(amount => amount.text()) }

test "units of one measure convert exactly" {
  expect Amount.parse("1 cup") == Amount.parse("16 Tbsp.")
  expect Amount.parse("1 quart") == Amount.parse("32 fl oz")
  expect Amount.parse("1 gallon") == Amount.parse("8 pints")
  expect Amount.parse("1 tbsp") == Amount.parse("3 teaspoons")
  expect Amount.parse("1 1/2 lb") == Amount.parse("24 oz")
  expect Amount.parse("0.25kg") == Amount.parse("250 g")
  expect Amount.parse("1 ½ liters") == Amount.parse("1500ml")
}

test "units of different measures don't convert" {
  cup = Amount.parse("1 cup") else panic("it's an amount")
  other = Amount.parse(each("1 ml", "1 oz", "1 g", "1", "1 can")) else panic("it's an amount")
  expect cup.over(other) is none
}

test "what isn't an amount is refused" {
  expect Amount.parse(each("", "cup", "0 cups", "2 14 oz", "1/2 1/2 cup", "1 cup milk", "2-3"))
    is none
}

test "amounts are written in units that a cook can measure" {
  expect rewritten("64 tsp") == "1 1/3 cups"
  expect rewritten("8 tbsp") == "1/2 cup"
  expect rewritten("62 tsp") == "1 1/4 cups + 2 tsp"
  expect rewritten("4.5 tsp") == "1 1/2 tbsp"
  expect rewritten("3.25 tsp") == "1 tbsp + 1/4 tsp"
  expect rewritten("40 oz") == "2 1/2 lb"
  expect rewritten("19 oz") == "1 lb + 3 oz"
  expect rewritten("1500 g") == "1 1/2 kg"
  expect rewritten("1.1 l") == "1100 ml"
  expect rewritten("2 loaf") == "2 loaves"
  expect rewritten("1/2 cans") == "1/2 can"
}

test "what's written adds up to exactly the amount" (above: Small, below: Small) {
  for unit in ["tsp", "cup", "oz", "lb", "g", "l", "cloves", ""] {
    amount = Amount.parse("{above}/{below} {unit}") else panic("it's an amount")
    parts = amount.text().split('+').map(part => Amount.parse(part) else panic("unreadable"))
    var total = parts[0].quantity
    for part in parts[1..] { total = total.plus(part.quantity) }
    expect total == amount.quantity and parts.all(part => part.measure == amount.measure)
  }
}
