import ../kitchen { Kitchen }
import ../samples { amount_of, named }
import ../samples/kitchens { cake_kitchen }

fn supply_of(ingredient: Str, more: Str) -> Supply {
  Kitchen.parse(cake_kitchen(more)).supplies[named(ingredient)]
}

// The message for a mistake in the last line of `more`.
fn mistake_in(more: Str) -> Text {
  text = cake_kitchen(more)
  _ = Kitchen.parse(text) catch e {
    expect e.line == text.lines().size
    return e.message
  }

  "no mistake"
}

test "a line of equivalents holds for each ingredient that it names" {
  supply = supply_of(each("milk", "water"), "Milk, water: 2 cups + 2 tbsp=½ l = 1 lb 2 oz")
  expect supply.equivalents.amounts == ["34 tbsp", "500 ml", "18 oz"].map(amount_of)
}

test "equivalents are two or more amounts that don't already convert, on one line" {
  expect mistake_in("milk: 1 cup").starts_with("expected two or more equal amounts")
  expect mistake_in(each("milk: 1 cup = 16 tbsp", "milk: 1 cup = 240 g = 1 pint", "eggs: 1 = 2"))
    == "two of these amounts have units that already convert"
  expect mistake_in("butter: 1 stick = 113 g").starts_with(`"butter" already has equivalents`)
  expect mistake_in("milk: 1 cup = {each("", "0 g", "240 g milk", "230-240 g", "2 x 120 g")}")
    .starts_with("expected an amount")
}

test "the pantry takes so many of a size" {
  typed = each("2 lb", "2 × 1 lb", "2 x 1 lb", "2X1lb", "1/2 x 4 lb", "1 1/3 × 1 lb + 8 oz")
  expect supply_of("beef", "[Pantry]\nbeef: {typed}").pantry == [amount_of("2 lb")]
}

test "a count that the list writes with its name can be typed into the pantry" {
  (name, typed) = each(
    ("eggs", "2 × 3 Eggs"),
    ("x-large eggs", "6 x-large eggs"),
    ("cloves", "6 cloves"),
    ("1/2 lb steaks", "2 × 3 of 1/2 lb steaks"),
  )
  expect supply_of(
    name,
    "[Recipe: Stew]\nserves: 1\n- 1 of {name}\n[Pantry]\n{name}: {typed}",
  ).pantry == [amount_of("6")]
  expect mistake_in("[Pantry]\neggs, onions: 6 eggs").starts_with("expected an amount")
}

test "a name that's repeated in a line counts once" {
  expect supply_of("eggs", "[Pantry]\neggs, Eggs: 6").pantry == [amount_of("6")]
}

test "the pantry takes one amount, or plenty" {
  expect mistake_in("[Pantry]\neggs: {each("2-3", "2 x 6 to 12")}").contains("this is a range")
  expect mistake_in("[Pantry]\nbutter: 1 stick + 2 tbsp").starts_with("amounts can be added only")
  typed = each(
    "",
    "0",
    "some",
    "1 box",
    "x 12",
    "2 x",
    "0 x 12",
    "2 x 2 x 6",
    "1 lb x 2",
    "2 x plenty",
    "1,000 g",
  )
  expect mistake_in("[Pantry]\neggs: {typed}").starts_with("expected an amount")
}

test "an ingredient has one package, whose size is one amount" {
  expect mistake_in("[Packages]\neggs: {each("plenty", "2 × 6", "6 or 12", "0")}")
    .starts_with("expected an amount")
  expect mistake_in("[Packages]\neggs: 12\n{each("", "[Packages]\n")}eggs: {each(6, 12)}")
    == `"eggs" already has a package size`
}

const sections = [("Equivalents", "1 = 50 g"), ("Pantry", "6"), ("Packages", "1")]

test "a line names only ingredients that the rest of the kitchen has" {
  (heading, value) = each(sections)
  expect mistake_in("[{heading}]\neggs, egg: {value}")
    == `no label, substitution or recipe line has "egg"`
  expect mistake_in("[{heading}]\nCake: 1").starts_with(`"Cake" is a recipe`)
  expect mistake_in("[{heading}]\neggs,: {value}") == "a name is missing"
  expect mistake_in("[{heading}]\neggs {value}").starts_with("expected names and then a colon")
}

test "a label, a substitution or a recipe's line makes a name known, even from further down" {
  (heading, value) = each(sections)
  below = each(
    "[Labels]\nfigs: pareve",
    "[Substitutions]\nfigs = onions",
    "[Substitutions]\nonions = figs",
    "[Recipe: Jam]\nmakes: 1 jar\n- figs",
  )
  expect mistake_in("[{heading}]\nfigs: {value}\n{below}") == "no mistake"
}

test "a mistake here is reported before one in a note" {
  (heading, value) = each(sections)
  expect mistake_in("[Recipe: Jam]\nmakes: 1 jar\n- figs, salt\n[{heading}]\negg: {value}")
    .starts_with("no label")
}
