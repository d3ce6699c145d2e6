import ./kitchen { Kitchen }
import ./samples { dinner, named, substitution_worded }
import ./samples/kitchens { cake_kitchen, casserole_kitchen }

// The lines of a recipe, as it's made for the dish at this position.
fn lines(meal: Meal, dish: Size, recipe: Str) -> List<Text> {
  found = meal.dishes[dish].book.recipes.get(named(recipe)) else panic("no such recipe")
  found.lines.map(line => "{line.amount.map(amount => amount.text()) else "some"} {line.item}")
}

test "a substitute is rescaled to each line, in every dish of the meal" {
  meal = substitution_worded("1 cup butter = 3/4 cup oil").throughout(dinner("Casserole, Mash"))
  expect lines(meal, 0, "roux") == ["3 tbsp oil", "1/4 cup flour"]
  expect lines(meal, 1, "mash") == ["1 lb potatoes", "1 1/2 tbsp oil"]
}

test "a substitute may have several parts, and be a recipe" {
  cashew = substitution_worded("1 cup milk = 1/2 cup Cashew cream + 1/2 cup water")
  expect lines(cashew.throughout(dinner("Casserole")), 0, "sauce")
    == ["1/4 cup roux", "1 cup cashew cream", "1 cup water"]
}

test "a whole recipe can be replaced, measure for measure" {
  meal = substitution_worded("Sauce = Cashew cream").throughout(dinner("Casserole"))
  expect lines(meal, 0, "casserole") == ["2 lb potatoes", "1 cup cashew cream", "some salt"]
}

test "an amount that's left to the cook stays so, and the line says what it replaced" {
  line = Line { item: named("butter"), amount: none, note: "for the pan" }
  expect substitution_worded("1 cup butter = 3/4 cup oil").replacement(line, Cookbook {}) == [
    Line {
      item: named("oil"),
      amount: none,
      instead_of: Original { item: named("butter"), note: "for the pan" },
    },
  ]
}

test "a separate batch changes one recipe for one dish" {
  place = Place { dish: named("steak"), recipe: named("relish") }
  meal = substitution_worded("1 oz anchovies = 1/2 tsp salt").only_at(place, dinner("Steak, Salad"))
  expect lines(meal, 0, "relish") == ["3 tomatoes", "1 tsp salt"]
  expect lines(meal, 1, "relish") == ["3 tomatoes", "2 oz anchovies"]
}

test "a weight is never guessed from a volume" {
  expect substitution_worded("100 g butter = 80 ml oil").throughout(dinner("Mash")) fails :not_there
}

// What Pie's stick of butter becomes.
fn in_place_of_butter(wording: Str) -> Text {
  kitchen = Kitchen.parse(cake_kitchen("oil: 1 stick = 100 g\n[Substitutions]\n{wording}"))
  lines(kitchen.substitution(wording).throughout(kitchen.meals[0]), 0, "pie")[1]
}

test "a line converts through the equivalents of what's replaced, and no other ingredient's" {
  expect in_place_of_butter("1 cup butter = 3/4 cup oil") == "1/4 cup + 2 tbsp oil"
  expect in_place_of_butter("1 lb butter = 350 g oil") == "87 1/2 g oil"
  expect in_place_of_butter("100 g butter = 80 g oil") fails Refusal.not_there
}

test "a substitute that's measure for measure keeps the line's unit, whatever the equivalents" {
  expect in_place_of_butter("butter = oil") == "1 stick oil"
}

test "a substitute can't contain what it replaces" {
  roux = substitution_worded("1 cup flour = 1 cup Roux")
  expect roux.throughout(dinner("Casserole")) fails :contains_itself
  expect roux.only_at(
    Place { dish: named("casserole"), recipe: named("roux") },
    dinner("Casserole"),
  ) fails :contains_itself
}

test "a substitution has amounts on all of its parts or on none" {
  wording = each(
    "butter",
    "1 cup butter = oil",
    "butter = 1 cup oil",
    "butter = oil + salt",
    "a = b = c",
    "butter = oil, lard",
    "butter =",
  )
  expect Kitchen.parse(casserole_kitchen("[Substitutions]\n{wording}")) fails _
}
