import ./kitchen { Kitchen }
import ./substitution { Place }
import ./samples { dinner, meal_text, named, substitution_worded }
import ./samples/kitchens { casserole_kitchen }

fn summary(meal: Meal) -> List<Text> {
  of_meal(meal).map((id, batch) => {
    owner = id.only_for.map(dish => " for {dish}") else ""
    amounts = batch.portions.map(each => each.line.amount.map(amount => amount.text()) else "some")
    "{batch.amount.text()} {id.recipe}{owner}: {amounts.join(", ")}"
  })
}

test "each nested recipe is scaled to what's needed of it" {
  expect summary(dinner("6 servings Casserole")) == [
    "6 servings casserole: 3 lb, 1 1/2 cups, some",
    "1 1/2 cups sauce: 3 tbsp, 1 1/2 cups",
    "3 tbsp roux: 1 1/2 tbsp, 1 1/2 tbsp",
  ]
}

test "dishes share one batch of a recipe, even if it's a dish itself" {
  expect summary(dinner("Steak, Salad, 1/3 cup Relish")) == [
    "4 servings steak: 2 lb, 1/2 cup",
    "1 1/3 cups relish: 4, 2 2/3 oz",
    "4 servings salad: 1 head, 1/2 cup",
  ]
}

test "a separate batch is taken out of the shared one, with every recipe above it" {
  place = Place { dish: named("casserole"), recipe: named("roux") }
  meal =
    substitution_worded("1 cup butter = 3/4 cup oil").only_at(place, dinner("Casserole, Sauce"))
  expect summary(meal) == [
    "4 servings casserole for casserole: 2 lb, 1 cup, some",
    "1 cup sauce for casserole: 2 tbsp, 1 cup",
    "2 tbsp roux for casserole: 2 1/4 tsp, 1 tbsp",
    "2 cups sauce: 1/4 cup, 2 cups",
    "1/4 cup roux: 2 tbsp, 2 tbsp",
  ]
}

test "a recipe that's reached along 2^100 paths is added up without following each" {
  var text = meal_text("Dinner", "meat", "r0") + "[Recipe: r100]\nmakes: 1\n- 1 g salt\n"
  for level in 0..100 {
    text.add("[Recipe: r{level}]\nmakes: 1\n- 1 r{level + 1}\n- 1 r{level + 1}\n")
  }

  expect summary(Kitchen.parse(casserole_kitchen(text)).meals[0]).last()
    == "1267650600228229401496703205376 r100: 1267650600228229401496703205376 g"
}
