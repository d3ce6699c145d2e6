import ./plan { Drop, SeparateBatch }
import ./substitution { Place }
import ./samples { dinner_kitchen, meal_text, named, plan_of, swap_at, to_buy }
import ./samples/kitchens { cake_kitchen, casserole_kitchen, pie_kitchen, week_kitchen }

test "nothing is finished while there's a clash or an unlabeled ingredient" {
  expect finish(plan_of(dinner_kitchen(each("Mash", "Tea")))) is none
}

test "the recipes show each substitute, separate batch and dropped dish" {
  place = Place { dish: named("steak"), recipe: named("relish") }
  plan = plan_of(dinner_kitchen("Steak, Salad, Casserole, Tea"), [
    :separate_batch(SeparateBatch {
      meal: named("dinner"),
      wording: "1 oz anchovies = 1/2 tsp salt",
      place,
    }),
    swap_at("dinner", "Sauce = Cashew cream"),
    :drop(Drop { meal: named("dinner"), dish: named("tea") }),
  ])
  expect finish(plan)?.recipes == """
    Dinner, a meat meal for 4
    =========================
    Dropped: Tea

    Steak
    -----
    Makes 4 servings
    - 2 lb beef
    - 1/2 cup Relish (separate batch for Steak)

    Relish (separate batch for Steak)
    ---------------------------------
    Makes 1/2 cup
    - 1 1/2 tomatoes
    - 1/2 tsp salt (instead of anchovies)

    Salad
    -----
    Makes 4 servings
    - 1 head lettuce
    - 1/2 cup Relish

    Relish
    ------
    Makes 1/2 cup, for Salad
    - 1 1/2 tomatoes
    - 1 oz anchovies

    Casserole
    ---------
    Makes 4 servings
    - 2 lb potatoes, sliced
    - 1 cup Cashew cream (instead of Sauce)
    - some salt
    1. Layer and bake.

    Cashew cream
    ------------
    Makes 1 cup, for Casserole
    - 50 g cashews
    - 3/4 cup water

    """
}

test "one shopping list adds up every meal, and keeps measures that don't convert apart" {
  chips = "[Recipe: Chips]\nserves: 3\n- 500 g potatoes\n- 1 tsp salt\n"
  menu = meal_text("Dinner", "meat", "Steak, Mash, Chips")
    + meal_text("Lunch", "dairy", "Casserole, Mash")
  plan = plan_of(casserole_kitchen(chips + menu), [swap_at("dinner", "1 cup butter = 3/4 cup oil")])
  expect finish(plan)?.shopping_list == """
    Shopping list
    =============

    Meat
    ----
    [ ] beef: 2 lb

    Dairy
    -----
    [ ] butter: 3 tbsp
    [ ] milk: 1 cup

    Pareve
    ------
    [ ] anchovies: 1 oz
    [ ] flour: 1 tbsp
    [ ] oil: 1 1/2 tbsp
    [ ] potatoes: 4 lb + 666 2/3 g
    [ ] salt: 1 1/3 tsp + more as needed
    [ ] tomatoes: 1 1/2

    """
}

test "a note that lists no known name is copied, and nothing in it is bought" {
  plan =
    plan_of(pie_kitchen("- 2 oz almonds, soaked in water, peeled and chopped\n- salt, to taste"))
  expect recipes_text(plan).contains("- 6 oz almonds, soaked in water, peeled and chopped\n")
  expect to_buy(plan) == ["beef: 3 lb", "almonds: 6 oz", "salt: as needed"]
}

test "the whole of an amount is rescaled" {
  plan = plan_of(
    pie_kitchen(
      "- 1 cup + 2 tbsp flour\n- 1 lb 4 oz almonds\n- ⅜ cup oil\n- 1 tbsp plus 1 tsp salt"
    )
  )
  expect plan.questions().is_empty()
  expect recipes_text(plan).contains("- 3 1/4 cups + 2 tbsp flour\n- 3 3/4 lb almonds\n")
  expect to_buy(plan) == [
    "beef: 3 lb",
    "almonds: 3 3/4 lb",
    "flour: 3 1/4 cups + 2 tbsp",
    "oil: 1 cup + 2 tbsp",
    "salt: 1/4 cup",
  ]
}

test "a part of a substitution may have a sum for its amount" {
  wording = "1 cup butter = 1/2 cup + 2 tbsp oil + 1/4 tsp salt"
  plan =
    plan_of(pie_kitchen("- 1 cup butter\n[Substitutions]\n{wording}"), [swap_at("dinner", wording)])
  expect plan.questions().is_empty()
  expect to_buy(plan) == ["beef: 3 lb", "oil: 1 3/4 cups + 2 tbsp", "salt: 3/4 tsp"]
}

test "a count on the list can't be taken for part of the next total" {
  expect to_buy(plan_of(pie_kitchen("- 2 almonds\n- 1/2 cup almonds")))
    == ["beef: 3 lb", "almonds: 6 almonds + 1 1/2 cups"]
}

// What's written from the cake's kitchen, once Pie has oil in place of butter.
fn cake_papers(more: Str) -> Papers {
  finish(plan_of(cake_kitchen(more), [swap_at("dinner", "1 cup butter = 3/4 cup oil")]))
    else panic("a question is open")
}

test "what converts through the equivalents is one total, in the measure of their first amount" {
  expect cake_papers("").shopping_list == """
    Shopping list
    =============

    Meat
    ----
    [ ] beef: 1 1/2 lb

    Dairy
    -----
    [ ] butter: 2 1/2 sticks
    [ ] milk: 5 cups

    Pareve
    ------
    [ ] eggs: 13 1/2
    [ ] flour: 3 cups + 200 g
    [ ] garlic: 12 cloves
    [ ] oil: 1/2 cup + 1 tbsp
    [ ] onions: 4 1/2
    [ ] salt: 1 tsp + more as needed
    [ ] water: 1 1/2 cups

    """
}

test "a total stands where the first of its parts did" {
  lines = "- 1 oz almonds\n- 1 jar almonds\n- 1 cup almonds\n- almonds"
  expect to_buy(plan_of(pie_kitchen("{lines}\n[Equivalents]\nalmonds: 150 g = 1 cup = 5 oz")))
    == ["beef: 3 lb", "almonds: 540 g + 3 jars + more as needed"]
}

// The rows of the cake's list that `more` changes. It may change no recipe, and lose no row.
fn changed_rows(more: Str) -> List<Text> {
  (before, after) = (cake_papers(""), cake_papers(more))
  expect after.recipes == before.recipes
  expect after.shopping_list.count(": ") == before.shopping_list.count(": ")
  after.shopping_list.lines()
    .filter(row => not before.shopping_list.lines().has(row))
    .map(row => Text(row))
}

test "the pantry is taken off, and what it covers moves to the end of the list" {
  more = "[Pantry]\nwater, salt: plenty\nmilk: 2 × 1 quart\nbutter: 10 oz\nbeef: 1 lb"
  rows = changed_rows(more)
  expect rows == [
    "[ ] beef: 8 oz (need 1 1/2 lb, have 1 lb)",
    "Already at home",
    "---------------",
    "butter: need 2 1/2 sticks, have 2 1/2 sticks",
    "milk: need 5 cups, have 8 cups",
    "salt: need 1 tsp + more as needed, have plenty",
    "water: need 1 1/2 cups, have plenty",
  ]
  list = cake_papers(more).shopping_list
  expect list.ends_with("[ ] onions: 4 1/2\n\n{rows[1..].join("\n")}\n")
  expect not list.contains("Dairy")
}

test "the pantry is taken off once, and not for each meal" {
  expect changed_rows("[Pantry]\neggs: 9") == ["[ ] eggs: 4 1/2 (need 13 1/2, have 9)"]
}

test "all that she has is shown, whether or not it converts, unless she has plenty" {
  expect changed_rows("[Pantry]\nonions: 1 cup\nonions: 1\nonions: 1/2 cup")
    == ["[ ] onions: 3 1/2 (need 4 1/2, have 1 1/2 cups + 1 onions)"]
  expect changed_rows("[Pantry]\nonions: 1\nonions: Plenty\nonions: 2").last()
    == "onions: need 4 1/2, have plenty"
}

test "what no recipe uses isn't listed" {
  expect changed_rows("[Labels]\nfigs: pareve\n[Pantry]\nfigs: {each("plenty", "3")}").is_empty()
}

test "what's bought is rounded up to whole packages" {
  expect changed_rows("""
    garlic: 10 cloves = 1 head
    [Packages]
    butter: 1 lb
    milk: 1 quart
    eggs: 12
    flour: 1 kg
    garlic: 1 head
    onions: 1
    """)
    == [
      "[ ] butter: 1 × 1 lb (need 10 oz)",
      "[ ] milk: 2 × 1 quart (need 5 cups)",
      "[ ] eggs: 2 × 12 (need 13 1/2)",
      "[ ] flour: 3 cups + 1 × 1 kg (need 3 cups + 200 g)",
      "[ ] garlic: 2 heads (need 1 1/5 heads)",
      "[ ] onions: 5 (need 4 1/2)",
    ]
}

test "the pantry is taken off before rounding, in the package's measure" {
  expect changed_rows("""
    flour: 1 cup = 120 g
    [Packages]
    butter: 1 lb
    milk: 1 quart
    eggs: 12
    flour: 500 g
    [Pantry]
    butter: 1 stick
    milk, flour: 1 cup
    eggs: 1
    flour: 100 g
    """)
    == [
      "[ ] butter: 1 × 1 lb (need 10 oz, have 4 oz)",
      "[ ] milk: 1 × 1 quart (need 5 cups, have 1 cup)",
      "[ ] eggs: 2 × 12 (need 13 1/2, have 1)",
      "[ ] flour: 1 × 500 g (need 560 g, have 220 g)",
    ]
}

test "an amount covers only what it converts to, and as needed never becomes a package" {
  expect changed_rows("[Pantry]\nflour: 1 kg\noil: 1 l\nsalt: 1 cup\n[Packages]\nsalt: 2 cups") == [
    "[ ] flour: 3 cups (need 3 cups + 200 g, have 1 kg)",
    "[ ] oil: 1/2 cup + 1 tbsp (need 1/2 cup + 1 tbsp, have 1 l)",
    "[ ] salt: as needed (need 1 tsp + more as needed, have 1 cup)",
  ]
  expect changed_rows("[Packages]\nsalt: 2 cups")
    == ["[ ] salt: 1 × 2 cups + more as needed (need 1 tsp + more as needed)"]
  expect to_buy(plan_of(pie_kitchen("- salt\n[Packages]\nsalt: 1 lb")))[1]
    == "salt: as needed (need as needed)"
}

test "a package that the equivalents don't reach leaves their total exact" {
  expect changed_rows("[Packages]\nbutter: 250 g")
    == ["[ ] butter: 2 1/2 sticks (need 2 1/2 sticks)"]
}

test "a count that's bought beside another total says what it counts" {
  (size, bought) = each(("1", "5"), ("4", "2 × 4"))
  expect to_buy(
    plan_of(pie_kitchen("- 1 1/2 almonds\n- 1 cup almonds\n[Packages]\nalmonds: {size}"))
  )[1] == "almonds: {bought} almonds + 3 cups (need 4 1/2 almonds + 3 cups)"
}

test "a size is written as she typed it, and what she bought can be typed into the pantry" {
  size = each("1.25 LB", "1¼lbs.", "1 lb 4 oz", "1 lb + 4 oz", "20 ounces")
  package = "[Packages]\nbeef: {size}"
  expect changed_rows(package) == ["[ ] beef: 2 × {size} (need 1 1/2 lb)"]
  expect changed_rows("{package}\n[Pantry]\nbeef: 2 × {size}").last()
    == "beef: need 1 1/2 lb, have 2 1/2 lb"
}

// The lines of the kitchen's draft list that have this text.
fn rows_with(text: Str, kitchen: Str) -> List<Text> {
  list = shopping_text(plan_of(kitchen))
  list.lines().filter(row => row.contains(text)).map(row => Text(row))
}

test "trips are in the order in which they're first named, and are spelled as they were then" {
  kitchen = week_kitchen("trip: Veille  de FÊTE", "trip: Dimanche", "trip: veille de fe\u{302}te")
  expect rows_with("Shopping list", kitchen)
    == ["Shopping list: Veille de FÊTE", "Shopping list: Dimanche"]
}

test "a later trip has only what the earlier ones leave of the pantry" {
  kitchen = week_kitchen(supper: "trip: Friday")
  expect rows_with("beef", kitchen)
    == ["[ ] beef: 1 lb (need 2 lb, have 1 lb)", "[ ] beef: 2 lb (need 2 lb)"]
  expect rows_with("beef", "{kitchen}\n[Pantry]\nbeef: 2 lb")
    == ["beef: need 2 lb, have 3 lb", "[ ] beef: 1 lb (need 2 lb, have 1 lb)"]
}

test "a later trip uses the rest of a package before it buys another" {
  kitchen = "{week_kitchen()}\n[Packages]\nflour: 5 cups\nbutter: 3/4 cup"
  expect rows_with("flour", kitchen)
    == ["[ ] flour: 1 × 5 cups (need 4 cups)", "flour: need 1 cup, have 1 cup"]
  expect rows_with("butter", kitchen) == [
    "[ ] butter: 2 × 3/4 cup (need 1 cup)",
    "[ ] butter: 1 × 3/4 cup (need 1 cup, have 1/2 cup)",
  ]
}

test "as needed takes nothing from what a later trip has" {
  expect rows_with("salt", week_kitchen().replace("salt: plenty", "salt: 1 tsp"))
    == ["[ ] salt: as needed (need as needed, have 1 tsp)", "salt: need 1 tsp, have 1 tsp"]
}
