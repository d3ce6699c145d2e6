// A Session runs the view with no terminal.
import io
import system { FakeDisk }
import ./folder
import ./papers
import ./samples { dinner_kitchen, meal_text, paths, swap_at, to_buy }
import ./samples/kitchens {
  cake_kitchen, casserole_kitchen, creamy_pie, example_kitchen, mash_kitchen, pie_kitchen,
  week_kitchen,
}
import ./view/window {
  Choices, Window, down, is_nothing_written, left, right, save_decisions, save_kitchen,
  written_from, written_list, written_recipes,
}

with Fs, Disk, FileInfo, FileControl = FakeDisk.new()

test "x drops the dish, and that's saved at once" {
  var window = Window.open(dinner_kitchen("Mash, Casserole"))
  screen = window.press("{down}{down}x")
  expect screen.contains("Dinner: dropped Casserole") and screen.contains("Question 1 of 1")
  expect folder.load("menu").plan == window.app.plan.value
  expect window.press("x").contains("nothing clashes")
}

test "a decision that can't be saved isn't made" {
  var window = Window.open(dinner_kitchen("Mash"))
  Fs.free_bytes = 0
  screen = window.press("x")
  expect screen.contains("couldn't be saved") and screen.contains("Question 1 of 1")
}

test "u takes back the latest decision, even one from an earlier sitting" {
  var window = Window.open(dinner_kitchen("Mash, Casserole"))
  _ = window.press("xx")
  window = Window.open(dinner_kitchen("Mash, Casserole"))
  expect window.press("u").contains(`Took back "Dinner: dropped Casserole"`)
  _ = window.press("uu")
  expect window.app.queue.value.size == 3 and folder.load("menu").plan.decisions.is_empty()
}

test "any decision can be taken back from its page" {
  var window = Window.open(dinner_kitchen("Mash, Casserole"))
  expect window.press("xx{right}{down}u").contains(`Took back "Dinner: dropped Mash"`)
  expect paths(window.app.queue) == ["mash>butter"]
}

test "the recipes and the shopping list can be read as drafts, and follow each change" {
  var window = Window.open(dinner_kitchen("Mash"))
  expect window.press("s1{right}{right}").contains("1 1/2 tbsp oil (instead of butter)")
  expect window.press(right).contains("[ ] oil: 1 1/2 tbsp")
  screen = window.press("u")
  expect screen.contains("[ ] butter: 2 tbsp") and screen.contains("Draft, with 1 question open")
}

test "w writes nothing until every question is answered" {
  var window = Window.open(dinner_kitchen("Mash"))
  expect window.press("w").contains("Nothing was written: 1 question is still open.")
  expect is_nothing_written()
  expect window.press("s1w").contains("Wrote adapted-recipes.txt and shopping-list.txt.")
  expect written_list().contains("oil: 1 1/2 tbsp")
}

test "w notices a clash that was added to the kitchen since it was read" {
  var window = Window.open(dinner_kitchen("Steak"))
  save_kitchen(dinner_kitchen("Steak, Mash"))
  expect window.press("w").contains("Mash › butter") and is_nothing_written()
}

test "w stops to say that a decision was set aside, and writes the next time" {
  var window = Window.open(dinner_kitchen("Mash, Steak"))
  _ = window.press("x")
  save_kitchen(dinner_kitchen("Steak"))
  expect window.press("w").contains("1 decision was set aside")
  expect window.press("w").contains("Wrote")
}

test "w stops to say that a decision applies again, and writes the next time" {
  var window = Window.open(dinner_kitchen("Mash, Steak"))
  _ = window.press("x")
  save_kitchen(dinner_kitchen("Steak"))
  _ = window.press("r")
  save_kitchen(dinner_kitchen("Mash, Steak"))
  expect window.press("w").contains("Nothing was written")
  expect window.press("w").contains("Wrote")
}

test "w says so if the disk is full" {
  var window = Window.open(dinner_kitchen("Steak"))
  Fs.free_bytes = 0
  expect window.press("w").contains("Couldn't write")
}

test "r picks up a new substitute, and a mistake leaves the menu as it was" {
  lunch = casserole_kitchen(meal_text("Lunch", "dairy", "Steak"))
  var window = Window.open(lunch)
  save_kitchen(lunch + "[Substitutions]\nbeef")
  expect window.press(each("r", "w")).contains("kitchen.txt, line")
    and window.app.queue.value.size == 1
  save_kitchen(lunch + "[Substitutions]\nbeef = potatoes")
  expect window.press("rs1").contains("nothing clashes")
}

test "she's told as she leaves whether the written list is the current one" {
  var window = Window.open(dinner_kitchen("Mash"))
  expect window.app.farewell().contains("1 question is still open")
  _ = window.press("s1")
  expect window.app.farewell().contains("aren't up to date")
  _ = window.press("w")
  expect window.app.farewell().contains("are up to date")
  _ = window.press("ux")
  expect window.app.farewell().contains("aren't up to date")
  _ = window.press("w")
  save_kitchen(dinner_kitchen("Mash, Steak"))
  expect window.app.farewell().contains("aren't up to date")
}

test "she's told as she leaves that the list is old, even if a question is open" {
  var window = Window.open(dinner_kitchen("Steak"))
  _ = window.press("w")
  save_kitchen(dinner_kitchen(each("Steak, Mash", "Steak, Typo")))
  expect window.app.farewell().contains("aren't up to date")
}

test "a mistake that's reported as she leaves can't control the terminal" {
  window = Window.open(dinner_kitchen("Steak"))
  save_kitchen(dinner_kitchen("\x1b[8m"))
  expect window.app.farewell().contains("no recipe is named \"\u{fffd}[8m\"")
}

test "whatever is pressed, on any screen, what's shown is what's saved" (
  choices: Choices,
  columns: u8,
  rows: u8,
) {
  customs = "[Household]\nno fish with meat in a dish"
  var window = Window.open(
    casserole_kitchen(
      customs
        + meal_text("Dinner", "meat", "Tea, Steak, Casserole")
        + meal_text("Lunch", "dairy", "Casserole")
    )
  )
  window.session.resize((Int(columns), Int(rows) / 4))
  _ = window.press("")
  for choice in choices {
    _ = window.send_any(choice)
    expect folder.load("menu").plan == window.app.plan.value
    expect window.app.plan.meals[1] == window.app.plan.kitchen.meals[1]

    // If she left now, she'd be told whether she can cook and shop from the files.
    is_current = window.app.queue.value.is_empty()
      and io.exists("menu/shopping-list.txt")
      and written_list() == papers.shopping_text(window.app.plan)
      and written_recipes() == papers.recipes_text(window.app.plan)
    expect window.app.farewell()
      .contains(if is_current { "are up to date" } else { "aren't up to date" })
  }
}

test "a saved decision to put a recipe in a line with no amount is set aside" {
  save_decisions([swap_at("dinner", "milk = Almond milk")])
  var window = Window.open(pie_kitchen("- milk, to brush"))
  expect window.press("").contains("1 decision was set aside")
  expect paths(window.app.queue) == ["pie>milk"]
}

test "the queue's page and w say how many cautions the recipes have" {
  (pie, count, summary) = each(
    ("", 1, "The recipes have 1 caution."),
    (
      "- 1 tbsp oil, plus butter for the pan\n> Brush with MILK (or butter), then more milk.",
      4,
      "The recipes have 4 cautions.",
    ),
  )
  var window = Window.open(mash_kitchen(pie))
  screen = window.press("s1")
  expect screen.contains(summary) and not screen.contains("nothing clashes")
  expect window.press("w").contains("Wrote adapted-recipes.txt and shopping-list.txt. {summary}")
  expect written_recipes().count("\n  ! Mentions ") == count
  window = Window.open(mash_kitchen(pie))
  expect window.press("").contains(summary)
}

test "w counts a caution that was added to the kitchen since it was read" {
  var window = Window.open(pie_kitchen())
  screen = window.press("w")
  expect screen.contains("nothing clashes") and not screen.contains("caution")
  save_kitchen(pie_kitchen("> Brush with milk."))
  expect window.press("w").contains("shopping-list.txt. The recipes have 1 caution.")
}

test "a caution on the Recipes page follows a label that's given or taken back" {
  cake = "[Recipe: Cake]\nserves: 4\n- 1 cup cream"
  var window = Window.open(mash_kitchen(pie: "> Serve with cream.\n{cake}", lunch: "- Cake"))
  before = window.press("s1{right}{right}")
  expect before.contains("Serve with cream.") and not before.contains("Mentions cream")
  labeled = window.press("{left}{left}d\r{right}{right}")
  below = labeled.cut_text("│ 1. Serve with cream.").1 else panic("the step is shown")
  expect below.lines()[1].starts_with("│   ! Mentions cream: dairy in a meat meal ")
  undone = window.press("u")
  expect undone.contains("Serve with cream.") and not undone.contains("Mentions cream")
}

test "she's warned that her next decision will forget one that was set aside, and it does" {
  var window = Window.open(example_kitchen)
  _ = window.press("s1")
  window = Window.open(example_kitchen.replace("Seder", "First Seder"))
  screen = window.press("")
  expect screen.contains("1 decision was set aside.")
  expect screen.contains("Your next decision will forget it.")
  _ = window.press("x")
  expect Window.open(example_kitchen).app.plan.decisions.is_empty()
}

test "having something answers no question" {
  kitchen = cake_kitchen("[Pantry]\nbutter, oil, water: plenty")
  var window = Window.open(kitchen.replace("salt, water: pareve", "salt: pareve"))
  expect paths(window.app.queue) == ["pie>butter", "pie>water"]
  expect window.press("w").contains("Nothing was written") and is_nothing_written()
  _ = window.press("{right}{right}{right}")
  expect window.app.preview.value.join("\n").ends_with("""
    Not labeled yet
    ---------------
    [ ] water: nothing (need 1 1/2 cups, have plenty)

    Already at home
    ---------------
    butter: need 4 sticks, have plenty
    """)
  expect window.press("{left}{left}{left}xw").contains("Wrote")
  list = written_list()
  expect not list.contains("oil") and not list.contains("water")
  expect list.ends_with("\nbutter: need 2 1/2 sticks, have plenty\n")
}

test "w reads the pantry again, and a decision is set aside once its equivalents are gone" {
  var window = Window.open(cake_kitchen())
  _ = window.press("s1w")
  stocked = cake_kitchen("[Pantry]\neggs: 6")
  save_kitchen(stocked)
  expect window.app.farewell().contains("aren't up to date")
  expect window.press("w").contains("Wrote")
  expect written_list().contains("[ ] eggs: 7 1/2 (need 13 1/2, have 6)\n")
  save_kitchen(stocked.replace("butter: 1 stick = 8 tbsp = 4 oz", ""))
  expect window.press("r").contains("1 decision was set aside")
  expect paths(window.app.queue) == ["pie>butter"]
}

const monday_part = """
  Shopping list: Monday
  =====================
  For Dinner and Supper

  Meat
  ----
  [ ] beef: 3 lb (need 4 lb, have 1 lb)

  Pareve
  ------
  [ ] flour: 4 cups
  [ ] oil: 1 cup

  Already at home
  ---------------
  salt: need as needed, have plenty

  """

const thursday_part = """
  Shopping list: Thursday
  =======================
  For Lunch

  Dairy
  -----
  [ ] butter: 1 cup
  [ ] milk: 2 × 1 quart (need 5 cups)

  Pareve
  ------
  [ ] eggs: 3
  [ ] flour: 1 cup

  Already at home
  ---------------
  salt: need 1 tsp, have plenty

  """

test "the list has a part for each trip" {
  expect written_from(week_kitchen(), "s1w").1 == "{monday_part}\n{thursday_part}"
}

test "with no trips or with one, the sections are for all the meals, and the recipes are the same" {
  (recipes, list) = written_from(week_kitchen("", "", ""), "s1w")
  sections = list.trim_prefix("Shopping list\n=============\n")
  expect sections.starts_with("\nMeat\n") and sections.contains("\n[ ] flour: 5 cups\n")
  expect written_from(week_kitchen(), "s1w").0 == recipes
  heading = "Shopping list: Monday\n=====================\nFor Dinner and Lunch and Supper\n"
  expect written_from(week_kitchen(lunch: "trip:   MONDAY"), "s1w") == (recipes, heading + sections)
}

test "the draft on the screen has the parts too" {
  var window = Window.open(week_kitchen())
  window.session.resize((80, 50))
  expect window.press("w").contains("Nothing was written")
  expect is_nothing_written()
  [_, monday, thursday] = window.press("{right}{right}{right}").split_text("Shopping list: ").list()
    else panic("there are two parts")
  expect monday.starts_with("Monday") and thursday.starts_with("Thursday")
  expect monday.contains("[ ] oil: 1/4 cup ")
  for part in [monday, thursday] {
    dairy = part.cut_text("Dairy").1 else panic("each part has that section")
    expect dairy.lines()[2].contains("[ ] butter: 1 cup ")
  }
}

test "a trip whose dishes are all dropped has just its heading, and uses none of the pantry" {
  expect written_from(week_kitchen(supper: "trip: Friday"), "xw").1 == """
    Shopping list: Monday
    =====================
    For Dinner

    {thursday_part}
    Shopping list: Friday
    =====================
    For Supper

    Meat
    ----
    [ ] beef: 1 lb (need 2 lb, have 1 lb)

    Pareve
    ------
    [ ] oil: 1/4 cup

    """
}

test "w picks up a renamed trip, and sets no decision aside" {
  var window = Window.open(week_kitchen())
  _ = window.press("s1w")
  recipes = written_recipes()
  save_kitchen(week_kitchen(lunch: "trip: Erev Shabbat"))
  expect window.app.farewell().contains("aren't up to date")
  expect window.press("w").contains("Wrote") and window.app.plan.decisions.size == 1
  expect written_recipes() == recipes
  renamed = thursday_part.replace("Thursday\n", "Erev Shabbat\n====")
  expect written_list() == "{monday_part}\n{renamed}"
}

test "a step that calls for a replaced recipe or unlabeled ingredient has a caution" {
  var window = Window.open(pie_kitchen(creamy_pie, guests: 8))
  expect window.press("s1s2w").contains("shopping-list.txt. The recipes have 2 cautions.")
  expect to_buy(window.app.plan) == ["beef: 2 lb", "stock: 3 cups"]
  expect written_recipes().ends_with("""
    - 2 cups stock (instead of White sauce)
    - 1 cup stock (instead of cream)
    1. Stir in the cream, then pour on the white sauce.
      ! Mentions cream: replaced in this recipe
      ! Mentions White sauce: replaced in this recipe
    2. Bake until creamy.

    """)
}

test "a labeled ingredient is judged by its label, and a recipe that's still a line has no caution" {
  kitchen = pie_kitchen("{creamy_pie}\n[Labels]\ncream: dairy")
  (recipes, _) = written_from(kitchen.replace("White sauce = stock", "milk = stock"), "s1s1w")
  expect recipes.lines().filter(line => line.contains("!"))
    == ["  ! Mentions cream: dairy in a meat meal"]
}

test "a mixed number is doubled whole, and a number in a name stays as it is" {
  (typed, keys, written) = each(
    ("1-1/2 cups flour", "w", "3 cups flour"),
    ("1-½ cups flour", "w", "3 cups flour"),
    ("1 1/2cups flour", "w", "3 cups flour"),
    ("2 of 1/2-inch sticks cinnamon", "pw", "4 of 1/2-inch sticks cinnamon"),
    ("3/4 of 1/2-inch sticks cinnamon", "pw", "1 1/2 of 1/2-inch sticks cinnamon"),
    ("2 9-inch crusts", "pw", "4 9-inch crusts"),
    ("2 cups half and half", "pw", "4 cups half and half"),
    ("2 andouilles", "pw", "4 andouilles"),
    ("1 lb 1 1/2-inch cubes", "pw", "2 lb 1 1/2-inch cubes"),
    ("2 cans (14-1/2 oz) figs", "pw", "4 cans (14-1/2 oz) figs"),
  )
  expect written_from(pie_kitchen("- {typed}", guests: 8), keys).0.ends_with("\n- {written}\n")
}
