// Cautions as the cook meets them: on the screen, and in the recipes that she writes.
import system { FakeDisk }
import ../samples { to_buy }
import ../samples/kitchens { butter_to_oil, creamy_pie, mash_kitchen, pie_kitchen }
import ./window { Window, left, right, save_kitchen, written_from, written_recipes }

with Fs, Disk, FileInfo, FileControl = FakeDisk.new()

test "the queue's page and w say how many cautions the recipes have" {
  (pie, count, summary) = each(
    ("", 1, "The recipes have 1 caution."),
    (
      "- 1 tbsp oil, plus butter for the pan\n> Brush with MILK (or butter), then more milk.",
      4,
      "The recipes have 4 cautions.",
    ),
  )
  var window = Window.open(mash_kitchen(pie))
  screen = window.press("s1")
  expect screen.contains(summary) and not screen.contains("nothing clashes")
  expect window.press("w").contains("Wrote adapted-recipes.txt and shopping-list.txt. {summary}")
  expect written_recipes().count("\n  ! Mentions ") == count
  window = Window.open(mash_kitchen(pie))
  expect window.press("").contains(summary)
}

test "w counts a caution that was added to the kitchen since it was read" {
  var window = Window.open(pie_kitchen())
  screen = window.press("w")
  expect screen.contains("nothing clashes") and not screen.contains("caution")
  save_kitchen(pie_kitchen("> Brush with milk."))
  expect window.press("w").contains("shopping-list.txt. The recipes have 1 caution.")
}

test "a caution on the Recipes page follows a label that's given or taken back" {
  cake = "[Recipe: Cake]\nserves: 4\n- 1 cup cream"
  var window = Window.open(mash_kitchen(pie: "> Serve with cream.\n{cake}", lunch: "- Cake"))
  before = window.press("s1{right}{right}")
  expect before.contains("Serve with cream.") and not before.contains("Mentions cream")
  labeled = window.press("{left}{left}d\r{right}{right}")
  below = labeled.cut_text("│ 1. Serve with cream.").1 else panic("the step is shown")
  expect below.lines()[1].starts_with("│   ! Mentions cream: dairy in a meat meal ")
  undone = window.press("u")
  expect undone.contains("Serve with cream.") and not undone.contains("Mentions cream")
}

test "a step that calls for a replaced recipe or unlabeled ingredient has a caution" {
  var window = Window.open(pie_kitchen(creamy_pie, guests: 8))
  expect window.press("s1s2w").contains("shopping-list.txt. The recipes have 2 cautions.")
  expect to_buy(window.app.plan) == ["beef: 2 lb", "stock: 3 cups"]
  expect written_recipes().ends_with("""
    - 2 cups stock (instead of White sauce)
    - 1 cup stock (instead of cream)
    1. Stir in the cream, then pour on the white sauce.
      ! Mentions cream: replaced in this recipe
      ! Mentions White sauce: replaced in this recipe
    2. Bake until creamy.

    """)
}

test "a labeled ingredient is judged by its label, and a recipe that's still a line has no caution" {
  kitchen = pie_kitchen("{creamy_pie}\n[Labels]\ncream: dairy")
  (recipes, _) = written_from(kitchen.replace("White sauce = stock", "milk = stock"), "s1s1w")
  expect recipes.lines().filter(line => line.contains("!"))
    == ["  ! Mentions cream: dairy in a meat meal"]
}

test "a substitute with no label that's replaced in its turn gets no caution" {
  pie = "- 1/2 cup butter\n> Melt the butter.\n> Brush with margarine."
  var window = Window.open(pie_kitchen("{pie}\n{butter_to_oil}", guests: 8))
  expect window.press("s1s1w").contains("shopping-list.txt. The recipes have 1 caution.")
  expect written_recipes().ends_with("""
    - 1 cup oil (instead of butter)
    1. Melt the butter.
      ! Mentions butter: dairy in a meat meal
    2. Brush with margarine.

    """)
}
