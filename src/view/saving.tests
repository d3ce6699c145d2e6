// Decisions are saved at once, and are set aside if kitchen.txt no longer allows them.
import io
import system { FakeDisk }
import ../folder
import ../papers
import ../samples { dinner_kitchen, meal_text, paths, swap_at }
import ../samples/kitchens { casserole_kitchen, example_kitchen, pie_kitchen }
import ./window {
  Choices, Window, down, save_decisions, save_kitchen, written_list, written_recipes,
}

with Fs, Disk, FileInfo, FileControl = FakeDisk.new()

test "x drops the dish, and that's saved at once" {
  var window = Window.open(dinner_kitchen("Mash, Casserole"))
  screen = window.press("{down}{down}x")
  expect screen.contains("Dinner: dropped Casserole") and screen.contains("Question 1 of 1")
  expect folder.load("menu").plan == window.app.plan.value
  expect window.press("x").contains("nothing clashes")
}

test "a decision that can't be saved isn't made" {
  var window = Window.open(dinner_kitchen("Mash"))
  Fs.free_bytes = 0
  screen = window.press("x")
  expect screen.contains("couldn't be saved") and screen.contains("Question 1 of 1")
}

test "u takes back the latest decision, even one from an earlier sitting" {
  var window = Window.open(dinner_kitchen("Mash, Casserole"))
  _ = window.press("xx")
  window = Window.open(dinner_kitchen("Mash, Casserole"))
  expect window.press("u").contains(`Took back "Dinner: dropped Casserole"`)
  _ = window.press("uu")
  expect window.app.queue.value.size == 3 and folder.load("menu").plan.decisions.is_empty()
}

test "whatever is pressed, on any screen, what's shown is what's saved" (
  choices: Choices,
  columns: u8,
  rows: u8,
) {
  customs = "[Household]\nno fish with meat in a dish"
  var window = Window.open(
    casserole_kitchen(
      customs
        + meal_text("Dinner", "meat", "Tea, Steak, Casserole")
        + meal_text("Lunch", "dairy", "Casserole")
    )
  )
  window.session.resize((Int(columns), Int(rows) / 4))
  _ = window.press("")
  for choice in choices {
    _ = window.send_any(choice)
    expect folder.load("menu").plan == window.app.plan.value
    expect window.app.plan.meals[1] == window.app.plan.kitchen.meals[1]

    // If she left now, she'd be told whether she can cook and shop from the files.
    is_current = window.app.queue.value.is_empty()
      and io.exists("menu/shopping-list.txt")
      and written_list() == papers.shopping_text(window.app.plan)
      and written_recipes() == papers.recipes_text(window.app.plan)
    expect window.app.farewell()
      .contains(if is_current { "are up to date" } else { "aren't up to date" })
  }
}

test "a decision stays in force after its clash is mended, until it's undone" {
  var window = Window.open(pie_kitchen("- 1/2 cup butter", guests: 8))
  _ = window.press("xq")
  window = Window.open(pie_kitchen("- 1/2 cup oil", guests: 8))
  _ = window.press("w")
  expect written_recipes().contains("Dropped: Pie")
  expect written_list() == "Shopping list\n=============\n"
  _ = window.press("uw")
  expect written_list().contains("[ ] beef: 2 lb\n") and written_list().contains("[ ] oil: 1 cup\n")
}

test "a saved decision to put a recipe in a line with no amount is set aside" {
  save_decisions([swap_at("dinner", "milk = Almond milk")])
  var window = Window.open(pie_kitchen("- milk, to brush"))
  expect window.press("").contains("1 decision was set aside")
  expect paths(window.app.queue) == ["pie>milk"]
}

test "she's warned that her next decision will forget one that was set aside, and it does" {
  var window = Window.open(example_kitchen)
  _ = window.press("s1")
  window = Window.open(example_kitchen.replace("Seder", "First Seder"))
  screen = window.press("")
  expect screen.contains("1 decision was set aside.")
  expect screen.contains("Your next decision will forget it.")
  _ = window.press("x")
  expect Window.open(example_kitchen).app.plan.decisions.is_empty()
}

test "w stops to say that a decision was set aside, and writes the next time" {
  var window = Window.open(dinner_kitchen("Mash, Steak"))
  _ = window.press("x")
  save_kitchen(dinner_kitchen("Steak"))
  expect window.press("w").contains("1 decision was set aside")
  expect window.press("w").contains("Wrote")
}

test "w stops to say that a decision applies again, and writes the next time" {
  var window = Window.open(dinner_kitchen("Mash, Steak"))
  _ = window.press("x")
  save_kitchen(dinner_kitchen("Steak"))
  _ = window.press("r")
  save_kitchen(dinner_kitchen("Mash, Steak"))
  expect window.press("w").contains("Nothing was written")
  expect window.press("w").contains("Wrote")
}
