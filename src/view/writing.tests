// Reading kitchen.txt again, writing the two files, and what she's told about them as she leaves.
import system { FakeDisk }
import ../samples { dinner_kitchen, meal_text, paths }
import ../samples/kitchens { cake_kitchen, casserole_kitchen }
import ./window { Window, is_nothing_written, left, right, save_kitchen, written_list }

with Fs, Disk, FileInfo, FileControl = FakeDisk.new()

test "w writes nothing until every question is answered" {
  var window = Window.open(dinner_kitchen("Mash"))
  expect window.press("w").contains("Nothing was written: 1 question is still open.")
  expect is_nothing_written()
  expect window.press("s1w").contains("Wrote adapted-recipes.txt and shopping-list.txt.")
  expect written_list().contains("oil: 1 1/2 tbsp")
}

test "having something answers no question" {
  kitchen = cake_kitchen("[Pantry]\nbutter, oil, water: plenty")
  var window = Window.open(kitchen.replace("salt, water: pareve", "salt: pareve"))
  expect paths(window.app.queue) == ["pie>butter", "pie>water"]
  expect window.press("w").contains("Nothing was written") and is_nothing_written()
  _ = window.press("{right}{right}{right}")
  expect window.app.preview.value.join("\n").ends_with("""
    Not labeled yet
    ---------------
    [ ] water: nothing (need 1 1/2 cups, have plenty)

    Already at home
    ---------------
    butter: need 4 sticks, have plenty
    """)
  expect window.press("{left}{left}{left}xw").contains("Wrote")
  list = written_list()
  expect not list.contains("oil") and not list.contains("water")
  expect list.ends_with("\nbutter: need 2 1/2 sticks, have plenty\n")
}

test "w says so if the disk is full" {
  var window = Window.open(dinner_kitchen("Steak"))
  Fs.free_bytes = 0
  expect window.press("w").contains("Couldn't write")
}

test "r picks up a new substitute, and a mistake leaves the menu as it was" {
  lunch = casserole_kitchen(meal_text("Lunch", "dairy", "Steak"))
  var window = Window.open(lunch)
  save_kitchen(lunch + "[Substitutions]\nbeef")
  expect window.press(each("r", "w")).contains("kitchen.txt, line")
    and window.app.queue.value.size == 1
  save_kitchen(lunch + "[Substitutions]\nbeef = potatoes")
  expect window.press("rs1").contains("nothing clashes")
}

test "w notices a clash that was added to the kitchen since it was read" {
  var window = Window.open(dinner_kitchen("Steak"))
  save_kitchen(dinner_kitchen("Steak, Mash"))
  expect window.press("w").contains("Mash › butter") and is_nothing_written()
}

test "w reads the pantry again, and a decision is set aside once its equivalents are gone" {
  var window = Window.open(cake_kitchen())
  _ = window.press("s1w")
  stocked = cake_kitchen("[Pantry]\neggs: 6")
  save_kitchen(stocked)
  expect window.app.farewell().contains("aren't up to date")
  expect window.press("w").contains("Wrote")
  expect written_list().contains("[ ] eggs: 7 1/2 (need 13 1/2, have 6)\n")
  save_kitchen(stocked.replace("butter: 1 stick = 8 tbsp = 4 oz", ""))
  expect window.press("r").contains("1 decision was set aside")
  expect paths(window.app.queue) == ["pie>butter"]
}

test "she's told as she leaves whether the written list is the current one" {
  var window = Window.open(dinner_kitchen("Mash"))
  expect window.app.farewell().contains("1 question is still open")
  _ = window.press("s1")
  expect window.app.farewell().contains("aren't up to date")
  _ = window.press("w")
  expect window.app.farewell().contains("are up to date")
  _ = window.press("ux")
  expect window.app.farewell().contains("aren't up to date")
  _ = window.press("w")
  save_kitchen(dinner_kitchen("Mash, Steak"))
  expect window.app.farewell().contains("aren't up to date")
}

test "she's told as she leaves that the list is old, even if a question is open" {
  var window = Window.open(dinner_kitchen("Steak"))
  _ = window.press("w")
  save_kitchen(dinner_kitchen(each("Steak, Mash", "Steak, Typo")))
  expect window.app.farewell().contains("aren't up to date")
}

test "a mistake that's reported as she leaves can't control the terminal" {
  window = Window.open(dinner_kitchen("Steak"))
  save_kitchen(dinner_kitchen("\x1b[8m"))
  expect window.app.farewell().contains("no recipe is named \"\u{fffd}[8m\"")
}
