// Turning the pages. The tests in view/ have the rest of the interface, by topic.
import system { FakeDisk }
import ./samples { dinner_kitchen, paths }
import ./samples/kitchens { butter_to_oil, pie_kitchen }
import ./view/window { Window, down, right }

with Fs, Disk, FileInfo, FileControl = FakeDisk.new()

test "any decision can be taken back from its page" {
  var window = Window.open(dinner_kitchen("Mash, Casserole"))
  expect window.press("xx{right}{down}u").contains(`Took back "Dinner: dropped Mash"`)
  expect paths(window.app.queue) == ["mash>butter"]
}

test "taking back a decision counts those that go with it" {
  var window = Window.open(pie_kitchen("- 1/2 cup butter\n{butter_to_oil}"))
  screen = window.press("s1s1{right}{down}u")
  expect screen.contains(`Took back "Dinner: butter = margarine", and 1 that depended on it`)
  expect screen.contains("You haven't decided anything yet.")
  expect paths(window.app.queue) == ["pie>butter"]
}

test "the recipes and the shopping list can be read as drafts, and follow each change" {
  var window = Window.open(dinner_kitchen("Mash"))
  expect window.press("s1{right}{right}").contains("1 1/2 tbsp oil (instead of butter)")
  expect window.press(right).contains("[ ] oil: 1 1/2 tbsp")
  screen = window.press("u")
  expect screen.contains("[ ] butter: 2 tbsp") and screen.contains("Draft, with 1 question open")
}

test "with no question open, the recipes are ready to write, and reading them doesn't write them" {
  var window = Window.open(pie_kitchen())
  expect window.press("r").contains("Read kitchen.txt again.")
  expect window.press("{right}{right}").contains("Ready to write")
  _ = window.press("q")
  expect window.session.has_quit()
  expect window.app.farewell()
    == "Your decisions are saved, but the recipes and the list aren't up "
      + "to date. Come back and press w."
}
