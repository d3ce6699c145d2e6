// Turning the pages. The tests in view/ have the rest of the interface, by topic.
import system { FakeDisk }
import ./samples { dinner_kitchen, paths }
import ./view/window { Window, down, right }

with Fs, Disk, FileInfo, FileControl = FakeDisk.new()

test "any decision can be taken back from its page" {
  var window = Window.open(dinner_kitchen("Mash, Casserole"))
  expect window.press("xx{right}{down}u").contains(`Took back "Dinner: dropped Mash"`)
  expect paths(window.app.queue) == ["mash>butter"]
}

test "the recipes and the shopping list can be read as drafts, and follow each change" {
  var window = Window.open(dinner_kitchen("Mash"))
  expect window.press("s1{right}{right}").contains("1 1/2 tbsp oil (instead of butter)")
  expect window.press(right).contains("[ ] oil: 1 1/2 tbsp")
  screen = window.press("u")
  expect screen.contains("[ ] butter: 2 tbsp") and screen.contains("Draft, with 1 question open")
}
