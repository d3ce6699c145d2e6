// What the page says about the selected question.
import system { FakeDisk }
import ../samples { dinner_kitchen, meal_text }
import ../samples/kitchens { casserole_kitchen }
import ./window { Window, down }

with Fs, Disk, FileInfo, FileControl = FakeDisk.new()

test "the selected clash is shown with its path" {
  var window = Window.open(dinner_kitchen("Casserole"))
  expect window.press("").contains("Casserole › Sauce › milk (dairy)")
  screen = window.press(down)
  expect screen.contains("Question 2 of 2") and screen.contains("That puts dairy in a meat meal.")
  expect screen.contains("Casserole › Sauce › Roux › butter (dairy)")
}

test "when two ingredients meet, both paths are shown, and either dish can go" {
  customs = "[Household]\nno fish with meat at a meal"
  var window = Window.open(casserole_kitchen(customs + meal_text("Dinner", "meat", "Salad, Steak")))
  screen = window.press("")
  expect screen.contains("Salad › Relish › anchovies") and screen.contains("meets Steak › beef")
  expect window.press("ox").contains("Dinner: dropped Steak") and window.app.queue.value.is_empty()
}

test "a very long path still shows its ingredient" {
  var text = meal_text("Dinner", "meat", "r0") + "[Recipe: r100]\nmakes: 1\n- butter\n"
  for level in 0..100 { text.add("[Recipe: r{level}]\nmakes: 1\n- r{level + 1}\n") }
  var window = Window.open(casserole_kitchen(text))
  screen = window.press("")
  expect screen.contains("r5 › (89 more) › r95") and screen.contains("r100 › butter")
}
