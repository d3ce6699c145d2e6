// What the page says about the selected question.
import system { FakeDisk }
import ../samples { dinner_kitchen, meal_text }
import ../samples/kitchens { casserole_kitchen, pie_kitchen }
import ./window { Window, down }

with Fs, Disk, FileInfo, FileControl = FakeDisk.new()

test "the selected clash is shown with its path" {
  var window = Window.open(dinner_kitchen("Casserole"))
  expect window.press("").contains("Casserole › Sauce › milk (dairy)")
  screen = window.press(down)
  expect screen.contains("Question 2 of 2") and screen.contains("That puts dairy in a meat meal.")
  expect screen.contains("Casserole › Sauce › Roux › butter (dairy)")
}

test "when two ingredients meet, both paths are shown, and either dish can go" {
  customs = "[Household]\nno fish with meat at a meal"
  var window = Window.open(casserole_kitchen(customs + meal_text("Dinner", "meat", "Salad, Steak")))
  screen = window.press("")
  expect screen.contains("Salad › Relish › anchovies") and screen.contains("meets Steak › beef")
  expect window.press("ox").contains("Dinner: dropped Steak") and window.app.queue.value.is_empty()
}

test "a very long path still shows its ingredient" {
  var text = meal_text("Dinner", "meat", "r0") + "[Recipe: r100]\nmakes: 1\n- butter\n"
  for level in 0..100 { text.add("[Recipe: r{level}]\nmakes: 1\n- r{level + 1}\n") }
  var window = Window.open(casserole_kitchen(text))
  screen = window.press("")
  expect screen.contains("r5 › (89 more) › r95") and screen.contains("r100 › butter")
}

// A Pie that has R1 inside it, which has R2, and so on. The last of them has butter.
fn nested_pie(depth: Size) -> Text {
  recipes = List.filled_by(depth, at => "- R{at + 1}\n[Recipe: R{at + 1}]\nmakes: 1\n")
  pie_kitchen("{recipes.join("")}- butter")
}

// The rows of the question's path, without the panel's border.
fn path_rows(kitchen: Str) -> List<Text> {
  var window = Window.open(kitchen)
  screen = window.press("")
  screen.lines()
    .filter(row => row.contains("›") or row.contains("(dairy)"))
    .map(row => Text(row.replace("│", "").trim()))
}

test "a path of 13 recipes is shown whole, and one of 14 loses its middle" {
  expect path_rows(nested_pie(12)).join(" ")
    == "Pie › R1 › R2 › R3 › R4 › R5 › R6 › R7 › R8 › R9 › R10 › R11 › R12 › butter (dairy)"
  expect path_rows(nested_pie(13)) == [
    "Pie › R1 › R2 › R3 › R4 › R5 › (2 more) › R8 › R9 › R10 › R11 › R12 › R13 ›",
    "butter (dairy)",
  ]
}
