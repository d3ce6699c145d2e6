// A Session runs the view with no terminal.
import io
import system { FakeDisk }
import ./folder
import ./samples { meal_text, pantry }

with Fs, Disk, FileInfo, FileControl = FakeDisk.new()

const down = "\x1b[B"

type Window { app: App, session: ui.Session }

fn write_kitchen(text: Str) {
  io.make_folders("menu")
  io.save("menu/kitchen.txt", pantry + text)
}

fn open(text: Str) -> Window {
  write_kitchen(text)
  Window { app: App("menu", folder.load("menu")), session: ui.Session.new((80, 24)) }
}

// Returns the text on the screen after these keys.
fn Window.press(edit self, keys: Str) -> Text {
  @session.send_keys(keys, uses_alt: false)
  @session.render((edit provider) => with ui.View = edit provider { show(edit @app) }).text()
}

test "the selected clash is shown with its path" {
  var window = open(meal_text("Dinner", "meat", "Casserole"))
  expect window.press("").contains("Casserole › Sauce › milk (dairy)")
  screen = window.press(down)
  expect screen.contains("Question 2 of 2") and screen.contains("That puts dairy in a meat meal.")
  expect screen.contains("Casserole › Sauce › Roux › butter (dairy)")
}

test "x drops the dish, and that's saved at once" {
  var window = open(meal_text("Dinner", "meat", "Mash, Casserole"))
  screen = window.press("{down}{down}x")
  expect screen.contains("Dinner: dropped Casserole") and screen.contains("Question 1 of 1")
  expect folder.load("menu").plan == window.app.plan.value
  expect window.press("x").contains("nothing clashes")
}

test "a decision that can't be saved isn't made" {
  var window = open(meal_text("Dinner", "meat", "Mash"))
  Fs.free_bytes = 0
  screen = window.press("x")
  expect screen.contains("couldn't be saved") and screen.contains("Question 1 of 1")
}

test "when two ingredients meet, both paths are shown, and either dish can go" {
  customs = "[Household]\nno fish with meat at a meal"
  var window = open(customs + meal_text("Dinner", "meat", "Salad, Steak"))
  screen = window.press("")
  expect screen.contains("Salad › Relish › anchovies") and screen.contains("meets Steak › beef")
  expect window.press("ox").contains("Dinner: dropped Steak") and window.app.queue.value.is_empty()
}
