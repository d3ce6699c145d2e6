// Runs the view with no terminal, on the folder "menu". A test that uses this needs a FakeDisk.
import io
import extra/term_ui as ui
import ../app { App }
import ../folder
import ../plan { Decision }
import ../view

pub const down = "\x1b[B"
pub const right = "\x1b[C"
pub const left = "\x1b[D"

// The sizes of screen on which all that matters has to be in sight.
pub type Columns = Int where 50 <= it <= 120
pub type Rows = Int where 12 <= it <= 40

pub type Window { pub app: App, pub session: ui.Session }

// Opens just this kitchen, at 80 by 24, with any decisions that the test has saved or made so far.
pub fn Window.open(kitchen: [u8]) -> Window {
  save_kitchen(kitchen)
  Window { app: App("menu", folder.load("menu")), session: ui.Session.new((80, 24)) }
}

// Returns the text on the screen after these keys.
pub fn Window.press(edit self, keys: Str) -> Text {
  @session.send_keys(keys, uses_alt: false)
  @session.render((edit provider) => with ui.View = edit provider { view.show(edit @app) }).text()
}

// Sends one of the events that the screen is waiting for, other than q, and returns its text.
pub fn Window.send_any(edit self, choice: u8) -> Text {
  events = @session.active_events().filter(event => event != :key(:char('q'), :plain))
  @session.send_event(events[choice % events.size])
  @press("")
}

pub type Choices = List<u8> where it.size <= 25

// As the cook does in her editor. An open window isn't told.
pub fn save_kitchen(kitchen: [u8]) {
  io.make_folders("menu")
  io.save("menu/kitchen.txt", kitchen)
}

// As an earlier sitting would have.
pub fn save_decisions(decisions: [Decision]) {
  io.make_folders("menu")
  folder.save_decisions("menu", decisions)
}

pub fn written_recipes() -> Text { io.read_text("menu/adapted-recipes.txt") }
pub fn written_list() -> Text { io.read_text("menu/shopping-list.txt") }

pub fn is_nothing_written() -> Bool {
  not io.exists("menu/adapted-recipes.txt") and not io.exists("menu/shopping-list.txt")
}

// The recipes and the list that these keys write, from a kitchen with no decisions.
pub fn written_from(kitchen: Str, keys: Str) -> (Text, Text) {
  io.remove_tree("menu")
  var window = Window.open(kitchen)
  expect window.press(keys).contains("Wrote")
  (written_recipes(), written_list())
}
