// Types into the built program, PROGRAM, on a terminal of its own, and checks what it draws and
// writes. It adapts the example as README.md does, and then a menu far larger than a home has.
import exec
import io
import net
import settings
import tasks
import extra/tui

const example: [u8] = embed "../example/kitchen.txt"

// Plays the program's output on `screen`, which is a terminal emulator, until that shows `text`.
fn wait_for(terminal: net.Conn, edit screen: tui.Pane, text: Str) {
  while not screen.frame(0).text().contains(text) {
    output = tasks.limit_waits(60s, () => terminal.next()) catch _ { none }
    _ = screen.push(output else panic("it didn't show {text}, but {screen.frame(0).text()}"))
  }
}

// Each step has keys to type, and what the screen shows after them. Then it quits.
fn adapt(kitchen: [u8], steps: [(Str, Str)]) {
  io.remove_tree("menu")
  io.make_folders("menu")
  io.save("menu/kitchen.txt", kitchen)
  program = settings.program("PROGRAM") else panic("PROGRAM isn't set")
  options = exec.Start {
    input: :terminal,
    output: :terminal,
    rows: 24,
    columns: 80,
    input_permit: exec.any_input(),
  }

  :started(child) = exec.start("{program} menu", options) else panic("it didn't start")
  terminal = Exec.stream(child, :input) else panic("it has no terminal")
  var screen = tui.Pane.new(80, 24, 0)
  for (keys, shown) in steps {
    terminal.add(keys.bytes)
    wait_for(terminal, edit screen, shown)
  }

  terminal.add("q".bytes)

  // Read to the end, since it can't end while the terminal's buffer is full.
  while tasks.limit_waits(60s, () => terminal.next()) is not none {}
  if not exec.wait_for_end(child) is :exited(0) { panic("it didn't end cleanly") }
}

fn check_lines(path: Path, expected: [Str]) {
  text = io.read_text(path)
  for line in expected {
    if not text.lines().has(line) { panic("{line} is missing from {text}") }
  }
}

fn adapt_the_example() {
  adapt(example, [
    ("", "Potato casserole › White sauce › milk"),
    ("s1", "Potato casserole › White sauce › Roux › butter"),
    ("s1", "Roux › flour"),
    ("s1", "meets Glazed brisket › brisket"),
    ("b1", "Matzo balls › schmaltz"),
    ("m\r", "nothing clashes"),
    ("w", "Wrote"),
  ])
  check_lines("menu/adapted-recipes.txt", [
    "- 4 cups Almond milk (instead of milk)",
    "Makes 1/2 cup, for Potato casserole",
    "- 3 tbsp olive oil (instead of butter)",
    "- 2 tbsp potato starch (instead of flour)",
    "- 1 1/2 cups Honey glaze (separate batch for Glazed brisket)",
  ])

  // The Seder's roux and apples take 3 and 4 1/2 tbsp of oil. Lunch keeps its 4 tsp and 2 tbsp of
  // butter, at 6 tsp to the ounce, and only the salmon's glaze has any worcestershire sauce.
  check_lines("menu/shopping-list.txt", [
    "olive oil: need 1/4 cup + 3 1/2 tbsp, have plenty",
    "[ ] butter: 1 × 1 lb + more as needed (need 1 2/3 oz + more as needed, have 1 oz)",
    "[ ] cheddar: 1 × 8 oz (need 4 oz)",
    "[ ] milk: 1 × 1 quart (need 1 1/3 cups)",
    "[ ] worcestershire sauce: 1 tbsp",
    "[ ] onions: 9 (need 8 1/3)",
    "water: need 20 cups, have plenty",
  ])
}

// 20 meals of 10 dishes, from 1,000 recipes. Every dish has a chain of 100 recipes inside it.
fn large_kitchen() -> Text {
  var text = "[Labels]\nbutter: dairy\noil, salt: pareve\n[Substitutions]\nbutter = oil\n"
  for link in 0..100 {
    inner = if link < 99 { "1 cup link {link + 1}" } else { "1/7 tsp butter" }
    text.add("[Recipe: link {link}]\nmakes: 1 cup\n- {inner}\n- 1 g salt, or less\n")
    text.add("> Melt the butter over a low heat, add the salt, and stir until it's smooth.\n")
  }

  for dish in 0..900 {
    text.add("[Recipe: dish {dish}]\nserves: 3\n- 1 cup link 0\n")
    for spice in 0..10 { text.add("- 1 tsp spice {dish}-{spice}\n") }
    text.add("[Labels]\n")
    for spice in 0..10 { text.add("spice {dish}-{spice}: pareve\n") }
  }

  for meal in 0..20 {
    text.add("[Meal: meal {meal}]\nkind: {if meal < 2 { "meat" } else { "dairy" }}\nserves: 1\n")
    for dish in 0..10 { text.add("- dish {meal * 10 + dish}\n") }
  }

  text
}

fn adapt_a_large_menu() {
  adapt(large_kitchen(), [
    ("", "link 99 › butter"),
    ("s1", "Question 1 of 10"),
    ("s1", "The recipes have 200 cautions."),
    ("w", "Wrote"),
  ])
  check_lines("menu/adapted-recipes.txt", ["  ! Mentions butter: dairy in a meat meal"])

  // Each dish has a third of 100 g of salt, and of 1/7 tsp of butter or oil.
  check_lines("menu/shopping-list.txt", [
    "[ ] salt: 6666 2/3 g",
    "[ ] oil: 20/21 tsp",
    "[ ] butter: 2 tbsp + 2 4/7 tsp",
  ])
}

// Each of its 9,000 spices has equivalents, two lines in the pantry and a package.
fn shop_for_a_large_menu() {
  var text = large_kitchen()
  for dish in 0..900 {
    names = List.filled_by(10, spice => "spice {dish}-{spice}").join(", ")
    text.add("[Equivalents]\n{names}: 1 tsp = 9 g = 16 pinches\n[Packages]\n{names}: 1/2 g\n")
    text.add("[Pantry]\n{names}: {1 + dish % 2 * 2} x 1 g\n{names}: 1 pinch\n")
  }

  adapt(text, [("", "link 99 › butter"), ("s1", "Question 1 of 10"), ("s1w", "Wrote")])
  check_lines("menu/shopping-list.txt", [
    "[ ] spice 198-9: 3 × 1/2 g (need 3 g, have 1 9/16 g)",
    "spice 199-9: need 3 g, have 3 9/16 g",
  ])
}

// Each meal has its own trip. The last runs out of salt, and still uses the one package of butter.
fn shop_on_twenty_trips() {
  var text = large_kitchen() + "[Pantry]\nsalt: 6500 g\n[Packages]\nsalt: 1 kg\nbutter: 1 cup\n"
  for meal in 0..20 {
    text = text.replace("meal {meal}]\n", "meal {meal}]\ntrip: Day {meal}\n")
  }

  adapt(text, [("", "link 99 › butter"), ("s1", "Question 1 of 10"), ("s1w", "Wrote")])
  check_lines("menu/shopping-list.txt", [
    "Shopping list: Day 19",
    "For meal 19",
    "[ ] salt: 1 × 1 kg (need 333 1/3 g, have 166 2/3 g)",
    "butter: need 10/21 tsp, have 3/4 cup + 1 tbsp + 19/21 tsp",
  ])
}

// Each of the 100 recipes in the chain has a line of unlabeled cream replaced, and still asks for
// it.
fn replace_what_has_no_label() {
  text = large_kitchen()
    .replace("butter = oil\n", "butter = oil\ncream = oil\n")
    .replace("or less\n", "or less\n- 1-1/2 tsp cream\n> Add the cream.\n")
  adapt(text, [
    ("", "link 0 › cream"),
    ("s1".repeat(22), "The recipes have 2,200 cautions."),
    ("w", "Wrote"),
  ])
  check_lines("menu/adapted-recipes.txt", ["  ! Mentions cream: replaced in this recipe"])
}

fn main() {
  adapt_the_example()
  adapt_a_large_menu()
  replace_what_has_no_label()
  shop_for_a_large_menu()
  shop_on_twenty_trips()
}
