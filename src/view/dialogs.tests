// Choosing a substitute, ticking tags, and then the numbers beside either dialog's choices.
import system { FakeDisk }
import ../clashes { Question }
import ../samples { dinner_kitchen, meal_text, named, paths, swap_at }
import ../samples/kitchens {
  butter_to_oil, cake_kitchen, casserole_kitchen, mash_kitchen, pie_kitchen,
}
import ./window {
  Columns, Rows, Window, down, is_nothing_written, right, written_list, written_recipes,
}

with Fs, Disk, FileInfo, FileControl = FakeDisk.new()

test "s lists the substitutes with rescaled amounts, and a digit or Enter picks one" {
  var window = Window.open(dinner_kitchen("Casserole, Mash"))
  screen = window.press("{down}s")
  expect screen.contains("In Roux: 1 tbsp butter → 2 1/4 tsp oil")
  expect screen.contains("! margarine: not labeled") and screen.contains("Not possible: its units")
  expect window.press(each("1", "\r")).contains("Dinner: 1 cup butter = 3/4 cup oil")
  expect paths(window.app.queue) == ["casserole>sauce>milk"]
}

test "b changes one recipe for one dish" {
  var window = Window.open(dinner_kitchen("Casserole, Mash"))
  expect window.press("{down}b1").contains("Dinner: separate Roux for Casserole")
  expect paths(window.app.queue) == ["casserole>sauce>milk", "mash>butter"]
}

test "Esc, an impossible offer and other keys in a dialog decide nothing" {
  var window = Window.open(dinner_kitchen("Mash"))
  expect window.press("s39x").contains("Substitute throughout this meal")
  _ = window.press("\x1b")
  expect window.app.dialog is none and window.app.plan.decisions.is_empty()
}

test "it says so if she has no substitute" {
  var window = Window.open(casserole_kitchen(meal_text("Lunch", "dairy", "Steak")))
  expect window.press(each("s", "b")).contains("You have no substitute for beef")
}

test "a recipe can't stand in for a line that has no amount" {
  var window = Window.open(pie_kitchen("- milk, to brush"))
  screen = window.press(each("s", "b"))
  expect screen.contains("milk = Almond milk")
  expect screen.contains("Not possible: the line needs an amount")
  _ = window.press("1")
  _ = window.press("\x1b")
  expect window.app.plan.decisions.is_empty() and window.press("w").contains("Nothing was written")
  expect is_nothing_written()
}

test "a recipe stands in for the lines that have an amount, and the rest stay in the queue" {
  var window = Window.open(pie_kitchen("- 1 cup milk\n- milk, to brush"))
  screen = window.press("s1{right}{right}")
  expect screen.contains("3 cups Almond milk (instead of milk)")
  expect screen.contains("some milk, to brush") and paths(window.app.queue) == ["pie>milk"]
}

test "a recipe replaces one that makes another measure only if both have an amount" {
  crusts = """
    - 1 batch Crust
    [Recipe: Crust]
    makes: 1 lb
    - 1 cup butter
    [Recipe: Oil crust]
    makes: 1 batch
    - 3/4 cup oil
    {butter_to_oil}
    Crust = Oil crust
    1 batch Crust = 1 batch Oil crust
    """
  var window = Window.open(pie_kitchen(crusts, guests: 8))
  var rest = window.press("s")
  for row in [
    "1  1 batch Crust = 1 batch Oil crust",
    "In Pie: 2 lb Crust → 2 batches Oil crust",
    "2  butter = margarine",
    "3  Crust = Oil crust",
    "Not possible: its units don't convert to the recipe's.",
  ] {
    rest = rest.cut_text(row).1 else panic("{row} isn't next")
  }

  expect window.press("1w").contains("Wrote") and written_list().contains("[ ] oil: 1 1/2 cups\n")
}

test "an offer converts through the equivalents, and the recipes keep their own units" {
  var window = Window.open(cake_kitchen())
  expect window.press(each("s", "b")).contains("In Pie: 1 1/2 sticks butter → 1/2 cup + 1 tbsp oil")
  expect window.press("1w").contains("Wrote")
  recipes = written_recipes()
  expect recipes.contains("\n- 1/2 cup + 1 tbsp oil (instead of butter)\n")
  expect recipes.contains("\n- 2 sticks butter\n- 1/4 cup butter\n")
}

// The kitchen's only substitute for butter is a recipe with these lines.
fn open_spread(lines: Str) -> Window {
  kitchen = mash_kitchen(pie: "[Recipe: Spread]\nmakes: 1 cup\n{lines}")
  Window.open(kitchen.replace("butter = oil", "butter = Spread"))
}

test "an offer's clash comes before its missing labels, and those that don't fit are counted" {
  spices = "abcdefghijklmnopqrst".char_list().map(letter => "- 1 tsp spice {letter}\n")
  var window = open_spread("{spices.join("")}- 1 tsp milk")
  screen = window.press("s")
  warnings = screen.split_text("! ").list()[1..]
  expect warnings[0].starts_with("milk: dairy in a meat meal")
  expect warnings.size == 11 and screen.contains("and 10 more warnings")
}

type Padding = Int where 0 <= it <= 15
type Repeats = Int where 0 <= it <= 30

// A line of a substitute, which is dairy or else unlabeled. Padding makes its warning wrap.
data Suspect { is_dairy: Bool, padding: Padding }
type Suspects = List<Suspect> where 1 <= it.size <= 25

test "on any screen, an offer shows or counts each warning, and its clashes come first" (
  suspects: Suspects,
  more_butter: Repeats,
  has_rival: Bool,
  columns: Columns,
  rows: Rows,
) {
  var text = "- 1 tbsp butter\n".repeat(1 + more_butter) + "[Recipe: Spread]\nmakes: 1 cup\n"
  var labels = "[Labels]\n"
  for at, suspect in suspects {
    name =
      "{if suspect.is_dairy { "cheese" } else { "spice" }} {at}{" long".repeat(suspect.padding)}"
    text.add("- {name}\n")
    if suspect.is_dairy { labels.add("{name}: dairy\n") }
  }

  rival = if has_rival { "butter = oil" } else { "" }
  var window = Window.open(pie_kitchen("{text}{labels}[Substitutions]\nbutter = Spread\n{rival}"))
  window.session.resize((columns, rows))
  screen = window.press("s{down}")
  shown = screen.split_text("! ").list()[1..]
  clash_count = suspects.count(suspect => suspect.is_dairy)
  expect not shown.is_empty() and screen.contains("butter = Spread")
  for at, warning in shown {
    (first, last) = if at < clash_count { ("cheese", "meal") } else { ("spice", "labeled") }
    expect warning.starts_with(first) and warning.contains(last)
  }

  hidden = suspects.size - shown.size
  expect screen.contains("and {hidden} more warning") == (hidden > 0)
}

test "an unlabeled ingredient is given a kind and tags, and is then held to the customs" {
  var window =
    Window.open(casserole_kitchen("[Household]\nno kitniyot" + meal_text("Dinner", "meat", "Tea")))
  expect window.press("").contains("This has no label yet")
  screen = window.press("p12 ")
  expect screen.contains("[ ] fish") and screen.contains("[x] kitniyot")
  expect window.press("\r").contains("Tea › mystery leaves (pareve, kitniyot)")
  expect window.app.queue.value is [Question { reason: :avoided(_), .. }]
}

test "one key labels an ingredient in a household with no tags" {
  var window = Window.open("[Recipe: Tea]\nserves: 1\n- leaves" + meal_text("Tea", "meat", "Tea"))
  expect window.press("d").contains("That puts dairy in a meat meal.")
}

// What stands between the dialog's border and this text.
fn left_of(screen: Str, text: Str) -> Text {
  line = screen.lines().first_where(each => each.contains(text)) else panic("{text} isn't shown")
  line.cut_text(text).0.split_text("│").last()?.trim() else panic("it's inside a border")
}

test "the tenth tag is counted, has no number, and is reached with the arrows" {
  var window = Window.open(pie_kitchen("""
    - 1 cup rice
    [Household]
    tags: fish, chametz, gebrokts, veal, wine, nuts, sesame, gluten, soy, kitniyot
    no kitniyot on Passover
    """))
  window.session.resize(each((80, 24), (50, 12)))
  expect window.press("p").contains("10 tags")
  expect left_of(window.press(down.repeat(9)), "[ ] kitniyot") == ""
  screen = window.press(" \r")
  expect screen.contains("Labeled rice: pareve, kitniyot")
  expect screen.contains("Your custom is: no kitniyot on Passover.")
}

// Butter has this many substitutes, from 1 tbsp of oil up.
fn oily_kitchen(count: Size) -> Text {
  rules = List.filled_by(count, at => "1 cup butter = {at + 1} tbsp oil")
  pie_kitchen("- 1 cup butter\n[Substitutions]\n{rules.join("\n")}", guests: 8)
}

test "twelve substitutes are counted, and the last three are reached with the arrows" {
  var window = Window.open(oily_kitchen(12))
  window.session.resize(each((80, 24), (50, 12)))
  expect window.press("s").contains("12 substitutes")
  expect left_of(window.press(down.repeat(8)), "1 cup butter = 9 tbsp") == "9"
  for spoons in 10..=12 {
    expect left_of(window.press(down), "1 cup butter = {spoons} tbsp") == ""
  }

  expect window.press("\rw").contains("Wrote")
  expect written_list().contains("[ ] oil: 1 1/2 cups\n")
}

type ChoiceCount = Int where 1 <= it <= 30

// Moves down to a choice that's shown as `text`, and types whatever number is beside it. If it has
// none, it presses `key`. Returns the screen that she chose from.
fn Window.pick(edit self, row: Size, text: Str, key: Str) -> Text {
  screen = @press(down.repeat(row))
  number = left_of(screen, text)
  _ = @press(if number.is_empty() { key } else { number[..] })
  screen
}

test "on any screen, the number beside a tag ticks that tag, and the tags are counted" (
  count: ChoiceCount,
  pick: u8,
  columns: Columns,
  rows: Rows,
) {
  (tags, row) = (List.filled_by(count, at => "tag {at}x"), pick % count)
  dinner = meal_text("Dinner", "meat", "Pie") + "[Recipe: Pie]\nserves: 4\n- rice"
  var window = Window.open("[Household]\ntags: {tags.join(", ")}{dinner}")
  window.session.resize((columns, rows))
  _ = window.press("p")
  screen = window.pick(row, "[ ] {tags[row]}", " ")
  _ = window.press("\r")
  expect window.app.plan.labels[named("rice")].tags == [named(tags[row])]
  expect screen.contains(" {count} tag") and screen.contains("escape cancel")
}

test "on any screen, the number beside a substitute makes that one, and they're counted" (
  count: ChoiceCount,
  pick: u8,
  columns: Columns,
  rows: Rows,
) {
  row = pick % count
  rule = "1 cup butter = {row + 1} tbsp oil"
  var window = Window.open(oily_kitchen(count))
  window.session.resize((columns, rows))
  _ = window.press("s")
  screen = window.pick(row, rule, "\r")
  expect window.app.plan.decisions == [swap_at("dinner", rule)]
  expect screen.contains(" {count} substitute") and screen.contains("cancel")
}
