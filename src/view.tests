// A Session runs the view with no terminal.
import io
import system { FakeDisk }
import unicode
import ./clashes { Question }
import ./folder
import ./papers
import ./plan { Decision, Drop }
import ./samples { dinner_kitchen, meal_text, named, paths, swap_at, to_buy }
import ./samples/kitchens {
  cake_kitchen, casserole_kitchen, mash_kitchen, pie_kitchen, week_kitchen,
}
import ./view/window {
  Choices, Window, down, is_nothing_written, left, right, save_decisions, save_kitchen,
  written_from, written_list, written_recipes,
}

with Fs, Disk, FileInfo, FileControl = FakeDisk.new()

test "the selected clash is shown with its path" {
  var window = Window.open(dinner_kitchen("Casserole"))
  expect window.press("").contains("Casserole › Sauce › milk (dairy)")
  screen = window.press(down)
  expect screen.contains("Question 2 of 2") and screen.contains("That puts dairy in a meat meal.")
  expect screen.contains("Casserole › Sauce › Roux › butter (dairy)")
}

test "x drops the dish, and that's saved at once" {
  var window = Window.open(dinner_kitchen("Mash, Casserole"))
  screen = window.press("{down}{down}x")
  expect screen.contains("Dinner: dropped Casserole") and screen.contains("Question 1 of 1")
  expect folder.load("menu").plan == window.app.plan.value
  expect window.press("x").contains("nothing clashes")
}

test "a decision that can't be saved isn't made" {
  var window = Window.open(dinner_kitchen("Mash"))
  Fs.free_bytes = 0
  screen = window.press("x")
  expect screen.contains("couldn't be saved") and screen.contains("Question 1 of 1")
}

test "when two ingredients meet, both paths are shown, and either dish can go" {
  customs = "[Household]\nno fish with meat at a meal"
  var window = Window.open(casserole_kitchen(customs + meal_text("Dinner", "meat", "Salad, Steak")))
  screen = window.press("")
  expect screen.contains("Salad › Relish › anchovies") and screen.contains("meets Steak › beef")
  expect window.press("ox").contains("Dinner: dropped Steak") and window.app.queue.value.is_empty()
}

test "s lists the substitutes with rescaled amounts, and a digit or Enter picks one" {
  var window = Window.open(dinner_kitchen("Casserole, Mash"))
  screen = window.press("{down}s")
  expect screen.contains("In Roux: 1 tbsp butter → 2 1/4 tsp oil")
  expect screen.contains("! margarine: not labeled") and screen.contains("Not possible: its units")
  expect window.press(each("1", "\r")).contains("Dinner: 1 cup butter = 3/4 cup oil")
  expect paths(window.app.queue) == ["casserole>sauce>milk"]
}

test "b changes one recipe for one dish" {
  var window = Window.open(dinner_kitchen("Casserole, Mash"))
  expect window.press("{down}b1").contains("Dinner: separate Roux for Casserole")
  expect paths(window.app.queue) == ["casserole>sauce>milk", "mash>butter"]
}

test "Esc, an impossible offer and other keys in a dialog decide nothing" {
  var window = Window.open(dinner_kitchen("Mash"))
  expect window.press("s39x").contains("Substitute throughout this meal")
  _ = window.press("\x1b")
  expect window.app.dialog is none and window.app.plan.decisions.is_empty()
}

test "it says so if she has no substitute" {
  var window = Window.open(casserole_kitchen(meal_text("Lunch", "dairy", "Steak")))
  expect window.press(each("s", "b")).contains("You have no substitute for beef")
}

test "an unlabeled ingredient is given a kind and tags, and is then held to the customs" {
  var window =
    Window.open(casserole_kitchen("[Household]\nno kitniyot" + meal_text("Dinner", "meat", "Tea")))
  expect window.press("").contains("This has no label yet")
  screen = window.press("p12 ")
  expect screen.contains("[ ] fish") and screen.contains("[x] kitniyot")
  expect window.press("\r").contains("Tea › mystery leaves (pareve, kitniyot)")
  expect window.app.queue.value is [Question { reason: :avoided(_), .. }]
}

test "one key labels an ingredient in a household with no tags" {
  var window = Window.open("[Recipe: Tea]\nserves: 1\n- leaves" + meal_text("Tea", "meat", "Tea"))
  expect window.press("d").contains("That puts dairy in a meat meal.")
}

test "u takes back the latest decision, even one from an earlier sitting" {
  var window = Window.open(dinner_kitchen("Mash, Casserole"))
  _ = window.press("xx")
  window = Window.open(dinner_kitchen("Mash, Casserole"))
  expect window.press("u").contains(`Took back "Dinner: dropped Casserole"`)
  _ = window.press("uu")
  expect window.app.queue.value.size == 3 and folder.load("menu").plan.decisions.is_empty()
}

test "any decision can be taken back from its page" {
  var window = Window.open(dinner_kitchen("Mash, Casserole"))
  expect window.press("xx{right}{down}u").contains(`Took back "Dinner: dropped Mash"`)
  expect paths(window.app.queue) == ["mash>butter"]
}

test "the recipes and the shopping list can be read as drafts, and follow each change" {
  var window = Window.open(dinner_kitchen("Mash"))
  expect window.press("s1{right}{right}").contains("1 1/2 tbsp oil (instead of butter)")
  expect window.press(right).contains("[ ] oil: 1 1/2 tbsp")
  screen = window.press("u")
  expect screen.contains("[ ] butter: 2 tbsp") and screen.contains("Draft, with 1 question open")
}

test "w writes nothing until every question is answered" {
  var window = Window.open(dinner_kitchen("Mash"))
  expect window.press("w").contains("Nothing was written: 1 question is still open.")
  expect is_nothing_written()
  expect window.press("s1w").contains("Wrote adapted-recipes.txt and shopping-list.txt.")
  expect written_list().contains("oil: 1 1/2 tbsp")
}

test "w notices a clash that was added to the kitchen since it was read" {
  var window = Window.open(dinner_kitchen("Steak"))
  save_kitchen(dinner_kitchen("Steak, Mash"))
  expect window.press("w").contains("Mash › butter") and is_nothing_written()
}

test "w stops to say that a decision was set aside, and writes the next time" {
  var window = Window.open(dinner_kitchen("Mash, Steak"))
  _ = window.press("x")
  save_kitchen(dinner_kitchen("Steak"))
  expect window.press("w").contains("1 decision was set aside")
  expect window.press("w").contains("Wrote")
}

test "w stops to say that a decision applies again, and writes the next time" {
  var window = Window.open(dinner_kitchen("Mash, Steak"))
  _ = window.press("x")
  save_kitchen(dinner_kitchen("Steak"))
  _ = window.press("r")
  save_kitchen(dinner_kitchen("Mash, Steak"))
  expect window.press("w").contains("Nothing was written")
  expect window.press("w").contains("Wrote")
}

test "w says so if the disk is full" {
  var window = Window.open(dinner_kitchen("Steak"))
  Fs.free_bytes = 0
  expect window.press("w").contains("Couldn't write")
}

test "r picks up a new substitute, and a mistake leaves the menu as it was" {
  lunch = casserole_kitchen(meal_text("Lunch", "dairy", "Steak"))
  var window = Window.open(lunch)
  save_kitchen(lunch + "[Substitutions]\nbeef")
  expect window.press(each("r", "w")).contains("kitchen.txt, line")
    and window.app.queue.value.size == 1
  save_kitchen(lunch + "[Substitutions]\nbeef = potatoes")
  expect window.press("rs1").contains("nothing clashes")
}

test "she's told as she leaves whether the written list is the current one" {
  var window = Window.open(dinner_kitchen("Mash"))
  expect window.app.farewell().contains("1 question is still open")
  _ = window.press("s1")
  expect window.app.farewell().contains("aren't up to date")
  _ = window.press("w")
  expect window.app.farewell().contains("are up to date")
  _ = window.press("ux")
  expect window.app.farewell().contains("aren't up to date")
  _ = window.press("w")
  save_kitchen(dinner_kitchen("Mash, Steak"))
  expect window.app.farewell().contains("aren't up to date")
}

test "she's told as she leaves that the list is old, even if a question is open" {
  var window = Window.open(dinner_kitchen("Steak"))
  _ = window.press("w")
  save_kitchen(dinner_kitchen(each("Steak, Mash", "Steak, Typo")))
  expect window.app.farewell().contains("aren't up to date")
}

test "a mistake that's reported as she leaves can't control the terminal" {
  window = Window.open(dinner_kitchen("Steak"))
  save_kitchen(dinner_kitchen("\x1b[8m"))
  expect window.app.farewell().contains("no recipe is named \"\u{fffd}[8m\"")
}

test "whatever is pressed, on any screen, what's shown is what's saved" (
  choices: Choices,
  columns: u8,
  rows: u8,
) {
  customs = "[Household]\nno fish with meat in a dish"
  var window = Window.open(
    casserole_kitchen(
      customs
        + meal_text("Dinner", "meat", "Tea, Steak, Casserole")
        + meal_text("Lunch", "dairy", "Casserole")
    )
  )
  window.session.resize((Int(columns), Int(rows) / 4))
  _ = window.press("")
  for choice in choices {
    _ = window.send_any(choice)
    expect folder.load("menu").plan == window.app.plan.value
    expect window.app.plan.meals[1] == window.app.plan.kitchen.meals[1]

    // If she left now, she'd be told whether she can cook and shop from the files.
    is_current = window.app.queue.value.is_empty()
      and io.exists("menu/shopping-list.txt")
      and written_list() == papers.shopping_text(window.app.plan)
      and written_recipes() == papers.recipes_text(window.app.plan)
    expect window.app.farewell()
      .contains(if is_current { "are up to date" } else { "aren't up to date" })
  }
}

test "a very long path still shows its ingredient" {
  var text = meal_text("Dinner", "meat", "r0") + "[Recipe: r100]\nmakes: 1\n- butter\n"
  for level in 0..100 { text.add("[Recipe: r{level}]\nmakes: 1\n- r{level + 1}\n") }
  var window = Window.open(casserole_kitchen(text))
  screen = window.press("")
  expect screen.contains("r5 › (89 more) › r95") and screen.contains("r100 › butter")
}

test "a recipe can't stand in for a line that has no amount" {
  var window = Window.open(pie_kitchen("- milk, to brush"))
  screen = window.press(each("s", "b"))
  expect screen.contains("milk = Almond milk")
  expect screen.contains("Not possible: the line needs an amount")
  _ = window.press("1")
  _ = window.press("\x1b")
  expect window.app.plan.decisions.is_empty() and window.press("w").contains("Nothing was written")
  expect is_nothing_written()
}

test "a recipe stands in for the lines that have an amount, and the rest stay in the queue" {
  var window = Window.open(pie_kitchen("- 1 cup milk\n- milk, to brush"))
  screen = window.press("s1{right}{right}")
  expect screen.contains("3 cups Almond milk (instead of milk)")
  expect screen.contains("some milk, to brush") and paths(window.app.queue) == ["pie>milk"]
}

test "a saved decision to put a recipe in a line with no amount is set aside" {
  save_decisions([swap_at("dinner", "milk = Almond milk")])
  var window = Window.open(pie_kitchen("- milk, to brush"))
  expect window.press("").contains("1 decision was set aside")
  expect paths(window.app.queue) == ["pie>milk"]
}

test "the queue's page and w say how many cautions the recipes have" {
  (pie, count, summary) = each(
    ("", 1, "The recipes have 1 caution."),
    (
      "- 1 tbsp oil, plus butter for the pan\n> Brush with MILK (or butter), then more milk.",
      4,
      "The recipes have 4 cautions.",
    ),
  )
  var window = Window.open(mash_kitchen(pie))
  screen = window.press("s1")
  expect screen.contains(summary) and not screen.contains("nothing clashes")
  expect window.press("w").contains("Wrote adapted-recipes.txt and shopping-list.txt. {summary}")
  expect written_recipes().count("\n  ! Mentions ") == count
  window = Window.open(mash_kitchen(pie))
  expect window.press("").contains(summary)
}

test "w counts a caution that was added to the kitchen since it was read" {
  var window = Window.open(pie_kitchen())
  screen = window.press("w")
  expect screen.contains("nothing clashes") and not screen.contains("caution")
  save_kitchen(pie_kitchen("> Brush with milk."))
  expect window.press("w").contains("shopping-list.txt. The recipes have 1 caution.")
}

test "a caution on the Recipes page follows a label that's given or taken back" {
  cake = "[Recipe: Cake]\nserves: 4\n- 1 cup cream"
  var window = Window.open(mash_kitchen(pie: "> Serve with cream.\n{cake}", lunch: "- Cake"))
  before = window.press("s1{right}{right}")
  expect before.contains("Serve with cream.") and not before.contains("Mentions cream")
  labeled = window.press("{left}{left}d\r{right}{right}")
  below = labeled.cut_text("│ 1. Serve with cream.").1 else panic("the step is shown")
  expect below.lines()[1].starts_with("│   ! Mentions cream: dairy in a meat meal ")
  undone = window.press("u")
  expect undone.contains("Serve with cream.") and not undone.contains("Mentions cream")
}

// The kitchen's only substitute for butter is a recipe with these lines.
fn open_spread(lines: Str) -> Window {
  kitchen = mash_kitchen(pie: "[Recipe: Spread]\nmakes: 1 cup\n{lines}")
  Window.open(kitchen.replace("butter = oil", "butter = Spread"))
}

test "an offer's clash comes before its missing labels, and those that don't fit are counted" {
  spices = "abcdefghijklmnopqrst".char_list().map(letter => "- 1 tsp spice {letter}\n")
  var window = open_spread("{spices.join("")}- 1 tsp milk")
  screen = window.press("s")
  warnings = screen.split_text("! ").list()[1..]
  expect warnings[0].starts_with("milk: dairy in a meat meal")
  expect warnings.size == 11 and screen.contains("and 10 more warnings")
}

type Columns = Int where 50 <= it <= 120
type Rows = Int where 12 <= it <= 40
type Padding = Int where 0 <= it <= 15
type Repeats = Int where 0 <= it <= 30

// A line of a substitute, which is dairy or else unlabeled. Padding makes its warning wrap.
data Suspect { is_dairy: Bool, padding: Padding }
type Suspects = List<Suspect> where 1 <= it.size <= 25

test "on any screen, an offer shows or counts each warning, and its clashes come first" (
  suspects: Suspects,
  more_butter: Repeats,
  has_rival: Bool,
  columns: Columns,
  rows: Rows,
) {
  var text = "- 1 tbsp butter\n".repeat(1 + more_butter) + "[Recipe: Spread]\nmakes: 1 cup\n"
  var labels = "[Labels]\n"
  for at, suspect in suspects {
    name =
      "{if suspect.is_dairy { "cheese" } else { "spice" }} {at}{" long".repeat(suspect.padding)}"
    text.add("- {name}\n")
    if suspect.is_dairy { labels.add("{name}: dairy\n") }
  }

  rival = if has_rival { "butter = oil" } else { "" }
  var window = Window.open(pie_kitchen("{text}{labels}[Substitutions]\nbutter = Spread\n{rival}"))
  window.session.resize((columns, rows))
  screen = window.press("s{down}")
  shown = screen.split_text("! ").list()[1..]
  clash_count = suspects.count(suspect => suspect.is_dairy)
  expect not shown.is_empty() and screen.contains("butter = Spread")
  for at, warning in shown {
    (first, last) = if at < clash_count { ("cheese", "meal") } else { ("spice", "labeled") }
    expect warning.starts_with(first) and warning.contains(last)
  }

  hidden = suspects.size - shown.size
  expect screen.contains("and {hidden} more warning") == (hidden > 0)
}

const example: [u8] = embed "../example/kitchen.txt"

test "a small window still says how to quit" {
  var window = Window.open(example)
  window.session.resize((each(50..=64), 12))
  expect window.press("s1").contains("q quit")
}

test "from 50 by 12 up, the help names the key that quits, or that leaves the dialog" (
  choices: Choices,
  columns: Columns,
  rows: Rows,
  mistake_size: u8?,
) {
  customs = "[Household]\nno fish with meat in a dish"
  var window =
    Window.open(casserole_kitchen(customs + meal_text("Dinner", "meat", "Tea, Steak, Casserole")))
  window.session.resize((columns, rows))

  // The notice after r quotes the mistake, so it may be taller than the screen.
  if mistake_size is some(size) { save_kitchen(dinner_kitchen("typo ".repeat(size))) }

  expect window.press("xr").contains("q quit")
  for choice in choices {
    screen = window.send_any(choice)
    expect screen.contains(if window.app.dialog is none { "q quit" } else { "cancel" })
  }
}

test "she's warned that her next decision will forget one that was set aside, and it does" {
  var window = Window.open(example)
  _ = window.press("s1")
  window = Window.open(example.replace("Seder", "First Seder"))
  screen = window.press("")
  expect screen.contains("1 decision was set aside.")
  expect screen.contains("Your next decision will forget it.")
  _ = window.press("x")
  expect Window.open(example).app.plan.decisions.is_empty()
}

test "an offer converts through the equivalents, and the recipes keep their own units" {
  var window = Window.open(cake_kitchen())
  expect window.press(each("s", "b")).contains("In Pie: 1 1/2 sticks butter → 1/2 cup + 1 tbsp oil")
  expect window.press("1w").contains("Wrote")
  recipes = written_recipes()
  expect recipes.contains("\n- 1/2 cup + 1 tbsp oil (instead of butter)\n")
  expect recipes.contains("\n- 2 sticks butter\n- 1/4 cup butter\n")
}

test "having something answers no question" {
  kitchen = cake_kitchen("[Pantry]\nbutter, oil, water: plenty")
  var window = Window.open(kitchen.replace("salt, water: pareve", "salt: pareve"))
  expect paths(window.app.queue) == ["pie>butter", "pie>water"]
  expect window.press("w").contains("Nothing was written") and is_nothing_written()
  _ = window.press("{right}{right}{right}")
  expect window.app.preview.value.join("\n").ends_with("""
    Not labeled yet
    ---------------
    [ ] water: nothing (need 1 1/2 cups, have plenty)

    Already at home
    ---------------
    butter: need 4 sticks, have plenty
    """)
  expect window.press("{left}{left}{left}xw").contains("Wrote")
  list = written_list()
  expect not list.contains("oil") and not list.contains("water")
  expect list.ends_with("\nbutter: need 2 1/2 sticks, have plenty\n")
}

test "w reads the pantry again, and a decision is set aside once its equivalents are gone" {
  var window = Window.open(cake_kitchen())
  _ = window.press("s1w")
  stocked = cake_kitchen("[Pantry]\neggs: 6")
  save_kitchen(stocked)
  expect window.app.farewell().contains("aren't up to date")
  expect window.press("w").contains("Wrote")
  expect written_list().contains("[ ] eggs: 7 1/2 (need 13 1/2, have 6)\n")
  save_kitchen(stocked.replace("butter: 1 stick = 8 tbsp = 4 oz", ""))
  expect window.press("r").contains("1 decision was set aside")
  expect paths(window.app.queue) == ["pie>butter"]
}

const monday_part = """
  Shopping list: Monday
  =====================
  For Dinner and Supper

  Meat
  ----
  [ ] beef: 3 lb (need 4 lb, have 1 lb)

  Pareve
  ------
  [ ] flour: 4 cups
  [ ] oil: 1 cup

  Already at home
  ---------------
  salt: need as needed, have plenty

  """

const thursday_part = """
  Shopping list: Thursday
  =======================
  For Lunch

  Dairy
  -----
  [ ] butter: 1 cup
  [ ] milk: 2 × 1 quart (need 5 cups)

  Pareve
  ------
  [ ] eggs: 3
  [ ] flour: 1 cup

  Already at home
  ---------------
  salt: need 1 tsp, have plenty

  """

test "the list has a part for each trip" {
  expect written_from(week_kitchen(), "s1w").1 == "{monday_part}\n{thursday_part}"
}

test "with no trips or with one, the sections are for all the meals, and the recipes are the same" {
  (recipes, list) = written_from(week_kitchen("", "", ""), "s1w")
  sections = list.trim_prefix("Shopping list\n=============\n")
  expect sections.starts_with("\nMeat\n") and sections.contains("\n[ ] flour: 5 cups\n")
  expect written_from(week_kitchen(), "s1w").0 == recipes
  heading = "Shopping list: Monday\n=====================\nFor Dinner and Lunch and Supper\n"
  expect written_from(week_kitchen(lunch: "trip:   MONDAY"), "s1w") == (recipes, heading + sections)
}

test "the draft on the screen has the parts too" {
  var window = Window.open(week_kitchen())
  window.session.resize((80, 50))
  expect window.press("w").contains("Nothing was written")
  expect is_nothing_written()
  [_, monday, thursday] = window.press("{right}{right}{right}").split_text("Shopping list: ").list()
    else panic("there are two parts")
  expect monday.starts_with("Monday") and thursday.starts_with("Thursday")
  expect monday.contains("[ ] oil: 1/4 cup ")
  for part in [monday, thursday] {
    dairy = part.cut_text("Dairy").1 else panic("each part has that section")
    expect dairy.lines()[2].contains("[ ] butter: 1 cup ")
  }
}

test "a trip whose dishes are all dropped has just its heading, and uses none of the pantry" {
  expect written_from(week_kitchen(supper: "trip: Friday"), "xw").1 == """
    Shopping list: Monday
    =====================
    For Dinner

    {thursday_part}
    Shopping list: Friday
    =====================
    For Supper

    Meat
    ----
    [ ] beef: 1 lb (need 2 lb, have 1 lb)

    Pareve
    ------
    [ ] oil: 1/4 cup

    """
}

test "w picks up a renamed trip, and sets no decision aside" {
  var window = Window.open(week_kitchen())
  _ = window.press("s1w")
  recipes = written_recipes()
  save_kitchen(week_kitchen(lunch: "trip: Erev Shabbat"))
  expect window.app.farewell().contains("aren't up to date")
  expect window.press("w").contains("Wrote") and window.app.plan.decisions.size == 1
  expect written_recipes() == recipes
  renamed = thursday_part.replace("Thursday\n", "Erev Shabbat\n====")
  expect written_list() == "{monday_part}\n{renamed}"
}

const creamy_pie = """
  - 1 cup White sauce
  - 1/2 cup cream
  > Stir in the cream, then pour on the white sauce.
  > Bake until creamy.
  """

test "a step that calls for a replaced recipe or unlabeled ingredient has a caution" {
  var window = Window.open(pie_kitchen(creamy_pie, guests: 8))
  expect window.press("s1s2w").contains("shopping-list.txt. The recipes have 2 cautions.")
  expect to_buy(window.app.plan) == ["beef: 2 lb", "stock: 3 cups"]
  expect written_recipes().ends_with("""
    - 2 cups stock (instead of White sauce)
    - 1 cup stock (instead of cream)
    1. Stir in the cream, then pour on the white sauce.
      ! Mentions cream: replaced in this recipe
      ! Mentions White sauce: replaced in this recipe
    2. Bake until creamy.

    """)
}

test "a labeled ingredient is judged by its label, and a recipe that's still a line has no caution" {
  kitchen = pie_kitchen("{creamy_pie}\n[Labels]\ncream: dairy")
  (recipes, _) = written_from(kitchen.replace("White sauce = stock", "milk = stock"), "s1s1w")
  expect recipes.lines().filter(line => line.contains("!"))
    == ["  ! Mentions cream: dairy in a meat meal"]
}

// What stands between the dialog's border and this text.
fn left_of(screen: Str, text: Str) -> Text {
  line = screen.lines().first_where(each => each.contains(text)) else panic("{text} isn't shown")
  line.cut_text(text).0.split_text("│").last()?.trim() else panic("it's inside a border")
}

test "the tenth tag is counted, has no number, and is reached with the arrows" {
  var window = Window.open(pie_kitchen("""
    - 1 cup rice
    [Household]
    tags: fish, chametz, gebrokts, veal, wine, nuts, sesame, gluten, soy, kitniyot
    no kitniyot on Passover
    """))
  window.session.resize(each((80, 24), (50, 12)))
  expect window.press("p").contains("10 tags")
  expect left_of(window.press(down.repeat(9)), "[ ] kitniyot") == ""
  screen = window.press(" \r")
  expect screen.contains("Labeled rice: pareve, kitniyot")
  expect screen.contains("Your custom is: no kitniyot on Passover.")
}

// Butter has this many substitutes, from 1 tbsp of oil up.
fn oily_kitchen(count: Size) -> Text {
  rules = List.filled_by(count, at => "1 cup butter = {at + 1} tbsp oil")
  pie_kitchen("- 1 cup butter\n[Substitutions]\n{rules.join("\n")}", guests: 8)
}

test "twelve substitutes are counted, and the last three are reached with the arrows" {
  var window = Window.open(oily_kitchen(12))
  window.session.resize(each((80, 24), (50, 12)))
  expect window.press("s").contains("12 substitutes")
  expect left_of(window.press(down.repeat(8)), "1 cup butter = 9 tbsp") == "9"
  for spoons in 10..=12 {
    expect left_of(window.press(down), "1 cup butter = {spoons} tbsp") == ""
  }

  expect window.press("\rw").contains("Wrote")
  expect written_list().contains("[ ] oil: 1 1/2 cups\n")
}

type ChoiceCount = Int where 1 <= it <= 30

// Moves down to a choice that's shown as `text`, and types whatever number is beside it. If it has
// none, it presses `key`. Returns the screen that she chose from.
fn Window.pick(edit self, row: Size, text: Str, key: Str) -> Text {
  screen = @press(down.repeat(row))
  number = left_of(screen, text)
  _ = @press(if number.is_empty() { key } else { number[..] })
  screen
}

test "on any screen, the number beside a tag ticks that tag, and the tags are counted" (
  count: ChoiceCount,
  pick: u8,
  columns: Columns,
  rows: Rows,
) {
  (tags, row) = (List.filled_by(count, at => "tag {at}x"), pick % count)
  dinner = meal_text("Dinner", "meat", "Pie") + "[Recipe: Pie]\nserves: 4\n- rice"
  var window = Window.open("[Household]\ntags: {tags.join(", ")}{dinner}")
  window.session.resize((columns, rows))
  _ = window.press("p")
  screen = window.pick(row, "[ ] {tags[row]}", " ")
  _ = window.press("\r")
  expect window.app.plan.labels[named("rice")].tags == [named(tags[row])]
  expect screen.contains(" {count} tag") and screen.contains("escape cancel")
}

test "on any screen, the number beside a substitute makes that one, and they're counted" (
  count: ChoiceCount,
  pick: u8,
  columns: Columns,
  rows: Rows,
) {
  row = pick % count
  rule = "1 cup butter = {row + 1} tbsp oil"
  var window = Window.open(oily_kitchen(count))
  window.session.resize((columns, rows))
  _ = window.press("s")
  screen = window.pick(row, rule, "\r")
  expect window.app.plan.decisions == [swap_at("dinner", rule)]
  expect screen.contains(" {count} substitute") and screen.contains("cancel")
}

test "a mixed number is doubled whole, and a number in a name stays as it is" {
  (typed, keys, written) = each(
    ("1-1/2 cups flour", "w", "3 cups flour"),
    ("1-½ cups flour", "w", "3 cups flour"),
    ("1 1/2cups flour", "w", "3 cups flour"),
    ("2 of 1/2-inch sticks cinnamon", "pw", "4 of 1/2-inch sticks cinnamon"),
    ("3/4 of 1/2-inch sticks cinnamon", "pw", "1 1/2 of 1/2-inch sticks cinnamon"),
    ("2 9-inch crusts", "pw", "4 9-inch crusts"),
    ("2 cups half and half", "pw", "4 cups half and half"),
    ("2 andouilles", "pw", "4 andouilles"),
    ("1 lb 1 1/2-inch cubes", "pw", "2 lb 1 1/2-inch cubes"),
    ("2 cans (14-1/2 oz) figs", "pw", "4 cans (14-1/2 oz) figs"),
  )
  expect written_from(pie_kitchen("- {typed}", guests: 8), keys).0.ends_with("\n- {written}\n")
}

test "a small screen names the ingredient at the end of a long path" {
  var window = Window.open(pie_kitchen("""
    - 1 cup Grandmother's classic white sauce
    [Recipe: Grandmother's classic white sauce]
    makes: 1 cup
    - 1/4 cup Slow-cooked golden roux
    [Recipe: Slow-cooked golden roux]
    makes: 1 cup
    - 1/2 cup ghee
    - 1/2 cup schmaltz
    """))
  window.session.resize(each((50, 12), (50, 15), (60, 14)))
  expect window.press("").contains("golden roux › ghee")
  expect window.press(down).contains("golden roux › schmaltz")
}

const buttery_pie = "- 1 cup butter\n[Substitutions]\n1 cup butter = 3/4 cup oil"

test "a small screen has all of the warning that a decision was set aside" {
  kitchen = pie_kitchen(buttery_pie)
  var window = Window.open(kitchen)
  _ = window.press("s1")
  window = Window.open(kitchen.replace("3/4", "2/3"))
  window.session.resize((50, 12))
  screen = window.press("")
  expect screen.contains("1 decision was set aside.")
  expect screen.contains("Your next decision will forget it.")
  expect screen.contains("Pie › butter") and screen.contains("q quit")
}

type Objection = unlabeled | wrong_kind | avoided | meets
type Event = nothing | set_aside(count: Width, by_w: Bool) | mistake(size: u8)

// A panel has this much room at 50 columns.
type Width = Int where 1 <= it <= 46
type Widths = List<Width> where it.size <= 15

// Words that take exactly this many columns, and end with the letter.
fn name_of(width: Width, letter: Str) -> Text {
  unicode.pad_end(unicode.truncate("ab 寿 cd-efg ".repeat(4), width - 1, ""), width - 1, 'x')
    + letter
}

// A dish, and a chain of recipes inside it whose titles are about this wide.
fn chain_text(dish: Str, titles: [Width], ingredient: Str) -> Text {
  var text = "[Recipe: {dish}]\nserves: 4\n"
  for at, width in titles {
    title = "{dish}{at} {name_of(width, "r")}"
    text.add("- {title}\n[Recipe: {title}]\nmakes: 1\n")
  }

  text + "- {ingredient}\n"
}

test "from 50 by 12 up, each path ends with its ingredient, and what was set aside is told whole" (
  titles: Widths,
  other_titles: Widths,
  widths: [Width; 3],
  objection: Objection,
  event: Event,
  is_smallest: Bool,
  columns: Columns,
  rows: Rows,
) {
  (ingredient, other, tag) =
    (name_of(widths[0], "é"), name_of(widths[1], "z"), name_of(widths[2], "t"))
  (label, custom) = match objection {
    :unlabeled => ("", "")
    :wrong_kind => ("{ingredient}: dairy, {tag}", "")
    :avoided => ("{ingredient}: pareve, {tag}", "no {tag}")
    :meets => ("{ingredient}: pareve, {tag}", "no {tag} with meat at a meal")
  }

  kitchen = "[Household]\ntags: {tag}\n{custom}\n[Labels]\n{label}\n{other}: meat\n"
    + chain_text("Pie", titles, ingredient)
    + chain_text("Stew", other_titles, other)
    + meal_text("Dinner", "meat", "Pie, Stew")
  spare_meals = List.filled_by(if event is :set_aside(count, _) { count } else { 0 }, at => "m{at}")
  save_decisions(spare_meals.map(meal => Decision.drop(Drop {
    meal: named(meal),
    dish: named("Pie"),
  })))

  var window =
    Window.open(kitchen + spare_meals.map(meal => meal_text(meal, "meat", "Pie")).join(""))
  window.session.resize(if is_smallest { (50, 12) } else { (columns, rows) })

  // The notice quotes a mistake, so it may be taller than the screen.
  save_kitchen(kitchen + if event is :mistake(size) { "- {"typo ".repeat(size)}" } else { "" })
  screen = window.press(match event {
    :nothing => ""
    :set_aside(_, true) => "w"
    :set_aside(_, false) | :mistake(_) => "r"
  })

  question = screen.cut_text("Dinner, a meat meal").1 else panic("the question isn't shown")
  expect question.contains(ingredient) and screen.contains("q quit")
  if objection is :meets { expect question.contains(other) }
  if event is :set_aside(count, by_w) {
    expect screen.contains("{count.with_noun("decision was", "decisions were")} set aside.")
    expect screen.contains(
      "Your next decision will forget {if count == 1 { "it" } else { "them" }}."
    )
    expect screen.contains("Nothing was written.") == by_w
      and screen.contains("Press w again.") == by_w
  }
}

test "on any page, with or without a question, w's warning about what was set aside is whole" {
  kitchen = pie_kitchen("{creamy_pie}\n{buttery_pie}")
  var window = Window.open(kitchen)
  window.session.resize((50, 12))
  _ = window.press("s1s1s2{right.repeat(each(0..4))}")
  save_kitchen(kitchen.replace(each("- 1 cup butter", "1 cup butter = 3/4 cup oil"), ""))
  expect window.press("w").lines().last_items(4).map(line => line.trim_end()) == [
    "kitchen.txt changed: 1 decision was set aside.",
    "Your next decision will forget it.",
    "Nothing was written. Press w again.",
    "u undo  r reread  w write  q quit",
  ]
}
