// What stays in sight on a small screen: the way out, the ingredient and the warning.
import system { FakeDisk }
import unicode
import ../plan { Decision, Drop }
import ../samples { dinner_kitchen, meal_text, named }
import ../samples/kitchens { casserole_kitchen, creamy_pie, example_kitchen, pie_kitchen }
import ./window { Choices, Columns, Rows, Window, down, right, save_decisions, save_kitchen }

with Fs, Disk, FileInfo, FileControl = FakeDisk.new()

test "a small window still says how to quit" {
  var window = Window.open(example_kitchen)
  window.session.resize((each(50..=64), 12))
  expect window.press("s1").contains("q quit")
}

test "from 50 by 12 up, the help names the key that quits, or that leaves the dialog" (
  choices: Choices,
  columns: Columns,
  rows: Rows,
  mistake_size: u8?,
) {
  customs = "[Household]\nno fish with meat in a dish"
  var window =
    Window.open(casserole_kitchen(customs + meal_text("Dinner", "meat", "Tea, Steak, Casserole")))
  window.session.resize((columns, rows))

  // The notice after r quotes the mistake, so it may be taller than the screen.
  if mistake_size is some(size) { save_kitchen(dinner_kitchen("typo ".repeat(size))) }

  expect window.press("xr").contains("q quit")
  for choice in choices {
    screen = window.send_any(choice)
    expect screen.contains(if window.app.dialog is none { "q quit" } else { "cancel" })
  }
}

test "a small screen names the ingredient at the end of a long path" {
  var window = Window.open(pie_kitchen("""
    - 1 cup Grandmother's classic white sauce
    [Recipe: Grandmother's classic white sauce]
    makes: 1 cup
    - 1/4 cup Slow-cooked golden roux
    [Recipe: Slow-cooked golden roux]
    makes: 1 cup
    - 1/2 cup ghee
    - 1/2 cup schmaltz
    """))
  window.session.resize(each((50, 12), (50, 15), (60, 14)))
  expect window.press("").contains("golden roux › ghee")
  expect window.press(down).contains("golden roux › schmaltz")
}

const buttery_pie = "- 1 cup butter\n[Substitutions]\n1 cup butter = 3/4 cup oil"

test "a small screen has all of the warning that a decision was set aside" {
  kitchen = pie_kitchen(buttery_pie)
  var window = Window.open(kitchen)
  _ = window.press("s1")
  window = Window.open(kitchen.replace("3/4", "2/3"))
  window.session.resize((50, 12))
  screen = window.press("")
  expect screen.contains("1 decision was set aside.")
  expect screen.contains("Your next decision will forget it.")
  expect screen.contains("Pie › butter") and screen.contains("q quit")
}

type Objection = unlabeled | wrong_kind | avoided | meets
type Event = nothing | set_aside(count: Width, by_w: Bool) | mistake(size: u8)

// A panel has this much room at 50 columns.
type Width = Int where 1 <= it <= 46
type Widths = List<Width> where it.size <= 15

// Words that take exactly this many columns, and end with the letter.
fn name_of(width: Width, letter: Str) -> Text {
  unicode.pad_end(unicode.truncate("ab 寿 cd-efg ".repeat(4), width - 1, ""), width - 1, 'x')
    + letter
}

// A dish, and a chain of recipes inside it whose titles are about this wide.
fn chain_text(dish: Str, titles: [Width], ingredient: Str) -> Text {
  var text = "[Recipe: {dish}]\nserves: 4\n"
  for at, width in titles {
    title = "{dish}{at} {name_of(width, "r")}"
    text.add("- {title}\n[Recipe: {title}]\nmakes: 1\n")
  }

  text + "- {ingredient}\n"
}

test "from 50 by 12 up, each path ends with its ingredient, and what was set aside is told whole" (
  titles: Widths,
  other_titles: Widths,
  widths: [Width; 3],
  objection: Objection,
  event: Event,
  is_smallest: Bool,
  columns: Columns,
  rows: Rows,
) {
  (ingredient, other, tag) =
    (name_of(widths[0], "é"), name_of(widths[1], "z"), name_of(widths[2], "t"))
  (label, custom) = match objection {
    :unlabeled => ("", "")
    :wrong_kind => ("{ingredient}: dairy, {tag}", "")
    :avoided => ("{ingredient}: pareve, {tag}", "no {tag}")
    :meets => ("{ingredient}: pareve, {tag}", "no {tag} with meat at a meal")
  }

  kitchen = "[Household]\ntags: {tag}\n{custom}\n[Labels]\n{label}\n{other}: meat\n"
    + chain_text("Pie", titles, ingredient)
    + chain_text("Stew", other_titles, other)
    + meal_text("Dinner", "meat", "Pie, Stew")
  spare_meals = List.filled_by(if event is :set_aside(count, _) { count } else { 0 }, at => "m{at}")
  save_decisions(spare_meals.map(meal => Decision.drop(Drop {
    meal: named(meal),
    dish: named("Pie"),
  })))

  var window =
    Window.open(kitchen + spare_meals.map(meal => meal_text(meal, "meat", "Pie")).join(""))
  window.session.resize(if is_smallest { (50, 12) } else { (columns, rows) })

  // The notice quotes a mistake, so it may be taller than the screen.
  save_kitchen(kitchen + if event is :mistake(size) { "- {"typo ".repeat(size)}" } else { "" })
  screen = window.press(match event {
    :nothing => ""
    :set_aside(_, true) => "w"
    :set_aside(_, false) | :mistake(_) => "r"
  })

  question = screen.cut_text("Dinner, a meat meal").1 else panic("the question isn't shown")
  expect question.contains(ingredient) and screen.contains("q quit")
  if objection is :meets { expect question.contains(other) }
  if event is :set_aside(count, by_w) {
    expect screen.contains("{count.with_noun("decision was", "decisions were")} set aside.")
    expect screen.contains(
      "Your next decision will forget {if count == 1 { "it" } else { "them" }}."
    )
    expect screen.contains("Nothing was written.") == by_w
      and screen.contains("Press w again.") == by_w
  }
}

test "on any page, with or without a question, w's warning about what was set aside is whole" {
  kitchen = pie_kitchen("{creamy_pie}\n{buttery_pie}")
  var window = Window.open(kitchen)
  window.session.resize((50, 12))
  _ = window.press("s1s1s2{right.repeat(each(0..4))}")
  save_kitchen(kitchen.replace(each("- 1 cup butter", "1 cup butter = 3/4 cup oil"), ""))
  expect window.press("w").lines().last_items(4).map(line => line.trim_end()) == [
    "kitchen.txt changed: 1 decision was set aside.",
    "Your next decision will forget it.",
    "Nothing was written. Press w again.",
    "u undo  r reread  w write  q quit",
  ]
}
