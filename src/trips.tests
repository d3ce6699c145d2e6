// Each trip's part of the list, as it's shown and written.
import system { FakeDisk }
import ./samples/kitchens { week_kitchen }
import ./view/window {
  Window, is_nothing_written, right, save_kitchen, written_from, written_list, written_recipes,
}

with Fs, Disk, FileInfo, FileControl = FakeDisk.new()

const monday_part = """
  Shopping list: Monday
  =====================
  For Dinner and Supper

  Meat
  ----
  [ ] beef: 3 lb (need 4 lb, have 1 lb)

  Pareve
  ------
  [ ] flour: 4 cups
  [ ] oil: 1 cup

  Already at home
  ---------------
  salt: need as needed, have plenty

  """

const thursday_part = """
  Shopping list: Thursday
  =======================
  For Lunch

  Dairy
  -----
  [ ] butter: 1 cup
  [ ] milk: 2 × 1 quart (need 5 cups)

  Pareve
  ------
  [ ] eggs: 3
  [ ] flour: 1 cup

  Already at home
  ---------------
  salt: need 1 tsp, have plenty

  """

test "the list has a part for each trip" {
  expect written_from(week_kitchen(), "s1w").1 == "{monday_part}\n{thursday_part}"
}

test "with no trips or with one, the sections are for all the meals, and the recipes are the same" {
  (recipes, list) = written_from(week_kitchen("", "", ""), "s1w")
  sections = list.trim_prefix("Shopping list\n=============\n")
  expect sections.starts_with("\nMeat\n") and sections.contains("\n[ ] flour: 5 cups\n")
  expect written_from(week_kitchen(), "s1w").0 == recipes
  heading = "Shopping list: Monday\n=====================\nFor Dinner and Lunch and Supper\n"
  expect written_from(week_kitchen(lunch: "trip:   MONDAY"), "s1w") == (recipes, heading + sections)
}

test "the draft on the screen has the parts too" {
  var window = Window.open(week_kitchen())
  window.session.resize((80, 50))
  expect window.press("w").contains("Nothing was written")
  expect is_nothing_written()
  [_, monday, thursday] = window.press("{right}{right}{right}").split_text("Shopping list: ").list()
    else panic("there are two parts")
  expect monday.starts_with("Monday") and thursday.starts_with("Thursday")
  expect monday.contains("[ ] oil: 1/4 cup ")
  for part in [monday, thursday] {
    dairy = part.cut_text("Dairy").1 else panic("each part has that section")
    expect dairy.lines()[2].contains("[ ] butter: 1 cup ")
  }
}

test "a trip whose dishes are all dropped has just its heading, and uses none of the pantry" {
  expect written_from(week_kitchen(supper: "trip: Friday"), "xw").1 == """
    Shopping list: Monday
    =====================
    For Dinner

    {thursday_part}
    Shopping list: Friday
    =====================
    For Supper

    Meat
    ----
    [ ] beef: 1 lb (need 2 lb, have 1 lb)

    Pareve
    ------
    [ ] oil: 1/4 cup

    """
}

test "w picks up a renamed trip, and sets no decision aside" {
  var window = Window.open(week_kitchen())
  _ = window.press("s1w")
  recipes = written_recipes()
  save_kitchen(week_kitchen(lunch: "trip: Erev Shabbat"))
  expect window.app.farewell().contains("aren't up to date")
  expect window.press("w").contains("Wrote") and window.app.plan.decisions.size == 1
  expect written_recipes() == recipes
  renamed = thursday_part.replace("Thursday\n", "Erev Shabbat\n====")
  expect written_list() == "{monday_part}\n{renamed}"
}
