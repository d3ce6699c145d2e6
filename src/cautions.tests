import ./household { Label }
import ./papers
import ./plan { Answer, Decision }
import ./samples { named, plan_of, swap_at, to_buy }
import ./samples/kitchens { mash_kitchen, pie_kitchen }

const butter = "  ! Mentions butter: dairy in a meat meal"
const milk = "  ! Mentions milk: dairy in a meat meal"
const flour = "  ! Mentions flour: no chametz on Passover"
const anchovies = "  ! Mentions anchovies: no fish with meat in a dish"

const oil_for_butter = swap_at("dinner", "butter = oil")

fn written(plan: Plan) -> Text {
  papers.finish(plan)?.recipes else panic("a question is open")
}

// For each written line that ends with these words, the cautions that are directly under it.
fn under(words: Str, plan: Plan) -> List<List<Text>> {
  written(plan).split_text("{words}\n").list()[1..].map(rest => {
    lines = rest.lines()
    end = lines.find_where(line => not line.starts_with("  !")) else lines.size
    lines[..end].map(line => Text(line))
  })
}

test "a step that still says to melt the butter has a caution, in the meat meal alone" {
  plan = plan_of(mash_kitchen(), [oil_for_butter])
  expect under("Melt the butter, and mash.", plan) == [[butter], []]
  expect written(plan)
    .contains("- 2 tbsp oil (instead of butter)\n1. Melt the butter, and mash.\n{butter}\n")
  expect to_buy(plan) == ["beef: 1 lb", "butter: 2 tbsp", "oil: 2 tbsp", "potatoes: 2 lb"]
}

test "a note or a step has one caution for each ingredient, in the order of first mention" {
  step = "Brush with MILK (or butter), then more milk."
  plan =
    plan_of(mash_kitchen(pie: "- 1 tbsp oil, plus butter for the pan\n> {step}"), [oil_for_butter])
  expect under("- 1 tbsp oil, plus butter for the pan", plan) == [[butter]]
  expect under(step, plan) == [[milk, butter]] and written(plan).count("! Mentions") == 4
  expect to_buy(plan) == ["beef: 1 lb", "butter: 2 tbsp", "oil: 3 tbsp", "potatoes: 2 lb"]
}

test "a mention is held to the customs, in every dish that shares its batch" {
  step = "Dust with flour, and top with anchovies."
  (dishes, makes) = each(
    ("- Pie", "1 cup, for Pie"),
    ("- Pie\n- Mash", "2 cups, for Pie and Mash"),
    ("- Mash\n- Pie", "2 cups, for Mash and Pie"),
  )
  plan = plan_of(mash_kitchen(mash: "> {step}").replace("- Pie", dishes), [oil_for_butter])
  expect under(step, plan) == [[flour, anchovies], []] and written(plan).contains(makes)
}

test "part of a word, or of a longer name that's labeled, is no mention" {
  first = "Add peanut butter and buttermilk, and serve with buttered potatoes."
  second = "Add peanut butter, then a butter/oil mix."
  plan = plan_of(mash_kitchen(pie: "> {first}\n> {second}"), [oil_for_butter])
  expect under(first, plan) == [[]] and under(second, plan) == [[butter]]
}

test "a recipe's name hides a shorter one only where it has a line" {
  rest = "> Pour in the nut milk.\n[Recipe: Nut milk]\nmakes: 1 cup\n- 2 tbsp peanut butter"
  with_line = plan_of(mash_kitchen(pie: "- 1 cup Nut milk\n{rest}"), [oil_for_butter])
  expect under("the nut milk.", with_line) == [[]]
  expect under("the nut milk.", plan_of(mash_kitchen(pie: rest), [oil_for_butter])) == [[milk]]
}

test "the note of a line that was replaced is still written, so it still has its cautions" {
  note = "plus milk to thin it and butter for the pan"
  plan = plan_of(mash_kitchen().replace("2 tbsp butter", "2 tbsp butter, {note}"), [oil_for_butter])
  expect under("- 2 tbsp oil (instead of butter, {note})", plan) == [[milk, butter]]
}

test "a custom that keeps two things apart is broken by a mention of either" {
  toast = "[Recipe: Toast]\nserves: 4\n- 4 anchovies\n> Top with beef."
  plan =
    plan_of(mash_kitchen(pie: "> Top with beef.\n{toast}", dinner: "- Toast"), [oil_for_butter])
  expect under("Top with beef.", plan) == [[], ["  ! Mentions beef: no fish with meat in a dish"]]
}

test "each mention is judged alone, though one ingredient may be both things that are kept apart" {
  chips = "[Recipe: Chips]\nserves: 4\n- potatoes\n> Top with anchovies, beef or gravy."
  labels = "[Labels]\ngravy: meat, fish"
  plan = plan_of(mash_kitchen(pie: "{chips}\n{labels}", dinner: "- Chips"), [oil_for_butter])
  expect under("or gravy.", plan) == [["  ! Mentions gravy: no fish with meat in a dish"]]
}

test "a label from the screen doesn't count once its name is a recipe's" {
  answer = Answer {
    ingredient: named("nut milk"),
    label: Label { kind: each(:dairy, :pareve) },
    asked_about: [named("fish"), named("chametz")],
  }

  kitchen = mash_kitchen(pie: "> Add nut milk.\n[Recipe: Nut milk]\nmakes: 1 cup\n- oil")
  expect under("Add nut milk.", plan_of(kitchen, [oil_for_butter, :label(answer)])) == [[milk]]
}

const cream = "  ! Mentions cream: replaced in this recipe"
const sauce = "  ! Mentions White sauce: replaced in this recipe"

fn at_dinner(wordings: [Str]) -> List<Decision> { wordings.map(each => swap_at("dinner", each)) }

test "what was replaced is ordered with the other mentions, in a note as in a step" {
  words = "thinned with milk or more WHITE  sauce than butter"
  plan = plan_of(
    pie_kitchen("- 1 cup White sauce, {words}\n- salt\n> Serve {words}."),
    at_dinner(["White sauce = stock"]),
  )
  expect under("than butter)", plan) == [[milk, sauce, butter]]
  expect under("than butter.", plan) == [[milk, sauce, butter]] and count(plan) == 6
}

test "what was replaced hides a shorter name, and a longer one hides it" {
  lines =
    "- 1 cup Milk glaze\n- cream\n- coconut cream\n> Add the milk glaze and the coconut cream."
  rest = "[Labels]\ncoconut cream: pareve\n[Recipe: Milk glaze]\nmakes: 1 cup\n- milk"
  plan = plan_of(
    pie_kitchen("{lines}\n{rest}\n[Substitutions]\nMilk glaze = oil"),
    at_dinner(["cream = stock", "Milk glaze = oil"]),
  )
  expect under("coconut cream.", plan) == [["  ! Mentions Milk glaze: replaced in this recipe"]]
}

test "only the recipe that had the line gets the caution, even if its substitute is replaced too" {
  glaze =
    "[Recipe: Glaze]\nmakes: 1 cup\n- cream\n> Stir in the cream.\n[Substitutions]\nstock = oil"
  plan = plan_of(
    pie_kitchen("- 1 cup Glaze\n> Stir in the cream.\n{glaze}"),
    at_dinner(["cream = stock", "stock = oil"]),
  )
  expect under("Stir in the cream.", plan) == [[], [cream]]
}

test "a replaced recipe that has come back as a substitute has no caution" {
  rules = ["White sauce = stock", "cream = White sauce", "milk = oil"]
  lines = "- 1 cup White sauce\n- 1 cup cream\n> Add the white sauce and the cream."
  plan = plan_of(pie_kitchen("{lines}\n[Substitutions]\n{rules[1..].join("\n")}"), at_dinner(rules))
  expect under("and the cream.", plan) == [[cream]]
}
