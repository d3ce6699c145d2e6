import ./papers { measured_text }
import ./samples { meal_text, paths, plan_with }

fn lines_text(lines: [Line]) -> Text {
  lines.map(line => measured_text(line, "{line.item}")).join(", ")
}

fn offered(text: Str, position: Size, reach: Reach) -> List<Text> {
  plan = plan_with(text)
  for_question(plan, plan.questions()[position], reach).map(offer => match offer.outcome {
    :possible(found) => "{lines_text(found.before)} -> {lines_text(found.after)} {paths(found.raises).join(" ")}".trim()
    :refused(refusal) => "{offer.wording}: {refusal.name}"
  })
}

test "offers are scaled to the dish, cover the whole path, and put the safe ones first" {
  expect offered(meal_text("Dinner", "meat", "Casserole"), 1, each(Reach.all)) == [
    "1 tbsp butter -> 2 1/4 tsp oil",
    "1 cup sauce -> 1 cup cashew cream",
    "1 tbsp butter -> 1 tbsp margarine casserole>sauce>roux>margarine",
    "100 g butter = 80 ml oil: units_differ",
  ]
}

test "an offer warns of a custom that its substitute breaks" {
  seder =
    "[Household]\nno kitniyot on Passover" + meal_text("Seder", "meat\noccasion: Passover", "Sauce")
  expect offered(seder, 0, :whole_meal) == [
    "2 cups milk -> 1 cup cashew cream, 1 cup water",
    "2 cups milk -> 2 cups soy milk sauce>soy milk",
  ]
}

test "there may be nothing to offer" {
  expect offered(meal_text("Lunch", "dairy", "Steak"), 0, :whole_meal).is_empty()
}

data Choice { question: u8, reach: Reach, offer: u8 }
type Choices = List<Choice> where it.size <= 8

// This reaches what the model leaves out: substitutes that are recipes, or that replace one.
test "any run of offers can be cooked, and leaves another meal's recipes alone" (choices: Choices) {
  dishes = "Casserole, Sauce, Roux, Mash"
  extra = "[Substitutions]\nmargarine = Roux\nsoy milk = Sauce\nRoux = Sauce\ncashews = butter\n"
  menu = meal_text("Lunch", "dairy", dishes) + meal_text("Dinner", "meat", dishes)
  var plan = plan_with("[Household]\nno kitniyot\n{extra}{menu}")
  lunch = Text(papers.recipes_text(plan).cut_text("Dinner").0)
  for choice in choices {
    queue = plan.questions()
    if queue.is_empty() { break }
    found = for_question(plan, queue[choice.question % queue.size], choice.reach)
    if found.is_empty() { continue }
    :possible(chosen) = found[choice.offer % found.size].outcome else continue
    plan.decide(chosen.decision)
    expect papers.recipes_text(plan).cut_text("Dinner").0 == lunch
  }
}
