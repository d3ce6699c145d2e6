import ./fraction { Fraction }
import ./papers { measured_text }
import ./shopping
import ./samples { meal_text, paths, plan_of }
import ./samples/kitchens { casserole_kitchen, pie_kitchen }

fn lines_text(lines: [Line]) -> Text {
  lines.map(line => measured_text(line, "{line.item}")).join(", ")
}

fn offered(text: Str, position: Size, reach: Reach) -> List<Text> {
  plan = plan_of(casserole_kitchen(text))
  for_question(plan, plan.questions()[position], reach).map(offer => match offer.outcome {
    :possible(found) => "{lines_text(found.before)} -> {lines_text(found.after)} {paths(found.raises).join(" ")}".trim()
    :refused(refusal) => "{offer.wording}: {refusal.name}"
  })
}

test "offers are scaled to the dish, cover the whole path, and put the safe ones first" {
  expect offered(meal_text("Dinner", "meat", "Casserole"), 1, each(Reach.all)) == [
    "1 tbsp butter -> 2 1/4 tsp oil",
    "1 cup sauce -> 1 cup cashew cream",
    "1 tbsp butter -> 1 tbsp margarine casserole>sauce>roux>margarine",
    "100 g butter = 80 ml oil: units_differ",
  ]
}

test "an offer warns of a custom that its substitute breaks" {
  seder =
    "[Household]\nno kitniyot on Passover" + meal_text("Seder", "meat\noccasion: Passover", "Sauce")
  expect offered(seder, 0, :whole_meal) == [
    "2 cups milk -> 1 cup cashew cream, 1 cup water",
    "2 cups milk -> 2 cups soy milk sauce>soy milk",
  ]
}

fn warned(plan: Plan, question: Question) -> List<Text> {
  for_question(plan, question, :whole_meal).map(offer => {
    :possible(found) = offer.outcome else panic("it can be chosen")
    "{offer.wording}: {paths(found.raises).join(" ")}"
  })
}

test "an offer warns of a substitute that the recipe is already asked about" {
  plan = plan_of(pie_kitchen("- butter\n- milk\n[Substitutions]\nbutter = milk\nbutter = oil"))
  expect warned(plan, plan.questions()[0]) == ["butter = oil: ", "butter = milk: pie>milk"]
}

test "an offer warns of a substitute that meets the same ingredient" {
  custom = "[Household]\ntags: fish\nno fish with meat in a dish\n"
  labels = "[Labels]\ncod: pareve, fish\nlamb: meat\n"
  plan = plan_of(pie_kitchen("- cod\n{custom}{labels}[Substitutions]\nbeef = lamb\nbeef = almonds"))
  beef = plan.questions()[0].other_side() else panic("the cod meets the beef")
  expect warned(plan, beef) == ["beef = almonds: ", "beef = lamb: pie>cod"]
}

test "there may be nothing to offer" {
  expect offered(meal_text("Lunch", "dairy", "Steak"), 0, :whole_meal).is_empty()
}

data Choice { question: u8, reach: Reach, offer: u8 }
type Choices = List<Choice> where it.size <= 8

// Some of these substitutes lead back to the recipe that they're in, so a run could make a loop.
test "any run of offers can be cooked, and leaves another meal's recipes alone" (choices: Choices) {
  dishes = "Casserole, Sauce, Roux, Mash"
  extra = "[Substitutions]\nmargarine = Roux\nsoy milk = Sauce\nRoux = Sauce\ncashews = butter\n"
  menu = meal_text("Lunch", "dairy", dishes) + meal_text("Dinner", "meat", dishes)
  var plan = plan_of(casserole_kitchen("[Household]\nno kitniyot\n{extra}{menu}"))
  lunch = Text(papers.recipes_text(plan).cut_text("Dinner").0)
  for choice in choices {
    queue = plan.questions()
    if queue.is_empty() { break }
    found = for_question(plan, queue[choice.question % queue.size], choice.reach)
    if found.is_empty() { continue }
    :possible(chosen) = found[choice.offer % found.size].outcome else continue
    plan.decide(chosen.decision)
    expect papers.recipes_text(plan).cut_text("Dinner").0 == lunch
  }
}

type Dairy = milk | butter
data Listed { food: Dairy, has_amount: Bool }
type Listing = List<Listed> where 1 <= it.size <= 4

// These lead to a recipe directly, among other parts, and by way of another substitute.
const dairy_substitutions = """
  [Substitutions]
  1 cup milk = 1/2 cup water + 1/8 batch Almond milk
  1 cup butter = 3/4 cup oil + 1/4 tsp salt
  butter = margarine
  butter = milk
  margarine = Almond milk
  """

fn dairy_pie(listing: Listing, cups: Int) -> Plan {
  lines =
    listing.map(each => "- {if each.has_amount { "{cups} cups " } else { "" }}{each.food.name}\n")
  plan_of(pie_kitchen("{lines.join("")}{dairy_substitutions}"))
}

// An amount that was made up would be the same in both pies.
test "whatever is substituted, all that's bought is in proportion to the amounts given" (
  listing: Listing,
  choices: Choices,
) {
  var single = dairy_pie(listing, 1), double = dairy_pie(listing, 2)
  for choice in choices {
    queue = single.questions()
    if queue.is_empty() { break }
    found = for_question(single, queue[choice.question % queue.size], choice.reach)
    :possible(chosen) = found[choice.offer % found.size].outcome else continue
    single.decide(chosen.decision)
    double.decide(chosen.decision)
    expect bought(single, 2) == bought(double, 1)
  }
}

// Each amount on the list, times `factor`, apart from the beef that every pie has.
fn bought(plan: Plan, factor: Int) -> List<Text> {
  shopping.needs(plan.meals)
    .filter(each => "{each.ingredient}" != "beef")
    .flat_map(
      each => each.amounts.map(
        amount => "{amount.times(Fraction(factor)).text()} {each.ingredient}"
      )
    )
}
