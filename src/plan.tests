import ./samples { dinner_kitchen, meal_text, named, paths, plan_of, swap_at }
import ./samples/kitchens { casserole_kitchen }

const two_meals = casserole_kitchen(
  meal_text("Dinner", "meat", "Casserole") + meal_text("Lunch", "dairy", "Casserole")
)

fn answer(ingredient: Str, label: Label) -> Decision {
  :label(Answer {
    ingredient: named(ingredient),
    label,
    asked_about: ["fish", "kitniyot"].map(named),
  })
}

test "substituting for one meal settles it, and leaves the other as it was" {
  var plan = plan_of(two_meals)
  plan.decide(swap_at("dinner", "1 cup butter = 3/4 cup oil"))
  expect paths(plan.questions()) == ["casserole>sauce>milk"]
  plan.decide(swap_at("dinner", "milk = soy milk"))
  expect plan.questions().is_empty() and plan.meals[1] == plan.kitchen.meals[1]
}

test "a dish is dropped from one meal only" {
  plan = plan_of(two_meals, [:drop(Drop { meal: named("dinner"), dish: named("casserole") })])
  expect plan.questions().is_empty() and plan.meals.map(meal => meal.dishes.size) == [0, 1]
}

test "a substitute with no label is asked about, and the answer may be a clash" {
  var plan = plan_of(dinner_kitchen("Mash"), [swap_at("dinner", "butter = margarine")])
  expect plan.questions() is [Question { reason: :unlabeled, .. }]
  plan.decide(answer("margarine", Label { kind: :dairy }))
  expect plan.questions() is [Question { reason: :wrong_kind, .. }]
}

test "a substitute is held to the household's customs" {
  seder =
    "[Household]\nno kitniyot on Passover" + meal_text("Seder", "meat\noccasion: Passover", "Sauce")
  plan = plan_of(casserole_kitchen(seder), [swap_at("seder", "milk = soy milk")])
  expect paths(plan.questions()) == ["sauce>soy milk", "sauce>roux>butter"]
}

test "an answer gives way to the kitchen's own label, and to a new tag" {
  tea = dinner_kitchen("Tea")
  answered = [answer("mystery leaves", Label { kind: :pareve })]
  expect plan_of(tea, answered).questions().is_empty()
  expect plan_of(tea + "[Labels]\nmystery leaves: dairy", answered).questions()
    is [Question { reason: :wrong_kind, .. }]
  expect plan_of(tea + "[Household]\ntags: chametz", answered).questions()
    is [Question { reason: :unlabeled, .. }]
}

test "a decision that no longer applies is left out" {
  stale = [swap_at("brunch", "milk = soy milk"), swap_at("dinner", "milk = rice milk")]
  expect plan_of(two_meals, stale).decisions.is_empty()
}

test "taking back a decision takes back only those that depended on it" {
  decisions = [
    swap_at("dinner", "Sauce = Cashew cream"),
    swap_at("dinner", "cashews = almonds"),
    swap_at("lunch", "milk = soy milk"),
  ]
  plan = plan_of(two_meals + "[Substitutions]\ncashews = almonds", decisions)
  expect plan.decisions == decisions and plan.without(0).decisions == decisions[2..]
  expect plan.without(0).meals[0] == plan.kitchen.meals[0]
}
