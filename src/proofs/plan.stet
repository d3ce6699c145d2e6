// What follows for replaying and undoing, since a meal depends only on the decisions about it.
part of plan

// Replaying a plan's decisions gives back its meals and its labels.
pub proof fn replay_is_faithful(plan: Plan) {
  claim if Plan(plan.kitchen, plan.decisions) returns again {
    identical(again.meals, plan.meals)
      and every ingredient: Name { again.labels.get(ingredient) == plan.labels.get(ingredient) }
  }
}

// Two replays give the same meal if they have the same decisions about it, whatever else they have.
pub proof fn replay_keeps_meals_apart(
  kitchen: Frozen<Kitchen>,
  these: List<Decision>,
  those: List<Decision>,
  at: Int,
) {
  require 0 <= at < kitchen.meals.size
  require decided_for(kitchen.meals[at].name, these) == decided_for(kitchen.meals[at].name, those)
  claim if Plan(kitchen, these) returns one and Plan(kitchen, those) returns other {
    identical(one.meals[at], other.meals[at])
  }

  // Each gives what the meal's own decisions alone would.
  only_its_own_count(these, kitchen, at)
  only_its_own_count(those, kitchen, at)  // And those are the same.
}

spec fn decided_for(meal: Name, decisions: [Decision]) -> [Decision] {
  decisions.filter(each => each.meal() == meal)
}

proof fn only_its_own_count(decisions: [Decision], kitchen: Kitchen, at: Int) {
  require 0 <= at < kitchen.meals.size
  claim identical(
    meal_after(decisions, kitchen, at),
    meal_after(decided_for(kitchen.meals[at].name, decisions), kitchen, at),
  )

  if decisions.size > 0 {
    only_its_own_count(decisions[..decisions.size - 1], kitchen, at)
  }
}

proof fn meal_ignores(
  earlier: [Decision],
  other: Decision,
  later: [Decision],
  kitchen: Kitchen,
  at: Int,
) {
  require 0 <= at < kitchen.meals.size, other.meal() != kitchen.meals[at].name
  claim identical(
    meal_after(earlier + [other] + later, kitchen, at),
    meal_after(earlier + later, kitchen, at),
  )

  if later.size > 0 {
    meal_ignores(earlier, other, later[..later.size - 1], kitchen, at)
  }
}

proof fn label_ignores(
  earlier: [Decision],
  other: Decision,
  later: [Decision],
  kitchen: Kitchen,
  ingredient: Name,
) {
  require other.meal() is not none
  claim label_after(earlier + [other] + later, kitchen, ingredient)
    == label_after(earlier + later, kitchen, ingredient)

  if later.size > 0 {
    label_ignores(earlier, other, later[..later.size - 1], kitchen, ingredient)
  }
}
