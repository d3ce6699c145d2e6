// The menu as the cook has adapted it so far: her kitchen, and the decisions that she has made.
part proofs/plan

import json { Json }
import ./clashes { Question }
import ./household { Label }
import ./kitchen { Kitchen }
import ./menu { Meal }
import ./name { Name }
import ./substitution { Place, Refusal }

// `asked_about` is the tags that the household had when this was answered.
pub data Answer { ingredient: Name, label: Label, asked_about: List<Name> }

// A substitution is known by its wording in the kitchen's file.
pub data Swap { meal: Name, wording: Text }
pub data SeparateBatch { meal: Name, wording: Text, place: Place }
pub data Drop { meal: Name, dish: Name }

pub type Decision = label(Answer) | substitute(Swap) | separate_batch(SeparateBatch) | drop(Drop)

pub Decision is Json { tag = :member("type") }

// A label says what an ingredient is, so it doesn't belong to one meal.
pub fn Decision.meal(self) -> Name? {
  match self {
    :label(_) => none
    :substitute(swap) => swap.meal
    :separate_batch(batch) => batch.meal
    :drop(drop) => drop.meal
  }
}

pub type Plan {
  pub readonly kitchen: Frozen<Kitchen>,
  pub readonly decisions: List<Decision> = [],
  // The kitchen's labels, and those that the cook was asked for.
  pub readonly labels: Map<Name, Label>,
  pub readonly meals: List<Meal>,
}
  // However a plan came about, each meal is the kitchen's, changed only by decisions about it.
  claim is_replay(@meals, @labels, @decisions, @kitchen)

// These are the meals and the labels that the decisions lead to.
spec fn is_replay(
  meals: [Meal],
  labels: Map<Name, Label>,
  decisions: [Decision],
  kitchen: Kitchen,
) -> Bool {
  meals.size == kitchen.meals.size
    and every at, meal in meals {
      meal.name == kitchen.meals[at].name and identical(meal, meal_after(decisions, kitchen, at))
    }
    and every ingredient: Name {
      labels.get(ingredient) == label_after(decisions, kitchen, ingredient)
    }
}

// The kitchen's meal at this position, after each decision about it that can be made.
spec fn meal_after(decisions: [Decision], kitchen: Kitchen, at: Int) -> Meal {
  require 0 <= at < kitchen.meals.size

  last = decisions.last() else return kitchen.meals[at]
  before = meal_after(decisions[..decisions.size - 1], kitchen, at)
  if kitchen.meals.find_where(meal => last.meal() == meal.name) != at { return before }
  last.tried_on(before, kitchen) else before
}

// The kitchen's own label, or else the first answer that covered all of its tags.
spec fn label_after(decisions: [Decision], kitchen: Kitchen, ingredient: Name) -> Label? {
  last = decisions.last() else return kitchen.labels.get(ingredient)
  before = label_after(decisions[..decisions.size - 1], kitchen, ingredient)
  if before is none
      and last is :label(answer)
      and answer.ingredient == ingredient
      and every tag in kitchen.household.tags { answer.asked_about.has(tag) } {
    answer.label
  } else {
    before
  }
}

// A proof can replay this, where it can't replay a call that fails.
fn Decision.tried_on(self, meal: Meal, kitchen: Kitchen) -> Meal? {
  some(@made_in(meal, kitchen)) catch _ { none }
}

// Makes the decisions in order, leaving out any that no longer apply. Whatever one of those had
// settled comes back as a question.
pub fn Plan.new(kitchen: Frozen<Kitchen>, decisions: [Decision] = []) -> Plan {
  claim identical(result.kitchen, kitchen)
  claim is_replay(result.meals, result.labels, decisions, kitchen)

  var plan = Plan { kitchen, labels: kitchen.labels, meals: kitchen.meals }
  for decision in decisions {
    plan.decide(decision) catch Refusal(_) {}
  }

  plan
}

pub fn Plan.decide(edit self, decision: Decision) {
  // What's decided for one meal never alters another, or the recipes as the cook wrote them.
  claim @meals.size == (old @meals).size
  claim every at, meal in old @meals {
    if decision.meal() != meal.name { identical(@meals[at], meal) }
  }

  claim identical(@kitchen, old @kitchen)
  claim if decision.meal() is not none { identical(@labels, old @labels) }
  claim if fails { identical(self, old self) } else { @decisions == old @decisions + [decision] }

  // It's refused only if it would have changed nothing in a replay.
  claim is_replay(@meals, @labels, old @decisions + [decision], @kitchen)

  if decision is :label(answer) {
    if not @needs(answer) { fail Refusal.not_there }
    @labels[answer.ingredient] = answer.label
  } else {
    at = @kitchen.meals.find_where(meal => decision.meal() == meal.name) else fail Refusal.not_there
    @meals[at] = decision.made_in(@meals[at], @kitchen)
  }

  @decisions.push(decision)
}

// A label in the kitchen's file overrides an answer, and a new tag makes an old answer incomplete.
fn Plan.needs(self, answer: Answer) -> Bool {
  not @labels.has(answer.ingredient)
    and @kitchen.household.tags.all(tag => answer.asked_about.has(tag))
}

// All that differs between the meals is what the decision says.
spec fn Decision.explains(self, before: Meal, after: Meal, kitchen: Kitchen) -> Bool {
  match self {
    :label(_) => identical(after, before)
    :substitute(swap) => any each in kitchen.substitutions {
      each.wording == swap.wording and each.is_made_throughout(before, after)
    }
    :separate_batch(batch) => any each in kitchen.substitutions {
      each.wording == batch.wording and each.is_made_only_at(batch.place, before, after)
    }
    :drop(drop) => identical(after, Meal { ..before, dishes: after.dishes })
      and identical(after.dishes, before.dishes.filter(dish => dish.name != drop.dish))
  }
}

// Returns the meal as it would be after a decision about it.
pub fn Decision.made_in(self, meal: Meal, kitchen: Kitchen) -> Meal {
  claim if succeeds {
    result.name == meal.name and @explains(meal, result, kitchen)
  }

  match self {
    :label(_) => meal
    :substitute(swap) => kitchen.substitution(swap.wording).throughout(meal)
    :separate_batch(batch) => kitchen.substitution(batch.wording).only_at(batch.place, meal)
    :drop(drop) => {
      if not meal.dishes.any(dish => dish.name == drop.dish) { fail Refusal.not_there }
      Meal { ..meal, dishes: meal.dishes.filter(dish => dish.name != drop.dish) }
    }
  }
}

// Takes back one decision, and any later ones that depended on it.
pub fn Plan.without(self, position: Size) -> Plan {
  require position < @decisions.size

  // The plan is as if that decision had never been made.
  claim is_replay(
    result.meals,
    result.labels,
    @decisions[..position] + @decisions[position + 1..],
    @kitchen,
  )

  // Undoing a decision for one meal alters no other meal and no label.
  claim identical(result.kitchen, @kitchen)
  claim every at, meal in @meals {
    if @decisions[position].meal() != meal.name { identical(result.meals[at], meal) }
  }

  claim if @decisions[position].meal() is not none {
    every ingredient: Name { result.labels.get(ingredient) == @labels.get(ingredient) }
  }

  spec (earlier, later) = (@decisions[..position], @decisions[position + 1..])
  prove every at, meal in @meals {
    if @decisions[position].meal() != meal.name {
      identical(meal_after(earlier + later, @kitchen, at), meal)
    }
  } by {
    meal_ignores(earlier, @decisions[position], later, @kitchen, at)
  }

  prove every ingredient: Name {
    if @decisions[position].meal() is not none {
      label_after(earlier + later, @kitchen, ingredient) == @labels.get(ingredient)
    }
  } by {
    label_ignores(earlier, @decisions[position], later, @kitchen, ingredient)
  }

  Plan(@kitchen, @decisions[..position] + @decisions[position + 1..])
}

pub fn Plan.meal(self, name: Name) -> read Meal {
  @meals.first_where(meal => meal.name == name) else panic("the name is one of this plan's meals")
}

pub fn Plan.questions_about(self, meal: Meal) -> List<Question> {
  clashes.questions(meal, @labels, @kitchen.household.customs)
}

// Everything in the meal, at any depth, is labeled and fits both the meal and the customs.
pub spec fn Plan.is_settled(self, meal: Meal) -> Bool {
  every dish: Name {
    every ingredient: Name {
      if meal.has_ingredient(dish, ingredient) {
        clashes.is_acceptable(ingredient, dish, meal, @labels, @kitchen.household.customs)
      }
    }
  }
}

// Whatever isn't acceptable in the meal has a question in the queue.
spec fn Plan.is_asked_about(self, meal: Meal, queue: [Question]) -> Bool {
  every dish: Name {
    every ingredient: Name {
      if meal.has_ingredient(dish, ingredient) {
        clashes.is_acceptable(ingredient, dish, meal, @labels, @kitchen.household.customs)
          or any asked in queue {
            asked.meal == meal.name
              and asked.source.dish == dish
              and asked.source.ingredient == ingredient
          }
      }
    }
  }
}

// The queue, in the order of the menu.
pub fn Plan.questions(self) -> List<Question> {
  claim result.is_empty() == every meal in @meals { @is_settled(meal) }
  claim every meal in @meals { @is_asked_about(meal, result) }
  claim every asked in result {
    any meal in @meals { asked.is_founded(meal, @labels, @kitchen.household.customs) }
  }

  var queue = List<Question>()
  for at, meal in @meals {
    invariant every done in @meals[..at] { @is_asked_about(done, queue) }

    queue.append(@questions_about(meal))
  }

  proof if queue.first() is some(asked) {
    prove every meal in @meals {
      if asked.is_founded(meal, @labels, @kitchen.household.customs) { not @is_settled(meal) }
    } by {
      clashes.no_false_alarm(asked, meal, @labels, @kitchen.household.customs)
    }
  }

  queue
}
