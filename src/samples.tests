// Helpers that the tests share. The kitchens that they work on are in samples/kitchens.tests.
import ./amount { Amount }
import ./clashes { Question }
import ./kitchen { Kitchen }
import ./menu { Meal }
import ./name { Name }
import ./papers
import ./plan { Decision, Plan, Swap }
import ./samples/kitchens { casserole_kitchen }
import ./substitution { Substitution }

pub fn named(text: Str) -> Name { Name.typed(text) }

pub fn amount_of(text: Str) -> Amount { Amount.parse(text) else panic("it's an amount") }

// A meal for four. `dishes` has commas between them, and any other setting can follow `kind`.
pub fn meal_text(title: Str, kind: Str, dishes: Str) -> Text {
  lines = dishes.split(',').map(dish => "- {dish}\n").join("")
  "\n[Meal: {title}]\nserves: 4\nkind: {kind}\n{lines}"
}

// The casserole's kitchen, with one meat dinner of these dishes.
pub fn dinner_kitchen(dishes: Str) -> Text {
  casserole_kitchen(meal_text("Dinner", "meat", dishes))
}

pub fn dinner(dishes: Str) -> Meal { Kitchen.parse(dinner_kitchen(dishes)).meals[0] }

pub fn substitution_worded(wording: Str) -> Substitution {
  Kitchen.parse(casserole_kitchen()).substitutions.first_where(each => each.wording == wording)
    else panic("the casserole's kitchen has no such substitution")
}

pub fn plan_of(kitchen: Str, decisions: [Decision] = []) -> Plan {
  Plan(Frozen.of(Kitchen.parse(kitchen)), decisions)
}

pub fn swap_at(meal: Str, wording: Str) -> Decision {
  :substitute(Swap { meal: named(meal), wording })
}

// Each question's path, as in "casserole>sauce>milk".
pub fn paths(questions: [Question]) -> List<Text> {
  questions.map(question => {
    (question.source.path + [question.source.ingredient]).map(name => "{name}").join(">")
  })
}

pub fn to_buy(plan: Plan) -> List<Text> {
  finished = papers.finish(plan) else panic("a question is open")
  finished.shopping_list.lines()
    .filter_map(line => line.strip_prefix("[ ] ").map(item => Text(item)))
}
