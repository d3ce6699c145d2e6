import ./kitchen { Kitchen }
import ./samples { meal_text, named, paths }
import ./samples/kitchens { casserole_kitchen }

fn asked(customs: Str, kind: Str, dishes: Str) -> List<Question> {
  kitchen =
    Kitchen.parse(casserole_kitchen("[Household]\n{customs}" + meal_text("Dinner", kind, dishes)))
  questions(kitchen.meals[0], kitchen.labels, kitchen.household.customs)
}

test "dairy is found at every depth of a meat or a pareve meal" {
  found = asked("", each("meat", "pareve"), "Casserole")
  expect paths(found) == ["casserole>sauce>milk", "casserole>sauce>roux>butter"]
  expect found.all(question => question.reason is :wrong_kind)
}

test "meat clashes with a dairy or a pareve meal" {
  expect paths(asked("", each("dairy", "pareve"), "Steak")) == ["steak>beef"]
}

test "an unlabeled ingredient is asked about at every kind of meal" {
  expect asked("", each("meat", "dairy", "pareve"), "Tea") is [Question { reason: :unlabeled, .. }]
}

test "no custom applies unless the household has it" {
  expect asked("", "meat\noccasion: Passover", "Steak, Salad").is_empty()
  expect asked("", "dairy", "Casserole, Salad").is_empty()
}

test "a custom may hold always, or only on an occasion" {
  expect paths(asked("no fish", "dairy", "Salad")) == ["salad>relish>anchovies"]
  expect asked("no fish on Passover", "dairy", "Salad").is_empty()
  expect asked("no fish on Passover", "dairy\noccasion: Passover", "Salad").size == 1
}

test "a custom may keep two things out of one dish, or out of one meal" {
  expect paths(asked("no fish with meat in a dish", "meat", "Steak, Salad"))
    == ["steak>relish>anchovies"]
  expect paths(asked("no fish with meat at a meal", "meat", "Steak, Salad"))
    == ["steak>relish>anchovies", "salad>relish>anchovies"]
  expect asked("no fish with meat at a meal", "meat", "Salad").is_empty()
}

test "a clash between two ingredients can be turned round" {
  question = asked("no fish with dairy at a meal", "dairy", "Salad, Mash")[0]
  other = question.other_side() else panic("two ingredients meet")
  expect other.source.dish == named("mash") and other.source.ingredient == named("butter")
  expect other.other_side() == question
}
