// Finds what the cook has to be asked about a meal.
import ./household { Condition, Custom, Label, Mark, Scope, may_serve }
import ./menu { Meal }
import ./name { Name }
import ./recipes { Source }

pub type Reason =
  | unlabeled
  // It's meat or dairy, and the meal isn't.
  | wrong_kind
  | avoided(Custom)
  // The custom keeps it apart from this other ingredient.
  | meets(Custom, Source)

pub data Question { meal: Name, source: Source, reason: Reason }

spec fn says(label: Label, mark: Mark) -> Bool {
  match mark {
    :kind(kind) => label.kind == kind
    :tag(tag) => label.tags.has(tag)
  }
}

// Whether anything in the dish, or in the whole meal, has this mark at any depth.
spec fn is_near(
  mark: Mark,
  scope: Scope,
  dish: Name,
  meal: Meal,
  labels: Map<Name, Label>,
) -> Bool {
  any other_dish: Name {
    any other: Name {
      meal.has_ingredient(other_dish, other)
        and (scope is :meal or other_dish == dish)
        and labels.get(other) is some(label)
        and says(label, mark)
    }
  }
}

spec fn applies(condition: Condition, dish: Name, meal: Meal, labels: Map<Name, Label>) -> Bool {
  match condition {
    :always => true
    :on(occasion) => meal.occasions.has(occasion)
    :beside(mark, scope) => is_near(mark, scope, dish, meal, labels)
  }
}

// The ingredient has a label, it's pareve or of the meal's own kind, and it breaks no custom.
pub spec fn is_acceptable(
  ingredient: Name,
  dish: Name,
  meal: Meal,
  labels: Map<Name, Label>,
  customs: [Custom],
) -> Bool {
  labels.get(ingredient) is some(label)
    and (label.kind is :pareve or label.kind == meal.kind)
    and every custom in customs {
      not (says(label, custom.avoided) and applies(custom.condition, dish, meal, labels))
    }
}

// What the reason says of the source is so.
spec fn is_true_of(
  reason: Reason,
  source: Source,
  meal: Meal,
  labels: Map<Name, Label>,
  customs: [Custom],
) -> Bool {
  label = labels.get(source.ingredient) else return reason is :unlabeled
  match reason {
    :unlabeled => false
    :wrong_kind => label.kind != :pareve and label.kind != meal.kind
    :avoided(custom) => customs.has(custom)
      and says(label, custom.avoided)
      and (custom.condition is :always
        or (custom.condition is :on(occasion) and meal.occasions.has(occasion)))
    :meets(custom, other) => customs.has(custom)
      and says(label, custom.avoided)
      and custom.condition is :beside(mark, scope)
      and meal.bears_out(other)
      and is_beside(other, source, mark, scope, labels)
  }
}

// `other` has this mark, and is in the same dish as `source` if the scope asks for that.
spec fn is_beside(
  other: Source,
  source: Source,
  mark: Mark,
  scope: Scope,
  labels: Map<Name, Label>,
) -> Bool {
  (scope is :meal or other.dish == source.dish)
    and labels.get(other.ingredient) is some(label)
    and says(label, mark)
}

// The question is about this meal, its paths are real, and its reason is true.
pub spec fn Question.is_founded(
  self,
  meal: Meal,
  labels: Map<Name, Label>,
  customs: [Custom],
) -> Bool {
  @meal == meal.name
    and meal.bears_out(@source)
    and is_true_of(@reason, @source, meal, labels, customs)
}

// So a founded question is never about an ingredient that's acceptable.
pub proof fn no_false_alarm(
  question: Question,
  meal: Meal,
  labels: Map<Name, Label>,
  customs: [Custom],
) {
  require question.is_founded(meal, labels, customs)
  claim meal.has_ingredient(question.source.dish, question.source.ingredient)
  claim not is_acceptable(question.source.ingredient, question.source.dish, meal, labels, customs)
}

// Returns a question for each place in the meal that has something wrong with it.
pub fn questions(meal: Meal, labels: Map<Name, Label>, customs: [Custom]) -> List<Question> {
  // Every ingredient, at any depth, is either acceptable or asked about.
  claim every dish: Name {
    every ingredient: Name {
      if meal.has_ingredient(dish, ingredient) {
        is_acceptable(ingredient, dish, meal, labels, customs) or any asked in result {
          asked.source.dish == dish and asked.source.ingredient == ingredient
        }
      }
    }
  }

  claim every asked in result { asked.is_founded(meal, labels, customs) }

  sources = meal.sources()
  var found = List<Question>()
  for at, source in sources {
    invariant every done in sources[..at] {
      is_acceptable(done.ingredient, done.dish, meal, labels, customs) or any asked in found {
        asked.source.dish == done.dish and asked.source.ingredient == done.ingredient
      }
    }

    if objection(source, sources, meal, labels, customs) is some(reason) {
      found.push(Question { meal: meal.name, source, reason })
    }
  }

  found
}

// The dish could have this ingredient too. It would be acceptable itself, and no custom would then
// avoid it, or anything that's there already, for being beside it.
pub spec fn would_fit(
  ingredient: Name,
  dish: Name,
  meal: Meal,
  labels: Map<Name, Label>,
  customs: [Custom],
) -> Bool {
  is_acceptable(ingredient, dish, meal, labels, customs)
    and labels.get(ingredient) is some(label)
    and every custom in customs {
      if custom.condition is :beside(mark, scope) and says(label, mark) {
        not says(label, custom.avoided) and not is_near(custom.avoided, scope, dish, meal, labels)
      }
    }
}

// The clash that there would be if the dish had this labeled ingredient too. No recipe has to list
// it, so its path is empty.
pub fn if_added(
  ingredient: Name,
  dish: Name,
  sources: [Source],
  meal: Meal,
  labels: Map<Name, Label>,
  customs: [Custom],
) -> Question? {
  require labels.has(ingredient)
  proved require meal.is_covered_by(sources)
  proved require every other in sources { meal.bears_out(other) }
  claim (result is none) == would_fit(ingredient, dish, meal, labels, customs)
  claim if result is some(clash) { clash.source.ingredient == ingredient }

  source = Source { dish, path: [], ingredient }
  reason = objection(source, sources, meal, labels, customs)
    else objection_as_companion(source, sources, labels, customs)
  Question { meal: meal.name, source, reason: try reason }
}

// A custom that avoids something else beside `source`, as one about fish does beside meat.
fn objection_as_companion(
  source: Source,
  sources: [Source],
  labels: Map<Name, Label>,
  customs: [Custom],
) -> Reason? {
  label = labels[source.ingredient]
  for custom in customs {
    :beside(mark, scope) = custom.condition else continue
    if not label.has(mark) { continue }
    if label.has(custom.avoided) { return :meets(custom, source) }
    if companion(source, custom.avoided, scope, sources, labels) is some(other) {
      return :meets(custom, other)
    }
  }

  none
}

// The first thing that's wrong with `source`, in a meal that has these `sources`.
fn objection(
  source: Source,
  sources: [Source],
  meal: Meal,
  labels: Map<Name, Label>,
  customs: [Custom],
) -> Reason? {
  proved require meal.is_covered_by(sources)
  proved require every other in sources { meal.bears_out(other) }
  claim if result is some(reason) { is_true_of(reason, source, meal, labels, customs) }
  claim if result is none {
    is_acceptable(source.ingredient, source.dish, meal, labels, customs)
  }

  label = labels.get(source.ingredient) else return :unlabeled
  if not may_serve(meal.kind, label.kind) { return :wrong_kind }
  for custom in customs {
    if not label.has(custom.avoided) { continue }
    match custom.condition {
      :always => return :avoided(custom)
      :on(occasion) => if meal.occasions.has(occasion) { return :avoided(custom) }
      :beside(mark, scope) => if companion(source, mark, scope, sources, labels) is some(other) {
        return :meets(custom, other)
      }
    }
  }

  none
}

// Finds an ingredient that has this mark, in the same dish or the same meal as `source`.
fn companion(
  source: Source,
  mark: Mark,
  scope: Scope,
  sources: [Source],
  labels: Map<Name, Label>,
) -> Source? {
  claim if result is some(other) {
    sources.has(other) and is_beside(other, source, mark, scope, labels)
  }

  claim if result is none {
    every other in sources {
      if (scope is :meal or other.dish == source.dish)
          and labels.get(other.ingredient) is some(label) {
        not says(label, mark)
      }
    }
  }

  for other in sources {
    if scope is :dish and other.dish != source.dish { continue }
    if labels.get(other.ingredient) is some(label) and label.has(mark) { return other }
  }

  none
}

// When two ingredients meet, changing either one will do. This asks about the other.
pub fn Question.other_side(self) -> Question? {
  :meets(custom, other) = @reason else return none
  Question { meal: @meal, source: other, reason: :meets(custom, @source) }
}
