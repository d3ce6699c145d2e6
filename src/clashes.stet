// Finds what the cook has to be asked about a meal.
import ./household { Custom, Label, Mark, Scope, may_serve }
import ./menu { Meal }
import ./name { Name }
import ./recipes { Source }

pub type Reason =
  | unlabeled
  // It's meat or dairy, and the meal isn't.
  | wrong_kind
  | avoided(Custom)
  // The custom keeps it apart from this other ingredient.
  | meets(Custom, Source)

pub data Question { meal: Name, source: Source, reason: Reason }

// Returns a question for each place in the meal that has something wrong with it.
pub fn questions(meal: Meal, labels: Map<Name, Label>, customs: [Custom]) -> List<Question> {
  sources = meal.sources()
  var found = List<Question>()
  for source in sources {
    if objection(source, sources, meal, labels, customs) is some(reason) {
      found.push(Question { meal: meal.name, source, reason })
    }
  }

  found
}

// The first thing that's wrong with `source`, which is one of the meal's `sources`.
fn objection(
  source: Source,
  sources: [Source],
  meal: Meal,
  labels: Map<Name, Label>,
  customs: [Custom],
) -> Reason? {
  label = labels.get(source.ingredient) else return :unlabeled
  if not may_serve(meal.kind, label.kind) { return :wrong_kind }
  for custom in customs {
    if not label.has(custom.avoided) { continue }
    match custom.condition {
      :always => return :avoided(custom)
      :on(occasion) => if meal.occasions.has(occasion) { return :avoided(custom) }
      :beside(mark, scope) => if companion(source, mark, scope, sources, labels) is some(other) {
        return :meets(custom, other)
      }
    }
  }

  none
}

// Finds an ingredient that has this mark, in the same dish or the same meal as `source`.
fn companion(
  source: Source,
  mark: Mark,
  scope: Scope,
  sources: [Source],
  labels: Map<Name, Label>,
) -> Source? {
  for other in sources {
    if scope is :dish and other.dish != source.dish { continue }
    if labels.get(other.ingredient) is some(label) and label.has(mark) { return other }
  }

  none
}

// When two ingredients meet, changing either one will do. This asks about the other.
pub fn Question.other_side(self) -> Question? {
  :meets(custom, other) = @reason else return none
  Question { meal: @meal, source: other, reason: :meets(custom, @source) }
}
