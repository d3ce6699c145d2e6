// The substitutions that could settle a question, each with what it would do.
import ./batches
import ./clashes { Question }
import ./name { Name }
import ./plan { Decision, Plan, SeparateBatch, Swap }
import ./recipes { Line }
import ./substitution { Place, Refusal, Substitution }

pub type Reach = whole_meal | separate_batch

// `before` and `after` are scaled to the dish. `raises` is the questions that would be new, or
// that the substitute would have a part in. Its clashes come before its missing labels.
pub data Effect {
  decision: Decision,
  before: List<Line>,
  after: List<Line>,
  raises: List<Question>,
}

pub type Outcome = possible(Effect) | refused(Refusal)
pub data Offer { wording: Text, place: Place, outcome: Outcome }

// Offers substitutes for the ingredient, and then for each recipe between it and the dish. Those
// that raise no new question come first, and those that can't be made come last.
pub fn for_question(plan: Plan, question: Question, reach: Reach) -> List<Offer> {
  path = question.source.path + [question.source.ingredient]
  var offers = List<Offer>()
  for depth in reverse 1..path.size {
    place = Place { dish: question.source.dish, recipe: path[depth - 1] }
    for substitution in plan.kitchen.substitutions {
      if substitution.target.item != path[depth] { continue }
      outcome = Outcome.possible(effect(plan, question, substitution, place, reach)) catch refusal {
        Outcome.refused(refusal)
      }

      offers.push(Offer { wording: substitution.wording, place, outcome })
    }
  }

  offers.sorted_by(offer => match offer.outcome {
    :possible(found) => if found.raises.is_empty() { 0 } else { 1 }
    :refused(_) => 2
  })
}

fn effect(
  plan: Plan,
  question: Question,
  substitution: Substitution,
  place: Place,
  reach: Reach,
) -> Effect {
  meal = plan.meal(question.meal)
  dish = meal.dish(place.dish)
  var before = List<Line>(), after = List<Line>(), obstacle = Refusal.units_differ
  for id, batch in batches.of_dish(dish) {
    if id.recipe != place.recipe { continue }
    for portion in batch.portions {
      line = portion.line
      if substitution.replacement(line, dish.book) is some(substitutes) {
        before.push(line)
        after.append(substitutes)
      } else if line.item == substitution.target.item and line.amount is none {
        obstacle = :needs_amount
      }
    }
  }

  if before.is_empty() { fail obstacle }
  decision: Decision = match reach {
    :whole_meal => :substitute(Swap { meal: meal.name, wording: substitution.wording })
    :separate_batch =>
      :separate_batch(SeparateBatch { meal: meal.name, wording: substitution.wording, place })
  }

  var brought = Set<Name>()
  for part in substitution.parts { brought.add_all(dish.book.contents(part.item)) }

  asked = Set.of(plan.questions_about(meal).map(each => each.source))
  raises = plan.questions_about(decision.made_in(meal, plan.kitchen))
    .filter(each => not asked.has(each.source) or is_about(each, dish.name, brought))
    .sorted_by(each => each.reason is :unlabeled)
  Effect { decision, before, after, raises }
}

// Whether either side of the question is one of these ingredients, in this dish.
fn is_about(question: Question, dish: Name, ingredients: Set<Name>) -> Bool {
  [question, question.other_side() else question].any(
    side => side.source.dish == dish and ingredients.has(side.source.ingredient)
  )
}
