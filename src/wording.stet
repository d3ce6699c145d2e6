// Puts questions and decisions into the cook's words.
import ./cautions { Caution }
import ./clashes { Question }
import ./household { Label }
import ./name { Name }
import ./plan { Decision, Plan }

pub fn label(label: Label) -> Text {
  ([Text(label.kind.name)] + label.tags.map(tag => "{tag}")).join(", ")
}

// A few words on what's wrong.
pub fn problem(question: Question, plan: Plan) -> Text {
  match question.reason {
    :unlabeled => "not labeled"
    :wrong_kind => "{plan.labels[question.source.ingredient].kind.name} in a {plan.meal(question.meal).kind.name} meal"
    :avoided(custom) | :meets(custom, _) => custom.wording
  }
}

// As in "butter: dairy in a meat meal".
pub fn warning(question: Question, plan: Plan) -> Text {
  "{question.source.ingredient}: {problem(question, plan)}"
}

pub fn caution(caution: Caution, plan: Plan) -> Text {
  match caution {
    :clash(question) => warning(question, plan)
    :replaced(name) => "{title(name, plan)}: replaced in this recipe"
  }
}

pub fn decision(decision: Decision, plan: Plan) -> Text {
  match decision {
    :label(answer) => "Labeled {answer.ingredient}: {label(answer.label)}"
    :substitute(swap) => "{plan.meal(swap.meal).title}: {swap.wording}"
    :separate_batch(batch) => {
      recipe = title(batch.place.recipe, plan)
      dish = title(batch.place.dish, plan)
      "{plan.meal(batch.meal).title}: separate {recipe} for {dish}, with {batch.wording}"
    }
    :drop(drop) => "{plan.meal(drop.meal).title}: dropped {title(drop.dish, plan)}"
  }
}

pub fn title(name: Name, plan: Plan) -> Text { plan.kitchen.book.title(name) }

pub fn still_open(questions: Int) -> Text {
  "{questions.with_noun("question is", "questions are")} still open"
}
