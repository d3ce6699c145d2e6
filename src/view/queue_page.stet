// The queue of questions, and below it the selected one with its path and its keys.
import extra/term_ui as ui
import extra/tui { Run, Style }
import ../app { App }
import ../clashes { Question }
import ../household { Kind }
import ../papers
import ../plan { Plan }
import ../recipes { Source }
import ../wording
import ./styles

const columns = [
  ui.TableColumn { title: "Meal", width: :weighted(3) },
  ui.TableColumn { title: "Dish", width: :weighted(4) },
  ui.TableColumn { title: "Ingredient", width: :weighted(4) },
  ui.TableColumn { title: "Problem", width: :weighted(6) },
]

const kind_keys = [('m', Kind.meat), ('d', Kind.dairy), ('p', Kind.pareve)]

pub fn show(edit app: App) {
  question = app.question() else return all_settled(app)
  count = app.queue.value.size
  ui.panel("Question {app.selected + 1} of {count}", height: :fill, padding: (1, 0), () => {
    app.select(ui.table_list("queue", columns, count, app.selected, (row, column) => {
      cell(app.queue.value[row], column, app.plan)
    }))
  })

  ui.panel(papers.meal_heading(app.plan.meal(question.meal)), padding: (1, 0), () => {
    explain(question, app.plan)
    ui.label("")
    actions(edit app, question)
  })
}

fn all_settled(app: App) {
  ui.panel("No questions", height: :fill, padding: (1, 1), () => {
    if app.caution_summary() is some(summary) {
      ui.text("{summary} Look for \"!\" under a note or a step.", style: styles.unsure)
    } else {
      ui.text("Every ingredient is labeled, and nothing clashes.", style: styles.good)
    }

    ui.text("Press w to write the adapted recipes and the shopping list, or → to read them.")
  })
}

fn color(question: Question) -> Style {
  if question.reason is :unlabeled { styles.unsure } else { styles.bad }
}

fn cell(question: Question, column: Size, plan: Plan) {
  match column {
    0 => ui.label(plan.meal(question.meal).title)
    1 => ui.label(wording.title(question.source.dish, plan))
    2 => ui.label("{question.source.ingredient}")
    else => ui.label(wording.problem(question, plan), style: color(question))
  }
}

fn explain(question: Question, plan: Plan) {
  ui.styled_text(traced(question.source, plan, color(question)))
  match question.reason {
    :unlabeled => ui.text("This has no label yet. What is it?")
    :wrong_kind => ui.text("That puts {wording.problem(question, plan)}.")
    :avoided(custom) => ui.text("Your custom is: {custom.wording}.")
    :meets(custom, other) => {
      ui.styled_text([Run { text: "meets " }] + traced(other, plan, styles.strong))
      ui.text("Your custom is: {custom.wording}.")
    }
  }
}

fn traced(source: Source, plan: Plan, style: Style) -> List<Run> {
  label = plan.labels.get(source.ingredient).map(found => " ({wording.label(found)})") else ""
  [
    Run { text: wording.path(source, plan) },
    Run { text: "{source.ingredient}", style: Style { ..style, bold: true } },
    Run { text: label },
  ]
}

fn actions(edit app: App, question: Question) {
  source = question.source
  if question.reason is :unlabeled {
    ui.row(gap: 3, () => {
      for (key, kind) in kind_keys {
        if action(key, "it's {kind.name}") { app.choose_kind(source.ingredient, kind) }
      }
    })
  }

  if action('s', "substitute throughout this meal") { app.show_offers(question, :whole_meal) }
  if action('b', "make a separate batch with a substitute, for this dish only") {
    app.show_offers(question, :separate_batch)
  }

  if action('x', "drop {wording.title(source.dish, app.plan)} from this meal") {
    app.drop_dish(question)
  }

  if question.reason is :meets(_, other) and action('o', "change the {other.ingredient} instead") {
    app.turn()
  }
}

// Shows what a key does, and returns true when it's pressed.
fn action(key: Char, description: Str) -> Bool {
  runs: List<Run> = [Run { text: "{key}  ", style: styles.key }, Run { text: description }]
  ui.styled_text(runs, wraps: false)
  ui.is_pressed(:char(key))
}
