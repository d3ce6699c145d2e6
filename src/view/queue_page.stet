// The queue of questions, and below it the selected one with its path and its keys.
import extra/term_ui as ui
import extra/tui { Run, Style }
import ../app { App }
import ../clashes { Question }
import ../household { Kind }
import ../offers { Reach }
import ../papers
import ../plan { Plan }
import ../wording
import ./path { traced }
import ./room { Room }
import ./styles

const columns = [
  ui.TableColumn { title: "Meal", width: :weighted(3) },
  ui.TableColumn { title: "Dish", width: :weighted(4) },
  ui.TableColumn { title: "Ingredient", width: :weighted(4) },
  ui.TableColumn { title: "Problem", width: :weighted(6) },
]

const kind_keys = [('m', Kind.meat), ('d', Kind.dairy), ('p', Kind.pareve)]

// A panel's border takes this many rows, and with its padding this many columns.
const border_rows = 2
const border_columns = 4

// The page always shows the queue's title, a row of each path, and a row of the reason.
pub const fewest_rows = 1 + border_rows + 3

// The question gets the rows that it needs, and the queue has the rest.
pub fn show(edit app: App) {
  question = app.question() else return all_settled(app)
  actions = actions_for(question, app.plan)
  ui.with_size((width, rows) => {
    most = max(rows - 1, 0)
    room = Room { columns: width, rows: most }.less(
      columns: border_columns,
      rows: border_rows + actions.size,
    )
    var explained = explanation(question, app.plan, room)
    if explained.size < room.rows { explained.push([]) }
    height = min(border_rows + explained.size + actions.size, most)
    queue(edit app, rows - height)
    heading = papers.meal_heading(app.plan.meal(question.meal))
    ui.panel(heading, height: :fixed(height), padding: (1, 0), () => {
      for runs in explained { ui.styled_text(runs) }
      for row in actions { show_action_row(edit app, question, row) }
    })
  })
}

fn queue(edit app: App, rows: Size) {
  count = app.queue.value.size
  ui.panel("Question {app.selected + 1} of {count}", height: :fixed(rows), padding: (1, 0), () => {
    app.select(ui.table_list("queue", columns, count, app.selected, (row, column) => {
      cell(app.queue.value[row], column, app.plan)
    }))
  })
}

fn all_settled(app: App) {
  ui.panel("No questions", height: :fill, padding: (1, 1), () => {
    if app.caution_summary() is some(summary) {
      ui.text("{summary} Look for \"!\" under a note or a step.", style: styles.unsure)
    } else {
      ui.text("Every ingredient is labeled, and nothing clashes.", style: styles.good)
    }

    ui.text("Press w to write the adapted recipes and the shopping list, or → to read them.")
  })
}

fn color(question: Question) -> Style {
  if question.reason is :unlabeled { styles.unsure } else { styles.bad }
}

fn cell(question: Question, column: Size, plan: Plan) {
  match column {
    0 => ui.label(plan.meal(question.meal).title)
    1 => ui.label(wording.title(question.source.dish, plan))
    2 => ui.label("{question.source.ingredient}")
    else => ui.label(wording.problem(question, plan), style: color(question))
  }
}

// The rows of the question's paths and its reason. The paths are cut to fit, down to a row each.
fn explanation(question: Question, plan: Plan, room: Room) -> List<List<Run>> {
  text = match question.reason {
    :unlabeled => Text("This has no label yet. What is it?")
    :wrong_kind => "That puts {wording.problem(question, plan)}."
    :avoided(custom) | :meets(custom, _) => "Your custom is: {custom.wording}."
  }

  reason = room.wrap([Run { text }])
  for_paths = room.less(rows: reason.size)
  :meets(_, other) = question.reason
    else return traced("", question.source, plan, color(question), for_paths) + reason

  // Either path may have more than half of the rows, if the other doesn't need them.
  share =
    traced("meets ", other, plan, styles.strong, for_paths.less(rows: for_paths.rows / 2)).size
  first = traced("", question.source, plan, color(question), for_paths.less(rows: share))
  first + traced("meets ", other, plan, styles.strong, for_paths.less(rows: first.size)) + reason
}

// A key that answers the question, or turns it round.
data Action { key: Char, description: Text, command: Command }

type Command = label(Kind) | offer(Reach) | drop | turn

fn Action.new(key: Char, take description: Text, command: Command) -> Action {
  Action { key, description, command }
}

// The question's actions, row by row.
fn actions_for(question: Question, plan: Plan) -> List<List<Action>> {
  var rows = List<List<Action>>()
  if question.reason is :unlabeled {
    rows.push(kind_keys.map(((key, kind)) => Action(key, "it's {kind.name}", :label(kind))))
  }

  separate = "make a separate batch with a substitute, for this dish only"
  dish = wording.title(question.source.dish, plan)
  rows.push([Action('s', "substitute throughout this meal", :offer(:whole_meal))])
  rows.push([Action('b', separate, :offer(:separate_batch))])
  rows.push([Action('x', "drop {dish} from this meal", :drop)])
  if question.reason is :meets(_, other) {
    rows.push([Action('o', "change the {other.ingredient} instead", :turn)])
  }

  rows
}

fn show_action_row(edit app: App, question: Question, row: [Action]) {
  if row is [only] { return show_action(edit app, question, only) }
  ui.row(gap: 3, () => {
    for action in row { show_action(edit app, question, action) }
  })
}

// Shows what the key does, and does that when it's pressed.
fn show_action(edit app: App, question: Question, action: Action) {
  runs: List<Run> = [
    Run { text: "{action.key}  ", style: styles.key },
    Run { text: action.description },
  ]
  ui.styled_text(runs, wraps: false)
  if not ui.is_pressed(:char(action.key)) { return }
  match action.command {
    :label(kind) => app.choose_kind(question.source.ingredient, kind)
    :offer(reach) => app.show_offers(question, reach)
    :drop => app.drop_dish(question)
    :turn => app.turn()
  }
}
