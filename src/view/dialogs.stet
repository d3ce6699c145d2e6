// The dialogs for choosing a substitute, and for ticking an ingredient's tags.
import extra/term_ui as ui
import extra/tui { Style }
import ../app { App }
import ../household { Label }
import ../name { Name }
import ../offers { Offer, Reach }
import ../papers
import ../plan { Plan }
import ../recipes { Line }
import ../wording
import ./room { Room }
import ./styles

const width = ui.Length.percent(90)

// A list has this many rows, if the screen has room for them and for the rest of the dialog.
const most_tag_rows = 9
const most_offer_rows = 14

// The border, the total and two rows of help.
const rows_around_offers = 5

// The border, two rows of question, a gap, the total and the help.
const rows_around_tags = 7

// The keys of the first choices. The rest have no number, since a choice is made by one key.
const digits = "123456789".char_list()

// An offer's details have this margin on each side. The list's scrollbar goes in the right one.
const margin = "   "

pub fn show(edit app: App, screen_rows: Size) {
  match copy app.dialog {
    none => {}
    some(:tags(ingredient, label)) => choose_tags(edit app, ingredient, label, screen_rows)
    some(:offers(reach, offers)) => choose_offer(edit app, reach, offers, screen_rows)
  }
}

fn number_beside(row: Size) -> Char { digits.get(row) else ' ' }

// Ends either dialog with its total and its keys. Returns the row that a digit has picked, if any.
fn footer(edit app: App, rows: Size, singular: Str, plural: Str) -> Size? {
  ui.label("{rows.with_noun(singular, plural)}{if rows > 1 { " (↑ ↓ to move)" } else { "" }}")
  if ui.is_pressed(:escape, help: "cancel") { app.close_dialog() }
  ui.key_help()
  for row, digit in digits {
    if row < rows and ui.is_pressed(:char(digit)) { return row }
  }

  none
}

fn choose_tags(edit app: App, ingredient: Name, label: Label, screen_rows: Size) {
  tags = copy app.plan.kitchen.household.tags
  height = (screen_rows - rows_around_tags).clamp(1, most_tag_rows)
  ui.dialog("tags", "{ingredient}: {label.kind.name}", width: width, () => {
    ui.text("Is it any of these too? Tick each one with its number or Space.")
    ui.label("")
    app.choice = ui.list("tags", tags.size, app.choice, height: :at_most(height), row => {
      ui.label(
        "{number_beside(row)} [{if label.tags.has(tags[row]) { "x" } else { " " }}] {tags[row]}"
      )
    })

    if ui.is_pressed(:char(' ')) { app.toggle_tag(tags[app.choice]) }
    if ui.is_pressed(:enter, help: "save the label") { app.label(ingredient, label) }
    if footer(edit app, tags.size, "tag", "tags") is some(row) { app.toggle_tag(tags[row]) }
  })
}

fn choose_offer(edit app: App, reach: Reach, offers: [Offer], screen_rows: Size) {
  title = match reach {
    :whole_meal => "Substitute throughout this meal"
    :separate_batch => "Make a separate batch for this dish"
  }

  height = (screen_rows - rows_around_offers).clamp(1, most_offer_rows)
  ui.dialog("offers", title, width: width, () => {
    ui.with_size(height: :fit, (columns, _) => {
      // An offer's details go between the margins, and below its title.
      room = Room { columns, rows: height }.less(columns: 2 * margin.size, rows: 1)
      app.choice = ui.list("offers", offers.size, app.choice, height: :at_most(height), row => {
        ui.label("{number_beside(row)}  {offers[row].wording}", style: styles.strong)
        describe(offers[row], app.plan, room)
      })
    })

    if ui.is_pressed(:enter, help: "choose (or press its number)") {
      app.accept(offers[app.choice])
    }

    if footer(edit app, offers.size, "substitute", "substitutes") is some(row) {
      app.accept(offers[row])
    }
  })
}

fn draw(rows: [Text], style: Style = Style {}) {
  for row in rows { ui.label("{margin}{row}", style: style) }
}

fn describe(offer: Offer, plan: Plan, room: Room) {
  match offer.outcome {
    :refused(refusal) => draw(room.wrap_text("Not possible: {refusal.message}."), styles.faint)
    :possible(effect) => {
      recipe = wording.title(offer.place.recipe, plan)
      change = "In {recipe}: {lines_text(effect.before, plan)} → {lines_text(effect.after, plan)}"
      warnings = Set.of(effect.raises.map(each => wording.warning(each, plan)))
      draw_to_fit(
        room.wrap_text(change),
        warnings.map(each => room.wrap_text("! {each}")),
        room.rows,
      )
    }
  }
}

// Draws as many whole warnings as fit below the change, and counts the rest on the last row.
fn draw_to_fit(change: [Text], warnings: [List<Text>], rows: Size) {
  if warnings.is_empty() { return draw(change) }

  // A long change is cut short, so that it can't push out the first warning or the count.
  var kept = copy change.first_items(max(rows - fewest_rows(warnings), 1))
  if kept.size < change.size { kept[kept.size - 1].add("…") }
  draw(kept)

  var rows_left = rows - kept.size
  for at, warning in warnings {
    rest = warnings[at..]
    if fewest_rows(rest) > rows_left {
      return draw(["… and {rest.size.with_noun("more warning", "more warnings")}"], styles.unsure)
    }

    draw(warning, styles.unsure)
    rows_left -= warning.size
  }
}

// The rows that it takes to show the first of these warnings, and to count any others.
fn fewest_rows(warnings: [List<Text>]) -> Int {
  warnings[0].size + if warnings.size > 1 { 1 } else { 0 }
}

fn lines_text(lines: [Line], plan: Plan) -> Text {
  lines.map(line => papers.measured_text(line, wording.title(line.item, plan))).join(" and ")
}
