// The dialogs for choosing a substitute, and for ticking an ingredient's tags.
import extra/term_ui as ui
import ../app { App }
import ../household { Label }
import ../name { Name }
import ../offers { Offer, Reach }
import ../papers
import ../plan { Plan }
import ../recipes { Line }
import ../wording
import ./styles

const width = ui.Length.percent(90)

pub fn show(edit app: App) {
  match copy app.dialog {
    none => {}
    some(:tags(ingredient, label)) => choose_tags(edit app, ingredient, label)
    some(:offers(reach, offers)) => choose_offer(edit app, reach, offers)
  }
}

// Handles the keys that both dialogs have. Returns the row that a digit has picked, if any.
fn common_keys(edit app: App, rows: Size) -> Size? {
  if ui.is_pressed(:escape, help: "cancel") { app.close_dialog() }
  ui.key_help()
  for row, digit in "123456789".char_list() {
    if row < rows and ui.is_pressed(:char(digit)) { return row }
  }

  none
}

fn choose_tags(edit app: App, ingredient: Name, label: Label) {
  tags = copy app.plan.kitchen.household.tags
  ui.dialog("tags", "{ingredient}: {label.kind.name}", width: width, gap: 1, () => {
    ui.text("Is it any of these too? Tick each one with its number or Space.")
    app.choice = ui.list("tags", tags.size, app.choice, height: :at_most(9), row => {
      ui.label("{row + 1} [{if label.tags.has(tags[row]) { "x" } else { " " }}] {tags[row]}")
    })

    if ui.is_pressed(:char(' ')) { app.toggle_tag(tags[app.choice]) }
    if ui.is_pressed(:enter, help: "save the label") { app.label(ingredient, label) }
    if common_keys(edit app, tags.size) is some(row) { app.toggle_tag(tags[row]) }
  })
}

fn choose_offer(edit app: App, reach: Reach, offers: [Offer]) {
  title = match reach {
    :whole_meal => "Substitute throughout this meal"
    :separate_batch => "Make a separate batch for this dish"
  }

  ui.dialog("offers", title, width: width, gap: 1, () => {
    app.choice = ui.list("offers", offers.size, app.choice, height: :at_most(14), row => {
      ui.label("{row + 1}  {offers[row].wording}", style: styles.strong)
      ui.column(padding: (3, 0), () => describe(offers[row], app.plan))
    })

    if ui.is_pressed(:enter, help: "choose (or press its number)") {
      app.accept(offers[app.choice])
    }

    if common_keys(edit app, offers.size) is some(row) { app.accept(offers[row]) }
  })
}

fn describe(offer: Offer, plan: Plan) {
  match offer.outcome {
    :refused(refusal) => ui.text("Not possible: {refusal.message}.", style: styles.faint)
    :possible(effect) => {
      recipe = wording.title(offer.place.recipe, plan)
      ui.text("In {recipe}: {lines_text(effect.before, plan)} → {lines_text(effect.after, plan)}")
      warnings = effect.raises.map(each => wording.warning(each, plan))
      for warning in Set.of(warnings) { ui.text("! {warning}", style: styles.unsure) }
    }
  }
}

fn lines_text(lines: [Line], plan: Plan) -> Text {
  lines.map(line => papers.measured_text(line, wording.title(line.item, plan))).join(" and ")
}
