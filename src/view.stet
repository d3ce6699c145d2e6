// What the screen shows, and what each key does.
import extra/term_ui as ui
import extra/tui { Style }
import ./app { App, Page }
import ./view/dialogs
import ./view/queue_page
import ./view/styles
import ./wording

// This runs again after every key, so it changes the state only inside a handler.
pub fn show(edit app: App) {
  ui.with_size((columns, rows) => screen(edit app, columns, rows))
}

fn screen(edit app: App, columns: Size, rows: Size) {
  header(edit app)
  match app.page {
    :queue => queue_page.show(edit app)
    :decisions => decisions_page(edit app)
    :recipes | :shopping => preview_page(app)
  }

  // A notice may quote a long line, so it leaves room for the header, the question and the help.
  ui.column(height: :at_most(max(rows - queue_page.fewest_rows - 2, 1)), () => match app.notice {
    :quiet => ui.label("")
    :news(text) => ui.text(text, style: styles.good)
    :warning(text) => ui.text(text, style: styles.bad)
  })

  shortcuts(edit app, columns)
  if app.dialog is none { ui.key_help() } else { ui.label("") }
  dialogs.show(edit app, rows)
}

fn header(edit app: App) {
  ui.row(gap: 2, padding: (1, 0), () => {
    ui.label("Holiday Menu", style: styles.strong)
    var position = Size(Int(app.page))
    ui.tabs("pages", Page.all.map(page => page.title), edit position, takes_focus: false)
    if position != Int(app.page) { app.go_to(Page.all[position]) }
    ui.spacer()
    ui.label("← → pages", style: styles.faint)
  })
}

// The help line may get only one row, so it's worded more briefly on a narrower screen than this.
const full_help_columns = 62

// On the page of decisions, u takes back the selected one. Elsewhere it takes back the latest.
fn shortcuts(edit app: App, columns: Size) {
  count = app.plan.decisions.size
  if count > 0 and ui.is_pressed(:char('u'), help: "undo") {
    app.take_back(count - 1 - if app.page is :decisions { app.selected_decision } else { 0 })
  }

  (reread, write) = if columns < full_help_columns {
    ("reread", "write")
  } else {
    ("reread kitchen.txt", "write recipes and list")
  }

  if ui.is_pressed(:char('r'), help: reread) { _ = app.reload() }
  if ui.is_pressed(:char('w'), help: write) { app.write() }
  if ui.is_pressed(:char('q'), help: "quit") { ui.quit() }
}

fn decisions_page(edit app: App) {
  count = app.plan.decisions.size
  ui.panel("Latest first. Press u to undo the selected one", height: :fill, padding: (1, 0), () => {
    if count == 0 { return ui.text("You haven't decided anything yet.") }
    app.selected_decision = ui.list("decisions", count, app.selected_decision, row => {
      ui.text(wording.decision(app.plan.decisions[count - 1 - row], app.plan))
    })
  })
}

fn preview_page(app: App) {
  open = app.queue.value.size
  title = if open == 0 {
    "Ready to write"
  } else {
    "Draft, with {open.with_noun("question", "questions")} open"
  }

  lines = app.preview.value
  ui.panel(title, height: :fill, padding: (1, 0), () => {
    ui.scroll_list(app.page.name, lines.size, row => {
      if lines[row].is_empty() { return ui.label("") }
      is_heading =
        lines.get(row + 1) is some(next) and (next.starts_with("--") or next.starts_with("=="))
      ui.text(lines[row], style: Style { bold: is_heading })
    })
  })
}
