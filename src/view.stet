// What the screen shows, and what each key does.
import extra/term_ui as ui
import ./app { App }
import ./view/dialogs
import ./view/queue_page
import ./view/styles

// This runs again after every key, so it changes the state only inside a handler.
pub fn show(edit app: App) {
  ui.label(" Adapt the Holiday Menu", style: styles.strong)
  queue_page.show(edit app)
  match app.notice {
    :quiet => ui.label("")
    :news(text) => ui.text(text, style: styles.good)
    :warning(text) => ui.text(text, style: styles.bad)
  }

  if ui.is_pressed(:char('q'), help: "quit") { ui.quit() }
  if app.dialog is none { ui.key_help() } else { ui.label("") }
  dialogs.show(edit app)
}
