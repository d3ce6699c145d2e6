// holiday-menu FOLDER
//
// Asks about each clash in the menu in FOLDER/kitchen.txt, and writes the adapted recipes and the
// shopping list beside it.
import cli
import io
import screen_io { ScreenIo }
import system
import terminal
import extra/term_ui as ui
import ./app { App }
import ./folder
import ./view

// No key can write the recipes and the list, or change the plan on the screen, except by way of the
// methods whose claims say when it may.
claim never uses folder.write except [App.write]
claim never uses folder.save_decisions except [App.save]
claim never uses App.show except [App.save, App.reload]

// Adapts the menu in FOLDER/kitchen.txt to a kosher kitchen and its household's customs.
data Options { folder: cli.File }

Options is cli.Cli { folder as "FOLDER" }

// How long the program has to finish after a signal such as SIGTERM.
const time_to_stop = 5s

// Takes over the terminal, runs the view until it ends, and then puts the terminal back.
fn run_on_screen(edit app: App) -> ui.Ending {
  (ending, received) = terminal.full_screen(time_to_stop, screen => with ScreenIo = screen.io() {
    ui.run(
      edit app,
      ui.Options { uses_alt: false },
      (edit draft, edit provider) => with ui.View = edit provider { view.show(edit draft) },
    )
  })

  // If a signal stopped the program, it exits by that signal once main has returned.
  if received is some(signal) { Signals.exit_with_signal(signal) }
  ending
}

fn stop(message: Str) -> u8 {
  io.report(1, "holiday-menu: {system.unquoted_line(message)}")
}

fn main() -> u8 {
  options = cli.read<Options>("holiday-menu") catch e { return cli.report(e) }
  home = options.folder.path()

  // A second window would save its decisions over this one's.
  _lock = io.Folder.open_to_edit(home).lock(0s) catch e {
    return stop(
      if e.reason is :busy { "this menu is open in another window" } else { e.unquoted() }
    )
  }

  loaded = folder.load(home) catch trouble { return stop(trouble.message) }
  var app = App(home, loaded)
  ending = run_on_screen(edit app) catch e { return stop("can't use the terminal: {e}") }
  if ending is :quit { Console.print(app.farewell()) }
  match ending {
    :quit => 0
    :interrupted => 130  // as a shell reports Ctrl-C
  }
}
