// Lays out the path to an ingredient, as in "Casserole › Sauce › milk (dairy)".
import unicode
import extra/tui { Run, Style }
import ../plan { Plan }
import ../recipes { Source }
import ../wording
import ./room { Room }

// A very long path is shown by this many recipes from each end, on any screen, so that it can be
// read at a glance and leaves rows for the queue.
const path_end = 6

// The width of "… › ".
const shortest_path = 4

// A very long path loses its middle. One that still doesn't fit loses its start, and then its
// label, but never its ingredient.
pub fn traced(lead: Str, source: Source, plan: Plan, style: Style, room: Room) -> List<List<Run>> {
  (path, rows) = (recipes_text(source, plan), max(room.rows, 1))
  name = Run { text: "{source.ingredient}", style: Style { ..style, bold: true } }
  full_label = plan.labels.get(source.ingredient).map(found => " ({wording.label(found)})") else ""
  for label in [full_label[..], ""] {
    // Rows break between words, so how much fits depends on where the path is cut, and can't be
    // worked out from the room's size. Trying the widest first keeps as much of it as possible.
    for width in reverse shortest_path..=room.columns * rows {
      laid = wrapped(lead + unicode.truncate_start(path, width), name, label, room)
      if laid.size <= rows { return laid }
    }
  }

  room.wrap([name])
}

// The recipes that lead to an ingredient, as in "Casserole › Sauce › ".
fn recipes_text(source: Source, plan: Plan) -> Text {
  steps = source.path.map(recipe => "{wording.title(recipe, plan)} › ")
  hidden = steps.size - 2 * path_end
  if hidden < 2 { return steps.join("") }
  "{steps.first_items(path_end).join("")}({hidden} more) › {steps.last_items(path_end).join("")}"
}

// The name begins a new row if it would otherwise be split between two.
fn wrapped(path: Str, name: Run, label: Str, room: Room) -> List<List<Run>> {
  var rows = room.wrap([Run { text: path }])
  last = rows.pop() else panic("a path isn't empty")
  ending: List<Run> = [name, Run { text: label }]
  fits = (last + [name]).sum(run => unicode.display_width(run.text)) <= room.columns
  rows + if fits { room.wrap(last + ending) } else { [last] + room.wrap(ending) }
}
