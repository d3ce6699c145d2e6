// The space that's left for some text on the screen.
import extra/tui { Run }

// `rows` is below one if what's around the text has already taken them all.
pub data Room { columns: Size, rows: Int }

// It always leaves a column to wrap text in.
pub fn Room.less(self, columns: Size = 0, rows: Int = 0) -> Room {
  Room { columns: max(@columns - columns, 1), rows: @rows - rows }
}

pub fn Room.wrap(self, runs: [Run]) -> List<List<Run>> { tui.wrap(runs, @columns) }

pub fn Room.wrap_text(self, text: Str) -> List<Text> {
  @wrap([Run { text }]).map(runs => Text(runs.map(run => run.text).join("").trim_end()))
}
