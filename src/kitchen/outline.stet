// Splits kitchen.txt into its sections, and reports mistakes by line.
import unicode
import ../name { Name, single_spaced }

pub data Mistake { line: Int, message: Text }

// A line that's neither blank nor a comment.
pub data Row { number: Int, text: Text }

pub fn Row.mistake(self, message: Str) -> Mistake { Mistake { line: @number, message } }

// Reads "key: value". The key comes back in lower case.
pub fn Row.setting(self) -> (Text, Text)? {
  (key, value) = @text.cut(':')
  (key.trim().lower_ascii(), (try value).trim())
}

// Reads the names between the commas in part of this row.
pub fn Row.names(self, text: Str) -> List<Name> {
  var names = List<Name>()
  for part in text.split(',') {
    if part.is_blank() { fail @mistake("a name is missing") }
    names.push(Name.typed(part))
  }

  names
}

pub type Topic =
  | household
  | labels
  | substitutions
  | equivalents
  | pantry
  | packages
  | recipe
  | meal

// Only a recipe or a meal has a title.
pub data Section { topic: Topic, title: Text, heading: Row, rows: List<Row> = [] }

const headings = "[Household], [Labels], [Substitutions], [Equivalents], [Pantry], "
  + "[Packages], [Recipe: NAME] or [Meal: NAME]"

pub fn sections(text: Str) -> List<Section> {
  var found = List<Section>()
  for index, line in lines_of(text.trim_prefix("\u{feff}")) {
    row = Row { number: index + 1, text: single_spaced(line) }
    if row.text.is_empty() or row.text.starts_with("#") { continue }
    if row.text.starts_with("[") {
      found.push(section_at(row) else fail row.mistake("a heading is {headings}"))
    } else {
      edit section = found.last() else fail row.mistake("begin with a heading: {headings}")
      section.rows.push(row)
    }
  }

  found
}

// Pasted text may have any of Unicode's line breaks. One that was missed would hide the next line
// in a note, a step or a comment.
fn lines_of(text: Str) -> List<Text> {
  unicode.split_where(text.replace("\r\n", "\n"), is_line_break).map(line => Text(line))
}

fn is_line_break(char: Char) -> Bool { char is '\n'..='\r' | '\u{85}' | '\u{2028}' | '\u{2029}' }

fn section_at(heading: Row) -> Section? {
  (word, rest) = (try heading.text.trim_prefix("[").strip_suffix("]")).cut(':')
  topic = try Topic.from_name(word.trim().lower_ascii())
  title = (rest else "").trim()
  if title.is_empty() == (topic is :recipe | :meal) { return none }
  Section { topic, title, heading }
}

// The rows of every section on this topic, since a heading may be repeated.
pub fn rows_on(topic: Topic, sections: [Section]) -> List<Row> {
  sections.filter(section => section.topic == topic).flat_map(section => section.rows)
}
