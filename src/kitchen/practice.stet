// Reads the [Household] and [Labels] sections.
//
// Tags and occasions have to be declared, so that a misspelled one is reported and doesn't quietly
// switch a custom off.
import ../household { Condition, Custom, Household, Kind, Label, Mark, Scope }
import ../name { Name }
import ./outline { Row }

const custom_forms =
  `a custom is "no A", "no A on OCCASION", "no A with B in a dish" or ` + `"no A with B at a meal"`

const scope_endings = [(" in a dish", Scope.dish), (" at a meal", Scope.meal)]

pub fn read_household(rows: [Row]) -> Household {
  var household = Household {}
  for row in rows {
    (key, value) = row.setting() else continue
    for name in row.names(value) {
      if Kind.from_name("{name}") is not none { fail row.mistake("{name} is built in") }
      match key {
        "tags" => household.tags.push_unique(name)
        "occasions" => household.occasions.push_unique(name)
        else => fail row.mistake(`expected "tags:", "occasions:" or a custom`)
      }
    }
  }

  for row in rows {
    if row.setting() is none { household.customs.push(read_custom(row, household)) }
  }

  household
}

fn read_custom(row: Row, household: Household) -> Custom {
  text = "{Name.typed(row.text)}"
  rule = text.strip_prefix("no ") else fail row.mistake(custom_forms)
  (avoided, condition) = if rule.cut_text(" with ") is (first, some(rest)) {
    (first, read_companion(row, rest, household))
  } else if rule.cut_text(" on ") is (first, some(rest)) {
    (first, Condition.on(known_occasion(row, Name.typed(rest), household)))
  } else {
    (rule, Condition.always)
  }

  Custom { wording: row.text, avoided: read_mark(row, Name.typed(avoided), household), condition }
}

fn read_companion(row: Row, text: Str, household: Household) -> Condition {
  for (ending, scope) in scope_endings {
    companion = text.strip_suffix(ending) else continue
    return :beside(read_mark(row, Name.typed(companion), household), scope)
  }

  fail row.mistake(custom_forms)
}

pub fn known_occasion(row: Row, name: Name, household: Household) -> Name {
  if household.occasions.has(name) { return name }
  fail row.mistake("\"{name}\" isn't one of the occasions in [Household]")
}

fn read_mark(row: Row, name: Name, household: Household) -> Mark {
  if Kind.from_name("{name}") is some(kind) { return :kind(kind) }
  if household.tags.has(name) { return :tag(name) }
  fail row.mistake("\"{name}\" isn't meat, dairy, pareve or one of the tags in [Household]")
}

// Reads a row such as "rice, corn: pareve, kitniyot".
pub fn read_labels(row: Row, household: Household) -> (List<Name>, Label) {
  (ingredients, marks) =
    row.setting() else fail row.mistake(`a label is written like "rice, corn: pareve, kitniyot"`)

  var kinds = List<Kind>(), tags = List<Name>()
  for name in row.names(marks) {
    match read_mark(row, name, household) {
      :kind(kind) => kinds.push_unique(kind)
      :tag(tag) => tags.push_unique(tag)
    }
  }

  [kind] = kinds else fail row.mistake("a label needs exactly one of meat, dairy and pareve")
  (row.names(ingredients), Label { kind, tags })
}
