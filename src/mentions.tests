fn found(words: Str, names: [Text]) -> List<Text> {
  longest = names.map(name => name.size).max() else 0
  names_in(words, longest, name => names.has("{name}")).map(name => "{name}")
}

test "case, spacing and the way an accent was typed don't hide a name" {
  expect found("Add SOUR \u{a0}Cream and cre\u{300}me.", ["crème", "sour cream"])
    == ["sour cream", "crème"]
}

test "a letter or a digit of any script hides a name that it touches, and nothing else does" {
  (letter, sign) = (each("s", "2", "é", "ב", "٣"), each("", "-", "_", "’", "—", "🧈"))
  expect found("{letter}butter butter{letter}", ["butter"]).is_empty()
  expect found("{sign}butter{sign}", ["butter"]) == ["butter"]
}

test "a name may have punctuation of its own" {
  expect found("Add 2% milk (raw).", ["milk", "2% milk", "milk (raw)"]) == ["2% milk", "milk (raw)"]
}

test "a longer name hides a shorter one only if it's whole itself" {
  expect found("Add coconut milk.", ["nut milk", "milk"]) == ["milk"]
}

// With so few characters, names often repeat, overlap and hold each other.
table Piece | text: Str {
  letter    | "a"
  word      | " a"
  accented  | " é"
  sign      | "-"
}

type Pieces = List<Piece> where it.size <= 12
type Excerpts = List<(u8, u8)> where it.size <= 5

test "it finds what trying every name at every place does" (pieces: Pieces, excerpts: Excerpts) {
  text = "a" + pieces.map(piece => piece.text).join("")
  chars = text.char_list()
  names = excerpts.map(((from, size)) => {
    Text(spelled(chars[from % chars.size..].first_items(1 + size % 6)).trim())
  })

  var places = List<(Int, Int)>()
  for start in 0..chars.size {
    for end in start + 1..=chars.size {
      is_touched = [chars.get(start - 1), chars.get(end)].any(char => char is some('a' | 'é'))
      if names.has(spelled(chars[start..end])) and not is_touched { places.push((start, end)) }
    }
  }

  expected = places
    .filter(((start, end)) => places.count(((from, to)) => from <= start and end <= to) == 1)
    .map(((start, end)) => spelled(chars[start..end]))
  expect found(text, names) == Set.of(expected).keys()
}

fn spelled(chars: [Char]) -> Text { chars.map(char => "{char}").join("") }
