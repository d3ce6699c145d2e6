// An amount is read whole or reported, wherever kitchen.txt takes one.
import system { FakeDisk }
import unicode
import ../amount { Measure }
import ../fraction { Fraction }
import ../kitchen { Kitchen }
import ../name { single_spaced }
import ../papers
import ../samples/kitchens { pie_kitchen }
import ../view/window { written_from }

with Fs, Disk, FileInfo, FileControl = FakeDisk.new()

type Small = Int where 1 <= it <= 5000
type Spot = line | makes | dish | target | first_part | last_part

// The amount that's read from `text` at this spot. The test fails if any of the text ends up in a
// name. Every other spot has one of `measure`.
fn read_at(spot: Spot, text: Str, measure: Measure) -> Amount {
  one = Amount { quantity: Fraction(1), measure }.text()
  at = Spot.all.map(each => if each == spot { Text(text) } else { copy one })
  kitchen = Kitchen.parse("""
    [Recipe: Jam]
    - {at[0]} figs
    makes: {at[1]}
    [Meal: Tea]
    - {at[2]} Jam
    kind: pareve
    serves: 1
    [Substitutions]
    {at[3]} figs = {at[4]} dates + {at[5]} honey
    """)

  jam = kitchen.book.recipes[Name.typed("jam")]
  swap = kitchen.substitutions[0]
  lines = jam.lines + [swap.target] + swap.parts
  expect lines.map(line => "{line.item}") == ["figs", "figs", "dates", "honey"]
  found = match spot {
    :line => lines[0].amount
    :makes => some(jam.makes)
    :dish => some(kitchen.meals[0].dishes[0].amount)
    :target => lines[1].amount
    :first_part => lines[2].amount
    :last_part => lines[3].amount
  }

  found else panic("the amount wasn't read")
}

fn expect_everywhere(text: Str, expected: Amount) {
  for spot in Spot.all { expect read_at(spot, text, expected.measure) == expected }
}

fn expect_mistake_everywhere(text: Str, words: Str) {
  for (spot, line) in [
    (Spot.line, 2),
    (:makes, 3),
    (:dish, 5),
    (:target, 9),
    (:first_part, 9),
    (:last_part, 9),
  ] {
    _ = read_at(spot, text, :us_volume) catch mistake {
      expect mistake.line == line and mistake.message.contains(words)
      continue
    }

    panic("{text} was accepted at {spot}")
  }
}

const measures: List<Measure> = [
  :us_volume,
  :us_weight,
  :metric_volume,
  :metric_weight,
  :count,
  :piece("clove"),
  :piece("loaf"),
]

test "any amount that's written can be typed back in" (above: Small, below: Small) {
  for measure in measures {
    amount = Amount { quantity: Fraction(above, below), measure }
    expect_everywhere(amount.text(), amount)
  }

  servings = Fraction(above, below)
  expect read_servings(Row { number: 1, text: "" }, servings.text()) == Amount.servings(servings)
}

test "a written line reads back, even if its name begins like an amount" (
  above: Small,
  halves: Bool,
) {
  for name in [
    "flour", "cloves", "4 oz steaks", "1/2 inch cubes", "½-inch cubes", "2% milk", "head cheese",
  ] {
    for measure in measures {
      amount = Amount { quantity: Fraction(above, if halves { 2 } else { 1 }), measure }
      line = Line { item: Name.typed(name), amount }
      written = papers.measured_text(line, name)
      expect read_line(Row { number: 1, text: "" }, written, Cookbook {}) == line
    }
  }
}

// `eighths` is the number's value, and `size` is in teaspoons or ounces.
table Number | text: Str | eighths: Int {
  whole      | "2"       | 16
  mixed      | "1 1/2"   | 12
  decimal    | ".25"     | 2
  glyph      | "⅜"       | 3
  touching   | "1⅝"      | 13
  apart      | "3 ⅞"     | 31
}

table Spelling | text: Str | measure: Measure | size: Int {
  cups         | " cups"   | :us_volume       | 48
  spoons       | "Tbsp."   | :us_volume       | 3
  fluid        | " fl oz"  | :us_volume       | 6
  ounces       | " oz"     | :us_weight       | 1
  pounds       | " lbs."   | :us_weight       | 16
}

data Typed { number: Number, unit: Spelling, joint: u8 }
type Further = List<Typed> where it.size <= 3

fn Typed.text(self) -> Text { "{@number.text}{@unit.text}" }

test "amounts that are joined are their sum, or a mistake" (first: Typed, further: Further) {
  var text = first.text(), last = first.unit
  for next in further {
    var joints: List<Text> = [" + ", "+", " +", " plus ", " PLUS "]
    if last is :pounds and next.unit is :ounces { joints = [" ", " ", " + "] }
    text.add("{joints[next.joint % joints.size]}{next.text()}")
    last = next.unit
  }

  measure = first.unit.measure
  if further.any(next => next.unit.measure != measure) {
    return expect_mistake_everywhere(text, "units that convert")
  }

  eighths = ([first] + further).sum(each => each.number.eighths * each.unit.size)
  expect_everywhere(text, Amount { quantity: Fraction(eighths, 8), measure })
}

table Part  | text: Str | eighths: Int {
  slashed   | "1/2"     | 4
  unreduced | "12/16"   | 6
  glyph     | "⅜"       | 3
}

const mixing_joints: List<Text> = [" ", "-", "\u{2010}", "\u{2011}"]

test "a mixed number is read whole, however it's joined" (
  whole: Small,
  part: Part,
  unit: Spelling,
) {
  quantity = Fraction(8 * whole + part.eighths, 8)
  for joint in mixing_joints {
    number = "{whole}{joint}{part.text}"
    amount = Amount { quantity: quantity.times(Fraction(unit.size)), measure: unit.measure }
    expect_everywhere("{number}{unit.text}", amount)
    expect_everywhere("{number}{unit.text} + {number}{unit.text}", amount.plus(amount))
    expect_everywhere(number, Amount { quantity, measure: :count })
  }
}

test "a mixed number is doubled whole, and a number in a name stays as it is" {
  (typed, keys, written) = each(
    ("1-1/2 cups flour", "w", "3 cups flour"),
    ("1-½ cups flour", "w", "3 cups flour"),
    ("1 1/2cups flour", "w", "3 cups flour"),
    ("2 of 1/2-inch sticks cinnamon", "pw", "4 of 1/2-inch sticks cinnamon"),
    ("3/4 of 1/2-inch sticks cinnamon", "pw", "1 1/2 of 1/2-inch sticks cinnamon"),
    ("2 9-inch crusts", "pw", "4 9-inch crusts"),
    ("2 cups half and half", "pw", "4 cups half and half"),
    ("2 andouilles", "pw", "4 andouilles"),
    ("1 lb 1 1/2-inch cubes", "pw", "2 lb 1 1/2-inch cubes"),
    ("2 cans (14-1/2 oz) figs", "pw", "4 cans (14-1/2 oz) figs"),
  )
  expect written_from(pie_kitchen("- {typed}", guests: 8), keys).0.ends_with("\n- {written}\n")
}

test "whatever touches a mixed number, it's read whole or refused" (
  whole: Small,
  part: Part,
  anything: Char,
) {
  // A digit would make it another fraction.
  if anything is '0'..='9' { return }
  expected = Amount { quantity: Fraction(8 * whole + part.eighths, 8), measure: :count }
  for joint in mixing_joints + [" and ", " & "] {
    for ending in ["{anything}", "c", "tbs", "-inch", "%", ".", "/3", "cupful", "(x)"] {
      text = single_spaced("{whole}{joint}{part.text}{ending} figs")
      line = read_line(Row { number: 1, text: "" }, text, Cookbook {}) catch _ { continue }

      // The one character may be a space, or a unit such as "g".
      unit = Amount.parse("1{ending}") else Amount { ..expected, quantity: Fraction(1) }
      expect (text, line.amount) == (text, unit.times(expected.quantity))
    }
  }
}

test "an amount that's followed by \"and\" is a mistake" (typed: Typed, has_unit: Bool) {
  start = if has_unit { typed.text() } else { Text(typed.number.text) }
  for rest in ["and a half", "AND one third cups", "and-a-half", "& a half", "and"] {
    expect_mistake_everywhere("{start} {rest}", "")
  }
}

test "a range is a mistake, however it's put" (low: Typed, high: Typed, has_unit: Bool) {
  start = if has_unit { low.text() } else { Text(low.number.text) }
  for joint in [" to ", " OR ", "-", " - ", " -", " -- ", "–", " – ", "—", " − "] {
    // "2-⅜" is a mixed number.
    if start == "2" and joint == "-" and high.number is :glyph { continue }
    expect_mistake_everywhere("{start}{joint}{high.text()}", "choose one amount")
    expect_mistake_everywhere("1 cup + {start}{joint}{high.text()}", "choose one amount")
  }
}

test "every fraction that Unicode has as one character is read" {
  var found = 0
  for code in 0..0x2200 {
    glyph = "{Char.of(u32(code)) else continue}"
    (above, some(below)) = unicode.nfkd(glyph).cut_text("\u{2044}") else continue
    if below.is_empty() { continue }
    found += 1
    if above == "0" {
      expect_mistake_everywhere("{glyph} cup", "expected an amount")
    } else {
      amount = Amount.parse("{above}/{below} cup") else panic("it's an amount")
      expect_everywhere("{glyph} cup", amount)
    }
  }

  expect found == 19
}

test "a recipe is found by its whole name, wherever it's asked for" (start: Typed) {
  for title in [
    "{start.number.text} jam",
    "{start.unit.text} jam",
    "{start.text()} jam",
    "2-way jam",
  ] {
    for (amount, count) in [("", 6), ("1 ", 1), ("4 of ", 4), ("1 1/2 batches ", 9)] {
      asked = "{amount}{title}"
      rule = if amount.is_empty() { "figs" } else { "1 fig" }
      kitchen = Kitchen.parse("""
        [Recipe: {title}]
        makes: 6
        - plums
        [Recipe: Tart]
        makes: 1
        - {asked}, chilled
        [Meal: Tea]
        kind: pareve
        serves: 1
        - {asked}
        [Substitutions]
        {asked} = {rule}
        {rule} = {asked}
        """)

      (name, expected) = (Name.typed(title), Amount.parse("{count}"))
      (line, dish) = (kitchen.book.recipes[Name.typed("tart")].lines[0], kitchen.meals[0].dishes[0])
      expect line.item == name and line.amount == expected
      expect dish.name == name and dish.amount == expected
      for side in [kitchen.substitutions[0].target, kitchen.substitutions[1].parts[0]] {
        expect side.item == name and side.amount == if amount.is_empty() { none } else { expected }
      }
    }
  }
}

type Hundredths = Int where 1 <= it <= 300

test "a size never changes the count before it" (count: Small, size: Hundredths, unit: Spelling) {
  decimal = "{size / 100}.{(size % 100).zero_pad(2)}"
  for number in [decimal, Text(decimal.trim_prefix("0")), "{size}"] {
    name = "{number}{unit.text} tubs"
    expect read_line(Row { number: 1, text: "" }, "{count} {name}", Cookbook {}) == Line {
      item: Name.typed(name),
      amount: Amount { quantity: Fraction(count), measure: :count },
    }
  }
}

// Whether the text is refused as a line, and as either side of a substitution.
fn refusals(text: Str) -> List<Bool> {
  [
    "[Recipe: Jam]\n- {text}\nmakes: 1",
    "[Substitutions]\n{text} = 1 date",
    "[Substitutions]\n1 date = {text}",
  ].map(whole => {
    _ = Kitchen.parse(whole) catch mistake { return mistake.line == 2 }
    false
  })
}

test "no line is accepted with two amounts of its food" (first: Typed, second: Typed) {
  (one, other) = (first.text(), second.text())
  var lines: List<Text> = [
    "{one} ({other}) figs",
    "{one} figs (about {other})",
    "{one} ({other}/50 g) figs",
    "{one}/{other} figs",
    "{one} / {other} figs",
    "2 1\u{2044}2{first.unit.text} figs",
  ]
  for joint in ["and", "&", "minus", "LESS"] { lines.push("{one} {joint} {other} figs") }
  for joint in ["and", "&", "plus", "or", "(or"] { lines.push("{one} figs {joint} {other} dates") }
  is_pounds_and_ounces = first.unit is :pounds and second.unit is :ounces
  if first.unit.measure == second.unit.measure and not is_pounds_and_ounces {
    lines.push("{one} {other} figs")
  }

  for line in lines { expect (line, refusals(line)) == (line, [true, true, true]) }
}

test "the size of each piece may be part of a name" (size: Typed, other: Typed) {
  for line in [
    "2 cans {size.text()} figs",
    "2 cans ({size.text()}) figs",
    "2 ({size.text()}) cans figs",
    "2 cans ({size.text()}/{other.text()}) figs",
    "2 jars {size.text()} or {other.text()} figs",
    "2 lb of {size.text()} steaks",
    "2 lb steaks ({size.text()} each)",
    "{size.text()} of 80/20 beef",
    "{size.text()} whole or 2% milk",
    "{size.text()} flour (405)",
  ] {
    expect (line, refusals(line)) == (line, [false, false, false])
  }
}

test "an amount is never part of a name, in either case" (typed: Typed) {
  for text in [typed.text(), "{typed.text()} of", "{typed.text()} of".upper_ascii()] {
    expect refusals(text) == [true, true, true]
    expect read_line(Row { number: 1, text: "" }, "{text} figs", Cookbook {})
      == Line { item: Name.typed("figs"), amount: Amount.parse(typed.text()) }
  }
}
