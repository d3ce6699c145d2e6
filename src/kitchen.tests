import unicode
import ./amount { Amount }
import ./samples { paths, plan_of }
import ./samples/kitchens { pie_kitchen, week_kitchen }

const practice_text = """
  [Household]
  tags: fish, Kitniyot
  occasions: Passover

  """

fn mistake_in(text: Str) -> Text {
  _ = Kitchen.parse(text) catch e { return "{e.line}: {e.message}" }
  "no mistake"
}

// The message for a mistake in the first of these lines, once they're added to Pie. The test fails
// if one is reported at any other line.
fn mistake_in_pie(lines: Str) -> Text {
  _ = Kitchen.parse(pie_kitchen(lines)) catch e {
    expect e.line == pie_kitchen().lines().size + 1
    return e.message
  }

  "no mistake"
}

test "each form of custom is read" {
  customs =
    "no fish\nNo kitniyot on Passover\nno fish with meat in a dish\nno fish with dairy at a meal"
  read = Kitchen.parse(practice_text + customs).household.customs
  fish = Name.typed("fish")
  expect read.map(custom => (custom.avoided, custom.condition)) == [
    (:tag(fish), :always),
    (:tag(Name.typed("kitniyot")), :on(Name.typed("passover"))),
    (:tag(fish), :beside(:kind(:meat), :dish)),
    (:tag(fish), :beside(:kind(:dairy), :meal)),
  ]
  expect read[1].wording == "No kitniyot on Passover"
}

test "a label covers each ingredient before its colon" {
  labels =
    Kitchen.parse(practice_text + "[labels]\r\n# Grains\r\nRice, corn: kitniyot, pareve").labels
  expect labels.keys() == ["rice", "corn"].map(Name.typed)
  expect labels.values()
    .all(label => label == Label { kind: :pareve, tags: [Name.typed("kitniyot")] })
}

test "a misspelled tag or occasion is a mistake" {
  expect mistake_in(practice_text + "no kitniot").starts_with(`4: "kitniot" isn't`)
  expect mistake_in(practice_text + "no fish on Pesach").starts_with(`4: "pesach" isn't`)
  expect mistake_in(practice_text + "no fish with meat").starts_with("4: a custom is")
  expect mistake_in(practice_text + "[Labels]\ncod: pareve, fsh").starts_with(`5: "fsh" isn't`)
}

test "the household declares only its own tags and occasions" {
  expect mistake_in(practice_text + "tags: fish, meat") == "4: meat is built in"
  expect mistake_in(practice_text + "customs: fish")
    == `4: expected "tags:", "occasions:" or a custom`
}

test "an ingredient has one label, of one kind" {
  expect mistake_in("[Labels]\nmilk: dairy\nMilk: pareve") == `3: "milk" already has a label`
  expect mistake_in("[Labels]\nmilk: dairy, meat").starts_with("2: a label needs exactly one")
  expect mistake_in(practice_text + "[Labels]\ncod: fish").starts_with("5: a label needs exactly")
}

test "every line is under a heading that's understood" {
  expect mistake_in("milk: dairy").starts_with("1: begin with a heading")
  expect mistake_in(each("[Lables]", "[Labels", "[Recipe]", "[Labels: mine]"))
    .starts_with("1: a heading")
}

const sauce = "[Recipe: Sauce]\nmakes: 2 cups\n- 1 cup milk\n"
const supper = "[Meal: Supper]\nkind: dairy\nserves: 6\n"

fn line_read_from(text: Str) -> Text {
  kitchen = Kitchen.parse("[Recipe: Pie]\nserves: 4\n- {text}\n{sauce}{supper}- Pie")
  pie = kitchen.meals[0].dishes[0].book.recipes.get(Name.typed("pie")) else panic("it's there")
  line = pie.lines[0]
  "{line.amount.map(amount => amount.text()) else "as needed"}|{line.item}|{line.note}"
}

test "a line has an amount, a name and a note" {
  expect line_read_from("1 1/2 cups of Flour, sifted, twice") == "1 1/2 cups|flour|sifted, twice"
  expect line_read_from("250g butter") == "250 g|butter|"
  expect line_read_from("1 1/2 fl oz rum") == "3 tbsp|rum|"
  expect line_read_from("3 large eggs") == "3|large eggs|"
  expect line_read_from("3 cloves garlic") == "3 cloves|garlic|"
  expect line_read_from("3 cloves") == "3|cloves|"
  expect line_read_from("butter, for the pan") == "as needed|butter|for the pan"
}

test "a name may begin with a number" {
  expect paths(plan_of(pie_kitchen("- 1 cup 2% milk\n- 2 cans 14 oz tomatoes")).questions())
    == ["pie>2% milk", "pie>14 oz tomatoes"]
  expect line_read_from("2 of 1/2-inch slices ginger") == "2|1/2-inch slices ginger|"
  expect line_read_from("1 2-3 lb chicken") == "1|2-3 lb chicken|"
  expect line_read_from("1 lb 16-20 shrimp") == "1 lb|16-20 shrimp|"
  expect line_read_from("2 lb 6 fl oz cartons") == "2 lb|6 fl oz cartons|"
}

test "a count isn't added to a size that's written as a decimal" {
  expect line_read_from("2 0.75 l bottles wine") == "2|0.75 l bottles wine|"
  expect line_read_from("2 .25 oz packets yeast") == "2|.25 oz packets yeast|"
}

test "no word of an amount is taken for the name" {
  expect line_read_from("2 CUPS OF FLOUR") == "2 cups|flour|"
  expect mistake_in_pie("- 1 cup, melted butter").starts_with("expected an amount")
}

test "the lines that README.md gives as limits are read as it says" {
  expect line_read_from("3 boneless, skinless chicken breasts")
    == "3|boneless|skinless chicken breasts"
  expect line_read_from("1.000 g flour") == "1 g|flour|"
  expect line_read_from("1 1 / 2 cups flour") == "1|1 / 2 cups flour|"
  expect line_read_from("1 cup [240 ml] oil") == "1 cup|[240 ml] oil|"
  expect line_read_from("\u{200f}2 cups flour") == "as needed|\u{200f}2 cups flour|"
}

const range_message = "expected an amount, but this is a range, so choose one amount"
const sum_message = "amounts can be added only if they have units that convert"

test "a range is a mistake" {
  range = each("2 to 3 cups", "2 or 3 cups", "2 – 3 cups", "1 cup to 2 cups", "2-3 cups")
  expect mistake_in_pie("- {range} water") == range_message
}

test "a mixed number that can't be read whole is a mistake" {
  line = each(
    "1 1/2c flour",
    "1 ½c flour",
    "1-1/2c flour",
    "1 1/2tbs oil",
    "1 1/2-inch piece ginger",
    "1 and a half cups flour",
    "1 cup and a half flour",
    "1 12/16, figs",
    "1 1/2",
    "1 1/2cloves",
  )
  mistake = mistake_in_pie("- {line}")
  expect mistake != "no mistake" and not mistake.contains("range")
}

test "a hyphen that doesn't make a mixed number still makes a range" {
  line = each("1-2 cups", "1/2-1 cup", "1-1 1/2 cups", "1/4-1/2 cup", "1-3/2 cups", "1-1/2-2 cups")
  expect mistake_in_pie("- {line} flour") == range_message
}

test "a sum of units that don't convert is a mistake" {
  expect mistake_in_pie("- 1 cup + 50 g flour") == sum_message
}

test "a sum needs a unit on each amount, and then a name" {
  line = each("2 + 1 eggs", "1 + 1/2 cups flour", "1 cup + 2 T flour")
  expect mistake_in_pie("- {line}") == sum_message
  expect mistake_in_pie("- {each("1 cup + 2 tbsp", "1 lb 4 oz")}").starts_with("expected an amount")
}

test "a second amount, which wouldn't be rescaled, is a mistake" {
  line = each(
    "2 eggs + 1 yolk",
    "2 eggs + 1-1/2 yolks",
    "1 cup 2 tbsp flour",
    "1 and 1/2 cups flour",
    "1 cup minus 2 tbsp flour",
    "1 cup (240 ml) water",
    "200 g/7 oz flour",
    "1 1\u{2044}2 cups flour",
  )
  expect mistake_in_pie("- {line}") != "no mistake"
}

fn parts_read_from(text: Str) -> List<Text> {
  parts = Kitchen.parse("[Substitutions]\n1 tsp allspice = {text}").substitutions[0].parts
  parts.map(part => "{part.amount?.text() else "as needed"}|{part.item}")
}

test "in a substitution, a plus sign after a name begins the next part" {
  expect parts_read_from("2 eggs+1 tbsp+1 tsp oil") == ["2|eggs", "1 tbsp + 1 tsp|oil"]
  expect parts_read_from("2 cloves + 1 tsp cinnamon") == ["2|cloves", "1 tsp|cinnamon"]
  expect parts_read_from("2 cloves + 1 clove garlic") == ["3 cloves|garlic"]
  expect parts_read_from(each("1 stick + 2 tbsp margarine", "1 cup + oil", "1 cup oil +")) fails _
}

test "a recipe inside another is measured by what it makes" {
  expect line_read_from("8 tbsp sauce") == "1/2 cup|sauce|"
  expect line_read_from("1 1/2 batches Sauce") == "3 cups|sauce|"
  expect line_read_from("Sauce") == "2 cups|sauce|"
  expect mistake_in("[Recipe: Pie]\nserves: 4\n- 100 g sauce\n{sauce}")
    .starts_with("3: Sauce makes 2 cups")
}

test "a dish is scaled to the meal, unless it has an amount or isn't measured in servings" {
  pie = "[Recipe: Pie]\nserves: 4\n- apples\n"
  for (dish, expected) in [
    ("Pie", "6 servings"),
    ("2 batches Pie", "8 servings"),
    ("Sauce", "2 cups"),
  ] {
    expect Kitchen.parse("{pie}{sauce}{supper}- {dish}").meals[0].dishes[0].amount
      == Amount.parse(expected)
  }
}

test "a line that could hide an ingredient is a mistake" {
  expect mistake_in("{sauce}2 tbsp butter").starts_with(`4: expected "- ingredient"`)
  expect mistake_in("{sauce}- {each("0 cups milk", "2-3 eggs", "1,5 kg beef", "½")}")
    .starts_with("4: expected an amount")
  expect mistake_in("{sauce}[Labels]\nsauce: pareve").starts_with(`5: "sauce" is a recipe`)
  expect mistake_in("{sauce}{sauce}") == "4: another recipe has this name"
  expect mistake_in("[Recipe: Air]\nserves: 1") == "1: this recipe has no ingredients"
}

test "a recipe's name can't have a comma" {
  expect mistake_in_pie("[Recipe: Salt, pepper]") == "a name can't have a comma"
}

test "a recipe can't contain itself" {
  expect mistake_in("{sauce}- Sauce") == "1: a recipe can't contain itself: Sauce › Sauce"
  expect mistake_in("{sauce}- Roux\n[Recipe: Roux]\nmakes: 1\n- Sauce")
    == "1: a recipe can't contain itself: Sauce › Roux › Sauce"
}

test "a meal says what it is, and lists known recipes once each" {
  expect mistake_in("[Meal: Tea]\nserves: 2") == `1: a meal needs one "kind:"`
  expect mistake_in("[Meal: Tea]\nkind: dairy") == `1: a meal needs one "serves:"`
  expect mistake_in("{supper}occasion: Purim").starts_with(`4: "purim" isn't`)
  expect mistake_in("{supper}- Soup") == `4: no recipe is named "soup"`
  expect mistake_in("{supper}- Sauce, Soup\n{sauce}") == "4: put each dish on a line of its own"
  expect mistake_in("{supper}- Sauce\n- sauce\n{sauce}") == "5: this dish is already in the meal"
  expect mistake_in("{supper}{supper}") == "4: another meal has this name"
}

test "a trip's name is any text" {
  name = each("Monday", "Erev Shabbat, 9:30", "- #2 [Shuk]", "ערב חג")
  expect Kitchen.parse("{supper}Trip :  {name}").meals[0].trip == name
}

const one_trip_each = `if any meal has a trip, every meal needs just one "trip:"`

test "once a meal has a trip, a meal with none or two is a mistake at its heading" {
  lines = each("", "trip: Thursday\ntrip: Friday", "trip: Thursday\ntrip: Thursday")
  expect mistake_in(week_kitchen(dinner: lines)) == "12: {one_trip_each}"
  expect mistake_in(week_kitchen(lunch: lines)) == "17: {one_trip_each}"
  expect mistake_in(week_kitchen(supper: lines)) == "22: {one_trip_each}"
  expect mistake_in(week_kitchen("", "", "# trip: Monday")) == "no mistake"
}

test "a missing trip is reported before a mistake further down" {
  expect mistake_in(week_kitchen("- Soup", "kind: fish", "trip: Monday")) == "12: {one_trip_each}"
}

test "a trip with no name is a mistake at its own line" {
  (empty, others) = (each("trip:", "trip: \u{a0}\t"), each("trip: Monday", ""))
  expect mistake_in(week_kitchen(others, empty, others)) == "20: a name is missing"
}

test "any line in any section is read or reported" (start: Text, rest: Text) {
  for heading in [practice_text, "[Labels]\n", "[Substitutions]\n", sauce, supper] {
    for line in [
      "{start}{rest}",
      "- {start} {rest}",
      "no {start} with {rest}",
      "{start}: {rest}",
      "{start} = {rest}",
    ] {
      _ = mistake_in("{heading}{line}")
    }
  }
}

fn note_message(name: Str) -> Text { "the note lists \"{name}\", so give that a line of its own" }

test "a note that lists a known name is a mistake" {
  expect mistake_in_pie("- salt, pepper and butter") == note_message("pepper")
  expect mistake_in_pie("- 2 tbsp oil, or 3 tbsp Butter") == note_message("butter")
  expect mistake_in_pie("- 1 cup water, or almond milk") == note_message("Almond milk")
}

test "punctuation doesn't hide a name that a note lists" {
  note = each("and butter.", "spice & butter", "spice + butter", "fine; butter", "fine (or butter)")
  expect mistake_in_pie("- salt, {note}") == note_message("butter")
}

test "foreign quotes and braces don't hide a name that a note lists" {
  name = each(
    "«pepper»",
    "„pepper“",
    "\{pepper}",
    "「pepper」",
    "« pepper »",
    "<pepper>",
    "\u{275d}pepper\u{275e}",
  )
  expect mistake_in_pie("- salt, and {name}") == note_message("pepper")
  expect mistake_in_pie("- salt, fried in «oil»") == "no mistake"
}

test "none of Unicode's quotation marks and brackets hides a name that a note lists" {
  property = each("Quotation_Mark", "Ps", "Pe", "Pi", "Pf")
  ranges = unicode.property_ranges(property) else panic("Unicode has that property")
  for range in ranges.chunks(2) {
    for code in range[0]..=range[1] {
      mark = Char.of(u32(code)) else panic("it's a character")
      for note in ["and {mark}pepper{mark}", "{mark}or 1 tsp pepper{mark}."] {
        expect (note, mistake_in_pie("- salt, {note}")) == (note, note_message("pepper"))
      }
    }
  }
}

// The kitchen knows each of these names in one way only, and only from below the note.
const elsewhere = """
  [Recipe: Sweet and sour sauce]
  makes: 1 cup
  - 1 lb of 4 oz steaks
  - 3 cloves
  [Labels]
  half and half, 2% milk, M&Ms (plain): dairy
  [Substitutions]
  1 cup crème fraîche = 1 cup tofu + 1 tsp lemon juice
  """

table Phrase   | text: Str              | known_as: Str? {
  recipe       | "sweet AND sour sauce" | "Sweet and sour sauce"
  like_amount  | "4 oz steaks"          | "4 oz steaks"
  like_unit    | "cloves"               | "cloves"
  labeled      | "Half and  half"       | "half and half"
  numbered     | "2% milk"              | "2% milk"
  punctuated   | "M&Ms (plain)"         | "m&ms (plain)"
  replaced     | "CRÈME FRAÎCHE"        | "crème fraîche"
  substitute   | "lemon juice"          | "lemon juice"
  remark       | "chopped"              | none
  ends_in_name | "soaked in water"      | none
  begins_name  | "butter side down"     | none
  part_of_name | "sour sauce"           | none
  inside_word  | "floury"               | none
  with_range   | "in 2 to 3 pieces"     | none
}

const note_joints = [
  ", ", ",", " and ", " or ", " plus ", ", and ", " OR ", ", , ", " & ", "&", " + ", "; ", " (or ",
  " and/or ",
]

const note_marks = [("", ""), ("", "."), ("", "!"), ("", " …"), ("(", ")."), ("“", "”")]

const note_amounts = [
  "",
  "2 ",
  "1 1/2 fl oz ",
  "½ cup of ",
  "250g ",
  "2 Cans ",
  "⅜ cup ",
  "1-1/2 cups ",
  "1 lb ",
  "1 lb 4 oz ",
  "1 cup + 2 tbsp + 1 tsp of ",
  "2-3 ",
  "2 to 3 tbsp ",
  "1 cup + 50 g ",
]

data Mention { joint: u8, amount: u8, phrase: Phrase, marks: u8 }
type Mentions = List<Mention> where it.size <= 5

test "a note is a mistake just when it lists a known name, however it's put" (mentions: Mentions) {
  var line = "- 1 cup oil,"
  for at, mention in mentions {
    if at > 0 { line.add(note_joints[mention.joint % note_joints.size]) }
    (opening, closing) = note_marks[mention.marks % note_marks.size]
    measure = note_amounts[mention.amount % note_amounts.size]
    line.add("{opening}{measure}{mention.phrase.text}{closing}")
  }

  first = mentions.filter_map(mention => mention.phrase.known_as).first()
  expect mistake_in_pie("{line}\n> Add salt, pepper and butter\n{elsewhere}")
    == (first.map(name => note_message(name)) else "no mistake")
}

test "a line that follows a pasted line break is a line of its own" {
  before = each("- salt, to taste\u{2028}", "> Mix.\r", "# Topping\x0b")
  expect paths(plan_of(pie_kitchen("{before}- 2 tbsp butter")).questions()) == ["pie>butter"]
}

// These are all that Unicode says must end a line.
const line_ends = ["\n", "\r\n", "\r", "\x0b", "\x0c", "\u{85}", "\u{2028}", "\u{2029}"]

test "a kitchen and its line numbers are the same, however each line ends" (picks: [u8; 5]) {
  lines =
    pie_kitchen("# Topping\n> Mix.\n- salt, to taste\n- butter").lines().map(line => Text(line))
  var text = ""
  for at, line in lines {
    text.add("{line}{line_ends[picks[at % 5] % line_ends.size]}")
  }

  expect Kitchen.parse(text) == Kitchen.parse(lines.join("\n"))
  expect mistake_in("{text}butter").starts_with("{lines.size + 1}: ")
}

test "a recipe whose name begins like an amount is traced" {
  (line, title) =
    each(("1 Pound cake", "pound cake"), ("1000 Island dressing", "1000 island dressing"))
  plan = plan_of(pie_kitchen("- {line}\n[Recipe: {title}]\nmakes: 1\n- 1 lb butter"))
  expect paths(plan.questions()) == ["pie>{title}>butter"]
}
