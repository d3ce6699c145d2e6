// A generated kitchen, and its text.
import random { Rng }
import ./exact { Exact, Quantity, Unit }

pub type Food = beef | butter | cod | rice | oil | mystery
pub type Level = Int where 0 <= it <= 3
pub type Count = Int where 1 <= it <= 3
pub type Course = meat | dairy | pareve
pub type Item = food(Food) | recipe(Level)

pub fn Item.name(self) -> Text {
  match self {
    :food(food) => food.name
    :recipe(level) => "r{level}"
  }
}

pub fn Item.from_name(word: Str) -> Item? {
  items = Food.all.map(food => Item.food(food)) + List.filled_by(4, at => Item.recipe(Level(at)))
  items.first_where(item => item.name() == word)
}

// A line as the cook types it. With no unit, it has no amount at all.
pub data Typed { item: Item, count: Count = 1, unit: Unit? = none }

fn Typed.text(self) -> Text {
  unit = @unit else return @item.name()
  "{@count} {unit.plural} {@item.name()}".words().list().join(" ")
}

// A word of a note or a step. "Nut butter" is labeled pareve.
pub type Word = plain(Food) | shouted(Food) | inflected(Food) | nut_butter | recipe(Level)
pub type Words = List<Word> where it.size <= 3

// It begins with a verb, since a note that only listed a name would be a mistake.
pub fn sentence(words: [Word]) -> Text {
  "serve"
    + words
      .map(word => match word {
        :plain(food) => " with {food.name}"
        :shouted(food) => " ({food.name.upper_ascii()}!)"
        :inflected(food) => " well {food.name}ed"
        :nut_butter => " on nut butter"
        :recipe(level) => " over R{level}"
      })
      .join("")
}

// A line as the model understands it.
pub data Need { item: Item, quantity: Quantity? }

pub fn Need.times(self, factor: Exact) -> Need {
  Need { item: @item, quantity: @quantity.map(quantity => quantity.times(factor)) }
}

pub data Rule { target: Typed, parts: List<Typed> }

pub fn Rule.wording(self) -> Text {
  "{@target.text()} = {@parts.map(part => part.text()).join(" + ")}"
}

fn food(count: Count, unit: Unit, which: Food) -> Typed {
  Typed { item: :food(which), count, unit }
}

fn any_amount(which: Food) -> Typed { Typed { item: :food(which) } }

fn batches(count: Count, level: Level) -> Typed {
  Typed { item: :recipe(level), count, unit: :batch }
}

pub const rules: List<Rule> = [
  Rule { target: food(2, :count, :butter), parts: [food(3, :count, :oil)] },
  Rule { target: food(2, :count, :butter), parts: [food(3, :count, :rice)] },
  Rule { target: food(2, :count, :beef), parts: [food(3, :count, :cod)] },
  Rule { target: food(2, :count, :cod), parts: [food(3, :count, :mystery)] },
  Rule { target: food(2, :count, :rice), parts: [food(3, :count, :butter)] },
  Rule { target: food(2, :count, :mystery), parts: [food(3, :count, :oil)] },
  Rule { target: food(1, :cup, :butter), parts: [food(2, :tablespoon, :oil)] },
  Rule { target: food(3, :ounce, :beef), parts: [food(1, :kilogram, :rice)] },
  Rule { target: food(1, :liter, :rice), parts: [food(2, :pound, :cod)] },
  Rule { target: food(2, :gram, :cod), parts: [food(1, :teaspoon, :butter)] },
  Rule { target: any_amount(:butter), parts: [any_amount(:mystery)] },
  Rule { target: any_amount(:mystery), parts: [any_amount(:beef)] },
  Rule { target: any_amount(:rice), parts: [any_amount(:oil)] },

  // These have several parts, or a recipe on either side.
  Rule { target: food(1, :cup, :rice), parts: [food(3, :ounce, :cod), food(1, :count, :oil)] },
  Rule { target: food(1, :count, :butter), parts: [food(1, :cup, :oil), food(2, :gram, :oil)] },
  Rule { target: food(3, :count, :beef), parts: [batches(2, 3), food(1, :cup, :rice)] },
  Rule { target: food(1, :cup, :mystery), parts: [batches(1, 2), batches(1, 3)] },
  Rule { target: any_amount(:butter), parts: [Typed { item: :recipe(3) }] },
  Rule { target: any_amount(:cod), parts: [Typed { item: :recipe(1) }] },
  Rule { target: Typed { item: :recipe(2) }, parts: [Typed { item: :recipe(3) }] },
  Rule { target: Typed { item: :recipe(3) }, parts: [any_amount(:rice)] },
  Rule { target: batches(2, 3), parts: [batches(1, 2)] },
  Rule { target: batches(1, 1), parts: [food(2, :pound, :beef), batches(3, 0)] },
]

// What a recipe's size is given in.
pub table Yield | unit: Unit | smaller: Unit {
  servings      | :serving   | :serving
  cups          | :cup       | :tablespoon
  pounds        | :pound     | :ounce
  pieces        | :count     | :count
}

// How a recipe is asked for, by a meal or by another recipe.
pub type Ask = by_name | in_batches(Count) | in_its_unit(Count) | in_a_smaller_unit(Count)

// A recipe may use those at higher levels. Every recipe has some oil too.
pub type Entry = food(Level, Food, Count, Unit?) | inner(Level, Level, Ask)
pub type Entries = List<Entry> where it.size <= 10

// A way to type a trip's name. Those with the same `day` are one trip.
pub table Outing | typed: Str       | shown: Str       | day: Int {
  monday         | "Monday"         | "Monday"         | 1
  shouted_monday | "MONDAY"         | "MONDAY"         | 1
  thursday       | "Thursday, 9:30" | "Thursday, 9:30" | 4
  eve            | "Erev Chag"      | "Erev Chag"      | 5
  spaced_eve     | "  erev   chag"  | "erev chag"      | 5
}

pub data Sitting { course: Course, is_passover: Bool, dishes: [Ask?; 4], outing: Outing }

pub data Practice {
  no_rice_on_passover: Bool,
  no_cod_in_meat_dish: Bool,
  no_cod_at_dairy_meal: Bool,
}

pub data Measured { count: Count, unit: Unit }

pub fn Measured.text(self) -> Text { "{@count} {@unit.plural}".trim() }
pub fn Measured.quantity(self) -> Quantity { @unit.of(Exact(@count)) }

// What the cook says about shopping for one food.
pub data Shelf {
  equal: [Measured?; 3],
  // Each line is so many of a size.
  pantry: [(Count, Measured)?; 3],
  is_plenty: Bool,
  package: Measured?,
}

pub fn Shelf.stock(self) -> List<Quantity> {
  @pantry.filter_map(line => line.map(((count, size)) => size.quantity().times(Exact(count))))
}

// Its line of equivalents, without what would be a mistake. It's empty if there's no line.
pub fn Shelf.equivalents(self) -> List<Measured> {
  var line = List<Measured>()
  for slot in @equal {
    if slot is some(next) and line.all(each => each.unit.base != next.unit.base) { line.push(next) }
  }

  if line.size < 2 { [] } else { line }
}

// The same quantity in another base unit, if the equivalents say what that is.
pub fn Shelf.in_base(self, quantity: Quantity, base: Str) -> Quantity? {
  if quantity.base == base { return quantity }
  equal = Map.of(@equivalents(), each => (Text(each.unit.base), each.quantity().number))
  rate = (try equal.get(base)).over(try equal.get(quantity.base))
  Quantity { number: quantity.number.times(rate), base }
}

// The quantity as the shopping list counts it.
pub fn Shelf.as_listed(self, quantity: Quantity) -> Quantity {
  if @package is some(size) and @in_base(quantity, size.unit.base) is some(found) { return found }
  first = @equivalents().first() else return quantity
  @in_base(quantity, first.unit.base) else quantity
}

fn Shelf.text(self, name: Str) -> Text {
  var text = ""
  equal = @equivalents().map(each => each.text())
  if not equal.is_empty() { text.add("[Equivalents]\n{name}: {equal.join(" = ")}\n") }
  for line in @pantry {
    (count, size) = line else continue
    text.add("[Pantry]\n{name}: {["", "2 x ", "3 × "][count - 1]}{size.text()}\n")
  }

  if @is_plenty { text.add("[Pantry]\n{name}: plenty\n") }
  if @package is some(size) { text.add("[Packages]\n{name}: {size.text()}\n") }
  text
}

pub data World {
  entries: Entries,
  makes: [(Count, Yield); 4],
  // Each recipe has one step with these words, and its last lines have one each as a note.
  words: [Words; 4],
  sittings: [Sitting; 2],
  // Whether the meals name their outings.
  has_trips: Bool,
  practice: Practice,
  // One for each food.
  shelves: [Shelf; 6],
}

pub fn World.shelf(self, name: Str) -> read Shelf {
  @shelves[Int(Food.from_name(name) else panic("it's a food"))]
}

fn World.asking(self, level: Level, ask: Ask) -> Typed {
  item = Item.recipe(level)
  match ask {
    :by_name => Typed { item }
    :in_batches(count) => Typed { item, count, unit: :batch }
    :in_its_unit(count) => Typed { item, count, unit: @makes[level].1.unit }
    :in_a_smaller_unit(count) => Typed { item, count, unit: @makes[level].1.smaller }
  }
}

fn World.typed_lines(self, level: Level) -> List<Typed> {
  var lines: List<Typed> = [food(1, :count, :oil)]
  for entry in @entries {
    match entry {
      :food(at, which, count, unit) if at == level =>
        lines.push(Typed { item: :food(which), count, unit })
      :inner(at, inner, ask) if at == level and inner > at => lines.push(@asking(inner, ask))
      else => {}
    }
  }

  lines
}

pub fn World.text(self) -> Text {
  var text = "[Household]\ntags: fish, kitniyot\noccasions: Passover\n"
  if @practice.no_rice_on_passover { text.add("no kitniyot on Passover\n") }
  if @practice.no_cod_in_meat_dish { text.add("no fish with meat in a dish\n") }
  if @practice.no_cod_at_dairy_meal { text.add("no fish with dairy at a meal\n") }
  text.add("[Labels]\nbeef: meat\nbutter: dairy\ncod: pareve, fish\nrice: pareve, kitniyot\n")
  text.add("oil, nut butter: pareve\n[Substitutions]\n")
  for rule in rules { text.add("{rule.wording()}\n") }
  for at, shelf in @shelves { text.add(shelf.text(Food.all[at].name)) }
  for level in 0..4 {
    (count, yield) = @makes[level]
    size = if yield is :servings { "serves: {count}" } else { "makes: {count} {yield.unit.plural}" }
    text.add("[Recipe: r{level}]\n{size}\n")
    lines = @typed_lines(level)
    for at, line in lines {
      note = @words[level].get(lines.size - 1 - at).map(word => ", {sentence([word])}") else ""
      text.add("- {line.text()}{note}\n")
    }

    text.add("> {sentence(@words[level])}\n")
  }

  for at, sitting in @sittings { text.add(@meal_text(at, sitting)) }

  text
}

pub fn World.meal_text(self, at: Int, sitting: Sitting) -> Text {
  var text = "[Meal: m{at}]\nkind: {sitting.course.name}\nserves: 5\n"
  if sitting.is_passover { text.add("occasion: Passover\n") }
  if @has_trips { text.add("trip: {sitting.outing.typed}\n") }
  for level, dish in sitting.dishes {
    if dish is some(ask) { text.add("- {@asking(level, ask).text()}\n") }
  }

  text
}

pub fn World.batch(self, level: Level) -> Quantity {
  (count, yield) = @makes[level]
  yield.unit.of(Exact(count))
}

// How much of a dish a meal has. One that has servings is scaled to the meal, unless she says.
pub fn World.served(self, meal: Int, dish: Level) -> Quantity {
  ask = @sittings[meal].dishes[dish] else panic("the meal has this dish")
  if ask is :by_name and @makes[dish].1 is :servings { return Unit.serving.of(Exact(5)) }
  @meaning(@asking(dish, ask)).quantity else panic("a recipe has an amount")
}

pub fn World.meaning(self, typed: Typed) -> Need {
  quantity = typed.unit.map(unit => unit.of(Exact(typed.count)))
  if typed.item is :recipe(level) and (typed.unit is none or typed.unit == :batch) {
    return Need { item: typed.item, quantity: @batch(level).times(Exact(typed.count)) }
  }

  Need { item: typed.item, quantity }
}

pub fn World.needs(self, level: Level) -> List<Need> {
  @typed_lines(level).map(typed => @meaning(typed))
}

pub fn one_of<T: Copy>(edit rng: Rng, choices: [T]) -> T {
  rng.choice(choices) else panic("there's a choice")
}

fn some_count(edit rng: Rng) -> Count { Count(rng.between(1, 3)) }

fn some_ask(edit rng: Rng) -> Ask {
  count = some_count(edit rng)
  one_of(edit rng, [
    Ask.by_name,
    :in_batches(count),
    :in_its_unit(count),
    :in_a_smaller_unit(count),
  ])
}

// They mention a line of the recipe that has no label, if there is one, since it may be replaced.
fn some_words(edit rng: Rng, level: Level, entries: [Entry]) -> Words {
  var words = List.filled_by(3, _ => {
    (which, other) = (one_of(edit rng, Food.all), Level(rng.below(4)))
    one_of(edit rng, [
      Word.plain(which),
      :shouted(which),
      :inflected(which),
      :nut_butter,
      :recipe(other),
    ])
  })

  for entry in entries {
    match entry {
      :food(at, :mystery, _, _) if at == level => words[1] = :plain(:mystery)
      :inner(at, inner, _) if at == level => words[0] = :recipe(inner)
      else => {}
    }
  }

  words
}

// Most of these are units that some rule converts.
const usual_units: List<Unit?> = [
  none,
  :count,
  :count,
  :count,
  :cup,
  :teaspoon,
  :pound,
  :gram,
  :milliliter,
  :batch,
]

// Generated worlds are mostly small. In this one recipes nest, dishes share them and rules apply.
pub fn World.busy(edit rng: Rng) -> World {
  var entries = List<Entry>()
  for _ in 0..4 {
    outer = rng.below(3)
    entries.push(:inner(Level(outer), Level(rng.between(outer + 1, 3)), some_ask(edit rng)))
  }

  for _ in 0..6 {
    (at, which) = (Level(rng.below(4)), one_of(edit rng, Food.all))
    entries.push(:food(at, which, some_count(edit rng), one_of(edit rng, usual_units)))
  }

  var makes = [(Count(1), Yield.servings); 4]
  for edit size in makes { size = (some_count(edit rng), one_of(edit rng, Yield.all)) }
  var shelves = [Shelf.busy(edit rng); 6]
  for edit shelf in shelves[1..] { shelf = Shelf.busy(edit rng) }
  words = List.filled_by(4, level => some_words(edit rng, Level(level), entries))
  World {
    entries,
    shelves,
    makes,
    words: [words[0], words[1], words[2], words[3]],
    sittings: [Sitting.busy(edit rng), Sitting.busy(edit rng)],
    has_trips: rng.chance(0.5),
    practice: Practice {
      no_rice_on_passover: rng.chance(0.7),
      no_cod_in_meat_dish: rng.chance(0.7),
      no_cod_at_dairy_meal: rng.chance(0.7),
    },
  }
}

pub fn Sitting.busy(edit rng: Rng) -> Sitting {
  var dishes: [Ask?; 4] = [none; 4]
  for edit dish in dishes {
    if rng.chance(0.6) { dish = some_ask(edit rng) }
  }

  Sitting {
    course: one_of(edit rng, Course.all),
    is_passover: rng.chance(0.7),
    dishes,
    outing: one_of(edit rng, Outing.all),
  }
}

fn maybe_measured(edit rng: Rng) -> Measured? {
  Measured { count: some_count(edit rng), unit: try one_of(edit rng, usual_units) }
}

fn maybe_stocked(edit rng: Rng) -> (Count, Measured)? {
  if rng.chance(0.4) { (some_count(edit rng), try maybe_measured(edit rng)) } else { none }
}

fn Shelf.busy(edit rng: Rng) -> Shelf {
  Shelf {
    equal: [maybe_measured(edit rng), maybe_measured(edit rng), maybe_measured(edit rng)],
    pantry: [maybe_stocked(edit rng), maybe_stocked(edit rng), maybe_stocked(edit rng)],
    is_plenty: rng.chance(0.1),
    package: if rng.chance(0.6) { maybe_measured(edit rng) } else { none },
  }
}
