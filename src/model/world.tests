// A generated kitchen, and its text.
import ./exact { Exact, Quantity, Unit }

pub type Food = beef | butter | cod | rice | oil | mystery
pub type Level = Int where 0 <= it <= 3
pub type Count = Int where 1 <= it <= 3
pub type Course = meat | dairy | pareve
pub type Item = food(Food) | recipe(Level)

pub fn Item.name(self) -> Text {
  match self {
    :food(food) => food.name
    :recipe(level) => "r{level}"
  }
}

// A line as the cook types it.
pub data Typed { item: Item, count: Count, unit: Unit }

fn Typed.text(self) -> Text {
  "{@count} {@unit.plural} {@item.name()}".words().list().join(" ")
}

// A line as the model understands it.
pub data Need { item: Item, quantity: Quantity }

pub data Rule { target: Typed, parts: List<Typed> }

pub fn Rule.wording(self) -> Text {
  "{@target.text()} = {@parts.map(part => part.text()).join(" + ")}"
}

fn counted(count: Count, food: Food) -> Typed { Typed { item: :food(food), count, unit: :count } }

pub const rules: List<Rule> = [
  Rule { target: counted(2, :butter), parts: [counted(3, :oil)] },
  Rule { target: counted(2, :butter), parts: [counted(3, :rice)] },
  Rule { target: counted(2, :beef), parts: [counted(3, :cod)] },
  Rule { target: counted(2, :cod), parts: [counted(3, :mystery)] },
  Rule { target: counted(2, :rice), parts: [counted(3, :butter)] },
  Rule { target: counted(2, :mystery), parts: [counted(3, :oil)] },
]

// A recipe may use those at higher levels. Every recipe has some oil too.
pub type Entry = food(Level, Food, Count) | inner(Level, Level, Count)
pub type Entries = List<Entry> where it.size <= 10
pub data Sitting { course: Course, is_passover: Bool, dishes: [Bool; 4] }

pub data Practice {
  no_rice_on_passover: Bool,
  no_cod_in_meat_dish: Bool,
  no_cod_at_dairy_meal: Bool,
}

pub data World { entries: Entries, makes: [Count; 4], sittings: [Sitting; 2], practice: Practice }

fn World.typed_lines(self, level: Level) -> List<Typed> {
  var lines: List<Typed> = [counted(1, :oil)]
  for entry in @entries {
    match entry {
      :food(at, food, count) if at == level => lines.push(counted(count, food))
      :inner(at, inner, count) if at == level and inner > at =>
        lines.push(Typed { item: :recipe(inner), count, unit: :serving })
      else => {}
    }
  }

  lines
}

pub fn World.text(self) -> Text {
  var text = "[Household]\ntags: fish, kitniyot\noccasions: Passover\n"
  if @practice.no_rice_on_passover { text.add("no kitniyot on Passover\n") }
  if @practice.no_cod_in_meat_dish { text.add("no fish with meat in a dish\n") }
  if @practice.no_cod_at_dairy_meal { text.add("no fish with dairy at a meal\n") }
  text.add("[Labels]\nbeef: meat\nbutter: dairy\ncod: pareve, fish\nrice: pareve, kitniyot\n")
  text.add("oil: pareve\n[Substitutions]\n")
  for rule in rules { text.add("{rule.wording()}\n") }
  for level in 0..4 {
    text.add("[Recipe: r{level}]\nserves: {@makes[level]}\n")
    for line in @typed_lines(level) { text.add("- {line.text()}\n") }
  }

  for at, sitting in @sittings {
    text.add("[Meal: m{at}]\nkind: {sitting.course.name}\nserves: 5\n")
    if sitting.is_passover { text.add("occasion: Passover\n") }
    for level, is_served in sitting.dishes {
      if is_served { text.add("- r{level}\n") }
    }
  }

  text
}

pub fn World.batch(self, level: Level) -> Quantity { Unit.serving.of(Exact(@makes[level])) }

// How much of a dish a meal has.
pub fn World.served(self, _dish: Level) -> Quantity { Unit.serving.of(Exact(5)) }

pub fn World.meaning(self, typed: Typed) -> Need {
  Need { item: typed.item, quantity: typed.unit.of(Exact(typed.count)) }
}

pub fn World.needs(self, level: Level) -> List<Need> {
  @typed_lines(level).map(typed => @meaning(typed))
}
