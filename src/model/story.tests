// The plain model. It keeps only a list of choices, and follows every path through every dish
// afresh, one at a time. It shares nothing with the code that it checks.
import ./exact { Quantity }
import ./world { Food, Item, Level, Need, Rule, World }

// One dish of one meal.
pub data Plate { meal: Int, dish: Level }

pub type Choice =
  | substitute(meal: Int, Rule)
  | separate_batch(Plate, host: Level, Rule)
  | drop(Plate)
  | label(is_dairy: Bool)  // The mystery is dairy, or else pareve.

// One line at the end of one path of recipes.
pub data Leaf { plate: Plate, path: List<Level>, need: Need }

pub fn Leaf.host(self) -> Level { @path[@path.size - 1] }

pub fn Leaf.place(self) -> Text {
  "m{@plate.meal} r{@plate.dish} r{@host()} {@need.item.name()}"
}

pub data Story { world: World, choices: List<Choice> = [] }

pub fn Story.plates(self, meal: Int) -> List<Plate> {
  var plates = List<Plate>()
  for dish, ask in @world.sittings[meal].dishes {
    plate = Plate { meal, dish }
    if ask is not none and not @choices.has(:drop(plate)) { plates.push(plate) }
  }

  plates
}

// What the rule puts in place of a line, if it applies.
fn Story.substitutes(self, rule: Rule, need: Need) -> List<Need>? {
  if need.item != rule.target.item { return none }
  if rule.target.unit is none or need.quantity is none {
    var substitutes = List<Need>()
    for part in rule.parts {
      substitutes.push(try @measure_for_measure(part.item, need.quantity))
    }

    return substitutes
  }

  (some(listed), some(per)) =
    (need.quantity, @world.meaning(rule.target).quantity) else panic("both are given")
  used = match need.item {
    :food(food) => try @world.shelf(food.name).in_base(listed, per.base)
    :recipe(_) => listed
  }

  if used.base != per.base { return none }
  rule.parts.map(part => @world.meaning(part).times(used.number.over(per.number)))
}

// A recipe can only be made in its own unit, or in batches.
fn Story.measure_for_measure(self, item: Item, quantity: Quantity?) -> Need? {
  :recipe(level) = item else return Need { item, quantity }
  asked = try quantity
  batch = @world.batch(level)
  if asked.base == "batch" { return Need { item, quantity: batch.times(asked.number) } }
  if asked.base == batch.base { Need { item, quantity } } else { none }
}

// A recipe's lines, as it's now made for this dish.
fn Story.needs(self, plate: Plate, host: Level) -> List<Need> {
  var needs = @world.needs(host)
  for choice in @choices {
    rule = match choice {
      :substitute(meal, found) if meal == plate.meal => found
      :separate_batch(only, at, found) if only == plate and at == host => found
      else => continue
    }

    needs = needs.flat_map(need => @substitutes(rule, need) else [need])
  }

  needs
}

fn Story.leaves_under(self, plate: Plate, path: [Level], quantity: Quantity) -> List<Leaf> {
  host = path[path.size - 1]
  factor = quantity.number.over(@world.batch(host).number)
  var leaves = List<Leaf>()
  for need in @needs(plate, host) {
    share = need.times(factor)
    leaves.push(Leaf { plate, path, need: share })
    if need.item is :recipe(inner) {
      asked = share.quantity else panic("a recipe has an amount")
      leaves.append(@leaves_under(plate, path + [inner], asked))
    }
  }

  leaves
}

// Every line that goes into the meal, whether it's a food or a recipe.
fn Story.leaves(self, meal: Int) -> List<Leaf> {
  @plates(meal)
    .flat_map(plate => @leaves_under(plate, [plate.dish], @world.served(meal, plate.dish)))
}

pub fn Story.foods(self, meal: Int) -> List<Leaf> {
  @leaves(meal).filter(leaf => leaf.need.item is :food(_))
}

fn Story.holds(self, plate: Plate, outer: Item, inner: Item) -> Bool {
  outer == inner
    or (outer is :recipe(level)
      and @needs(plate, level).any(need => @holds(plate, need.item, inner)))
}

// Whether the rule's substitute has this item, at any depth.
pub fn Story.brings(self, plate: Plate, rule: Rule, item: Item) -> Bool {
  rule.parts.any(part => @holds(plate, part.item, item))
}

fn Story.is_circular(self, plate: Plate, rule: Rule) -> Bool {
  @brings(plate, rule, rule.target.item)
}

// A choice can be made if it changes something, and no substitute holds what it replaces.
pub fn Story.allows(self, choice: Choice) -> Bool {
  match choice {
    :substitute(meal, rule) => not @plates(meal).any(plate => @is_circular(plate, rule))
      and @leaves(meal).any(leaf => @substitutes(rule, leaf.need) is not none)
    :separate_batch(plate, host, rule) => not @is_circular(plate, rule)
      and @leaves(plate.meal).any(leaf => {
        leaf.plate == plate and leaf.host() == host and @substitutes(rule, leaf.need) is not none
      })
    :drop(plate) => @plates(plate.meal).has(plate)
    :label(_) => not @choices.any(each => each is :label(_))
  }
}

// Takes back one choice, and the later ones that then can't be made.
pub fn Story.without(self, position: Int) -> Story {
  var story = Story { world: @world }
  for at, choice in @choices {
    if at != position and story.allows(choice) { story.choices.push(choice) }
  }

  story
}

fn Story.is_dairy(self, item: Item) -> Bool {
  item == :food(:butter) or (item == :food(:mystery) and @choices.has(:label(true)))
}

// Why the cook is asked about this one of a meal's `foods`, if she is.
pub fn Story.problem(self, leaf: Leaf, foods: [Leaf]) -> Text? {
  :food(food) = leaf.need.item else return none
  sitting = @world.sittings[leaf.plate.meal]
  if food is :mystery and @allows(:label(true)) { return "not labeled" }
  if food is :beef and sitting.course != :meat { return "meat in a {sitting.course.name} meal" }
  if @is_dairy(leaf.need.item) and sitting.course != :dairy {
    return "dairy in a {sitting.course.name} meal"
  }

  if food is :rice and @world.practice.no_rice_on_passover and sitting.is_passover {
    return "no kitniyot on Passover"
  }

  @broken_custom(leaf, foods)
}

// The custom that keeps this food apart from one of these others.
fn Story.broken_custom(self, leaf: Leaf, foods: [Leaf]) -> Text? {
  if leaf.need.item != :food(:cod) { return none }
  practice = @world.practice
  has_beef = foods.any(other => other.need.item == :food(:beef) and other.plate == leaf.plate)
  if practice.no_cod_in_meat_dish and has_beef { return "no fish with meat in a dish" }
  has_dairy = foods.any(other => @is_dairy(other.need.item))
  if practice.no_cod_at_dairy_meal and has_dairy { "no fish with dairy at a meal" } else { none }
}

// The clash that one more line would bring to a meal's `foods`, whichever food is asked about.
fn Story.clash_from(self, added: Leaf, foods: [Leaf]) -> Text? {
  if @problem(added, foods) is some(own) { return own }
  for other in foods {
    if @broken_custom(other, [added]) is some(custom) { return custom }
  }

  none
}

// The caution for a mention of this item in the leaf's recipe. Whatever has no label is judged by
// whether the recipe called for it, and no longer does.
pub fn Story.caution_for(self, mention: Leaf, foods: [Leaf]) -> Text? {
  item = mention.need.item
  if item is :food(_) and @problem(mention, foods) != "not labeled" {
    return @clash_from(mention, foods)
  }

  was_there = @world.needs(mention.host()).any(need => need.item == item)
  is_there = @needs(mention.plate, mention.host()).any(need => need.item == item)
  if was_there and not is_there { "replaced in this recipe" } else { none }
}
