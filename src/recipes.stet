// Recipes that contain other recipes, and tracing what's inside one.
import graph
import ./amount { Amount, Measure }
import ./fraction { Fraction, Ratio, ratio_product, ratio_quotient }
import ./name { Name }

pub data Line {
  // It's a recipe if the cookbook has one by this name, and otherwise an ingredient.
  item: Name,
  // None means "as needed", which only an ingredient can be.
  amount: Amount?,
  note: Text = "",
  // If this is a substitute, what the recipe first called for.
  instead_of: Original? = none,
}

// A line that was replaced. Its note is still the cook's own words.
pub data Original { item: Name, note: Text }

// A substitute has no note of its own, and is written with that of the line that it replaced.
pub fn Line.cooks_note(self) -> Str {
  if @instead_of is some(original) { original.note } else { @note }
}

pub data Recipe {
  title: Text,
  makes: Amount,
  lines: List<Line>,
  method: List<Text> = [],
  // It was changed for one dish alone, so it's cooked apart from the rest of the meal's.
  is_separate: Bool = false,
}

// This is `original` in the exact proportion of `to` to `from`. It has an amount only if that has.
pub spec fn Line.is_rescaled(self, original: Line, from: Amount, to: Amount) -> Bool {
  self == Line { ..original, amount: @amount } and match (@amount, original.amount) {
    (some(now), some(was)) =>
      now.measure == was.measure and now.quantity.is_exactly(was.in_proportion(from, to))
    (none, none) => true
    else => false
  }
}

// The recipe's lines, for a batch of this size.
pub fn Recipe.lines_for(self, size: Amount) -> List<Line> {
  claim size.measure == @makes.measure and result.size == @lines.size
  claim every at, line in @lines { result[at].is_rescaled(line, @makes, size) }

  factor = size.over(@makes) else panic("a recipe is asked for in its own measure")
  lines =
    @lines.map(line => Line { ..line, amount: line.amount.map(amount => amount.times(factor)) })
  prove every at, line in @lines { lines[at].is_rescaled(line, @makes, size) } by {
    if line.amount is some(was) and lines[at].amount is some(now) {
      fraction.product_stays_exact(
        was.quantity,
        factor,
        ratio_quotient(size.quantity.ratio(), @makes.quantity.ratio()),
        now.quantity,
      )
    }
  }

  lines
}

// Copies of a Cookbook share their recipes until one of them is changed.
pub data Cookbook { recipes: Map<Name, Frozen<Recipe>> = Map() }

// One place where a dish gets an ingredient. `path` leads from the dish's own recipe down to the
// one that lists the ingredient.
pub data Source { dish: Name, path: List<Name>, ingredient: Name }

pub spec fn Cookbook.lists(self, host: Name, part: Name) -> Bool {
  @recipes.get(host) is some(recipe) and any line in recipe.lines { line.item == part }
}

// Each name on the path is listed by the recipe before it.
pub spec fn Cookbook.is_path(self, path: [Name]) -> Bool {
  every at in 1..path.size { @lists(path[at - 1], path[at]) }
}

// The path starts at `top` and ends at `bottom`.
pub spec fn Cookbook.leads(self, path: [Name], top: Name, bottom: Name) -> Bool {
  path.size >= 1 and path[0] == top and path[path.size - 1] == bottom and @is_path(path)
}

// The path leads from the dish to a recipe that lists the ingredient.
pub spec fn Cookbook.traces(self, path: [Name], dish: Name, ingredient: Name) -> Bool {
  path.last() is some(host)
    and @leads(path, dish, host)
    and @lists(host, ingredient)
    and not @recipes.has(ingredient)
}

// Some path, of any length, leads from the dish to the ingredient.
pub spec fn Cookbook.has_ingredient(self, dish: Name, ingredient: Name) -> Bool {
  any path: List<Name> { @traces(path, dish, ingredient) }
}

pub fn Cookbook.is_recipe(self, name: Name) -> Bool { @recipes.has(name) }

// How a recipe or an ingredient is shown.
pub fn Cookbook.title(self, name: Name) -> Text {
  if @recipes.get(name) is some(recipe) { recipe.title } else { "{name}" }
}

// What a recipe lists directly. An ingredient has no parts.
pub fn Cookbook.parts(self, name: Name) -> List<Name> {
  claim every part: Name { result.has(part) == @lists(name, part) }

  recipe = @recipes.get(name) else return []
  recipe.lines.map(line => line.item)
}

pub spec fn Cookbook.is_closed(self, names: Set<Name>) -> Bool {
  every host in names {
    every part: Name {
      if @lists(host, part) { names.has(part) }
    }
  }
}

proof fn path_stays_inside(book: Cookbook, names: Set<Name>, path: [Name], at: Int) {
  require book.is_closed(names), book.is_path(path), 0 <= at < path.size, names.has(path[0])
  claim names.has(path[at])

  // This induction along a path is why depth doesn't matter.
  if at > 0 { path_stays_inside(book, names, path, at - 1) }
}

proof fn ingredient_has_host(book: Cookbook, names: Set<Name>, dish: Name, ingredient: Name) {
  require book.is_closed(names), names.has(dish), book.has_ingredient(dish, ingredient)
  claim any host in names { book.lists(host, ingredient) }

  // The ingredient's host is the last recipe on its path.
  prove every path: List<Name> {
    if book.traces(path, dish, ingredient) { names.has(path[path.size - 1]) }
  } by {
    // A path that starts in a closed set can't leave it.
    path_stays_inside(book, names, path, path.size - 1)
  }
}

// Returns `top`, and every recipe and ingredient inside it at any depth, the nearest first.
pub fn Cookbook.contents(self, top: Name) -> Set<Name> {
  claim result.has(top)
  claim @is_closed(result)

  graph.reachable([top], name => @parts(name))
}

// Returns each ingredient of the dish, once for each recipe that lists it. If several paths lead
// to that recipe, it has the shortest.
pub fn Cookbook.sources(self, dish: Name) -> List<Source> {
  claim every ingredient: Name {
    if @has_ingredient(dish, ingredient) {
      any source in result { source.dish == dish and source.ingredient == ingredient }
    }
  }

  claim every source in result {
    source.dish == dish and @traces(source.path, dish, source.ingredient)
  }

  contents = @contents(dish)
  prove every ingredient: Name {
    if @has_ingredient(dish, ingredient) {
      any host in contents { @lists(host, ingredient) }
    }
  } by {
    ingredient_has_host(self, contents, dish, ingredient)
  }

  hosts = contents.keys()
  paths = @paths(dish, hosts)
  var sources = List<Source>()
  for at, host in hosts {
    invariant every done in hosts[..at] {
      every part: Name {
        if @lists(done, part) and not @recipes.has(part) {
          any source in sources { source.dish == dish and source.ingredient == part }
        }
      }
    }

    invariant every source in sources {
      source.dish == dish and @traces(source.path, dish, source.ingredient)
    }

    if not @is_recipe(host) { continue }
    path = paths.get(host) else panic("a path leads to every recipe in a dish")
    sources.append(@ingredients(host).map(ingredient => Source { dish, path, ingredient }))
  }

  sources
}

// The ingredients that a recipe lists directly, once each.
fn Cookbook.ingredients(self, host: Name) -> List<Name> {
  claim every part: Name {
    result.has(part) == (@lists(host, part) and not @recipes.has(part))
  }

  Set.of(@parts(host).filter(part => not @is_recipe(part))).keys()
}

// The shortest path to each recipe among a dish's contents.
fn Cookbook.paths(self, dish: Name, contents: [Name]) -> Map<Name, List<Name>> {
  claim every name, path in result { @leads(path, dish, name) }

  var paths = Map<Name, List<Name>>()
  paths[dish] = [dish]
  for host in contents {
    path = copy paths.get(host) else continue
    for part in @parts(host) {
      if @is_recipe(part) and not paths.has(part) { paths[part] = path + [part] }
    }
  }

  paths
}

// Sorts the recipes among `names` so that each comes after those inside it, or finds some that
// contain each other.
pub fn Cookbook.cooking_order(self, names: [Name]) -> graph.SortResult<Name> {
  recipes = names.filter(name => @is_recipe(name))
  var edges = List<(Name, Name)>()
  for host in recipes {
    for part in @parts(host) {
      if @is_recipe(part) { edges.push((host, part)) }
    }
  }

  graph.dependency_order(recipes, edges)
}

// Whether the item can be asked for in this measure.
pub spec fn Cookbook.can_measure(self, item: Name, measure: Measure) -> Bool {
  recipe = @recipes.get(item) else return true
  measure == recipe.makes.measure or measure == :piece("batch")
}

// The line asks for exactly this much of its item. A batch is as much as the recipe makes.
pub spec fn Cookbook.asks_for(self, line: Line, quantity: Ratio, measure: Measure) -> Bool {
  amount = line.amount else return false
  if @recipes.get(line.item) is some(recipe) and measure != recipe.makes.measure {
    amount.measure == recipe.makes.measure
      and amount.quantity.is_exactly(ratio_product(recipe.makes.quantity.ratio(), quantity))
  } else {
    amount.measure == measure and amount.quantity.is_exactly(quantity)
  }
}

pub proof fn asks_for_the_same(book: Cookbook, line: Line, amount: Amount, quantity: Ratio) {
  require book.asks_for(line, amount.quantity.ratio(), amount.measure),
    amount.quantity.is_exactly(quantity)
  claim book.asks_for(line, quantity, amount.measure)

  if book.recipes.get(line.item) is some(recipe)
      and line.amount is some(asked)
      and amount.measure != recipe.makes.measure {
    fraction.product_stays_exact(recipe.makes.quantity, amount.quantity, quantity, asked.quantity)
  }
}

// Puts a line that names a recipe into the measure of what that recipe makes. It returns none if
// such a line has no amount, or the units don't convert.
pub fn Cookbook.measured(self, line: Line) -> Line? {
  claim (result is not none) == match line.amount {
    some(amount) => @can_measure(line.item, amount.measure)
    none => not @recipes.has(line.item)
  }

  claim if result is some(found) {
    found.item == line.item and match line.amount {
      some(amount) => @asks_for(found, amount.quantity.ratio(), amount.measure)
      none => found.amount is none
    }
  }

  recipe = @recipes.get(line.item) else return line
  amount = try line.amount
  if amount.measure == recipe.makes.measure { return line }
  if amount.is_batches() {
    Line { ..line, amount: recipe.makes.times(amount.quantity) }
  } else {
    none
  }
}
