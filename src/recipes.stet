// Recipes that contain other recipes, and tracing what's inside one.
import graph
import ./amount { Amount }
import ./fraction { Fraction }
import ./name { Name }

pub data Line {
  // It's a recipe if the cookbook has one by this name, and otherwise an ingredient.
  item: Name,
  // None means "as needed", which only an ingredient can be.
  amount: Amount?,
  note: Text = "",
  // If this is a substitute, what the recipe first called for.
  instead_of: Text? = none,
}

pub fn Line.times(self, factor: Fraction) -> Line {
  Line { ..self, amount: @amount.map(amount => amount.times(factor)) }
}

pub data Recipe {
  title: Text,
  makes: Amount,
  lines: List<Line>,
  method: List<Text> = [],
  // It was changed for one dish alone, so it's cooked apart from the rest of the meal's.
  is_separate: Bool = false,
}

// Copies of a Cookbook share their recipes until one of them is changed.
pub data Cookbook { recipes: Map<Name, Frozen<Recipe>> = Map() }

// One place where a dish gets an ingredient. `path` leads from the dish's own recipe down to the
// one that lists the ingredient.
pub data Source { dish: Name, path: List<Name>, ingredient: Name }

pub fn Cookbook.is_recipe(self, name: Name) -> Bool { @recipes.has(name) }

// How a recipe or an ingredient is shown.
pub fn Cookbook.title(self, name: Name) -> Text {
  if @recipes.get(name) is some(recipe) { recipe.title } else { "{name}" }
}

// What a recipe lists directly. An ingredient has no parts.
pub fn Cookbook.parts(self, name: Name) -> List<Name> {
  recipe = @recipes.get(name) else return []
  recipe.lines.map(line => line.item)
}

// Returns `top`, and every recipe and ingredient inside it at any depth, the nearest first.
pub fn Cookbook.contents(self, top: Name) -> Set<Name> {
  graph.reachable([top], name => @parts(name))
}

// Returns each ingredient of the dish, once for each recipe that lists it. If several paths lead
// to that recipe, it has the shortest.
pub fn Cookbook.sources(self, dish: Name) -> List<Source> {
  contents = @contents(dish).keys()
  paths = @paths(dish, contents)
  var sources = List<Source>()
  for host in contents {
    for part in Set.of(@parts(host)) {
      if @is_recipe(part) { continue }
      path = paths.get(host) else panic("a path leads to every recipe in a dish")
      sources.push(Source { dish, path, ingredient: part })
    }
  }

  sources
}

// The shortest path to each recipe among a dish's contents.
fn Cookbook.paths(self, dish: Name, contents: [Name]) -> Map<Name, List<Name>> {
  var paths = Map<Name, List<Name>>()
  paths[dish] = [dish]
  for host in contents {
    path = copy paths.get(host) else continue
    for part in @parts(host) {
      if @is_recipe(part) and not paths.has(part) { paths[part] = path + [part] }
    }
  }

  paths
}

// Sorts the recipes among `names` so that each comes after those inside it, or finds some that
// contain each other.
pub fn Cookbook.cooking_order(self, names: [Name]) -> graph.SortResult<Name> {
  recipes = names.filter(name => @is_recipe(name))
  var edges = List<(Name, Name)>()
  for host in recipes {
    for part in @parts(host) {
      if @is_recipe(part) { edges.push((host, part)) }
    }
  }

  graph.dependency_order(recipes, edges)
}

// Puts a line that names a recipe into the measure of what that recipe makes. No amount means one
// batch. It returns none if the units don't convert.
pub fn Cookbook.measured(self, line: Line) -> Line? {
  recipe = @recipes.get(line.item) else return line
  amount = line.amount else return Line { ..line, amount: recipe.makes }
  if amount.measure == recipe.makes.measure { return line }
  if amount.is_batches() {
    Line { ..line, amount: recipe.makes.times(amount.quantity) }
  } else {
    none
  }
}
