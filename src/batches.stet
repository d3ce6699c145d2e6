// Works out how much of each recipe a meal needs, and rescales the recipes to that.
import ./amount { Amount }
import ./menu { Dish, Meal }
import ./name { Name }
import ./recipes { Line, Recipe }

// Dishes share one batch of a recipe, unless it's kept apart for one of them.
pub data BatchId { recipe: Name, only_for: Name? }

// `made_in` is the batch that this line uses, or none if it's an ingredient to buy.
pub data Portion { line: Line, made_in: BatchId? }

// `recipe` isn't rescaled, and `portions` are its lines for a batch of this `amount`.
pub type Batch {
  pub readonly recipe: Frozen<Recipe>,
  pub readonly amount: Amount,
  pub readonly portions: List<Portion>,
  pub readonly dishes: List<Name>,
}
  // It has every line of its recipe and no other, each rescaled exactly.
  claim @amount.measure == @recipe.makes.measure and @portions.size == @recipe.lines.size
  claim every at, line in @recipe.lines {
    @portions[at].line.is_rescaled(line, @recipe.makes, @amount)
  }

// Everything that's cooked for the meal, with each dish before the recipes inside it.
pub fn of_meal(meal: Meal) -> Map<BatchId, Batch> {
  var batches = Map<BatchId, Batch>()
  for dish in meal.dishes {
    for id, batch in of_dish(dish) {
      if edit batches.get(id) is some(pooled) { pooled.add(batch) } else { batches[id] = batch }
    }
  }

  batches
}

// Everything that would be cooked if this dish were the whole meal.
pub fn of_dish(dish: Dish) -> Map<BatchId, Batch> {
  :sorted(order) = dish.book.cooking_order(dish.book.contents(dish.name).keys())
    else panic("no recipe contains itself")
  ids = batch_ids(dish, order)
  var batches = Map<BatchId, Batch>(), needed = Map.of_pairs([(dish.name, dish.amount)])
  for name in reverse order {
    recipe = dish.book.recipes.get(name) else panic("the order has only recipes")
    amount = copy needed[name]
    portions = recipe.lines_for(amount).map(line => Portion { line, made_in: ids.get(line.item) })
    for portion in portions {
      if portion.made_in is none { continue }
      more = portion.line.amount else panic("a recipe's line has an amount")
      needed[portion.line.item] = needed.get(portion.line.item).map(had => had.plus(more)) else more
    }

    batches[ids[name]] = Batch { recipe, amount, portions, dishes: [dish.name] }
  }

  batches
}

// A recipe that holds a separate batch, at any depth, has to be cooked separately too.
fn batch_ids(dish: Dish, order: [Name]) -> Map<Name, BatchId> {
  var ids = Map<Name, BatchId>()
  for name in order {
    recipe = dish.book.recipes.get(name) else panic("the order has only recipes")
    is_apart =
      recipe.is_separate or recipe.lines.any(line => ids.get(line.item)?.only_for is not none)
    ids[name] = BatchId { recipe: name, only_for: if is_apart { dish.name } else { none } }
  }

  ids
}

fn Batch.add(edit self, other: Batch) {
  if @recipe.lines != other.recipe.lines { panic("dishes that share a batch agree on its recipe") }
  @amount = @amount.plus(other.amount)
  @dishes.extend(other.dishes)
  lines = @recipe.lines_for(@amount)
  for at, line in lines { @portions[at].line = line }
}
