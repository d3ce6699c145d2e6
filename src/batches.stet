// Works out how much of each recipe a meal needs, and rescales the recipes to that.
part proofs/batches

import ./amount { Amount, is_total }
import ./menu { Dish, Meal }
import ./name { Name }
import ./recipes { Cookbook, Line, Recipe }

// Dishes share one batch of a recipe, unless it's kept apart for one of them.
pub data BatchId { recipe: Name, only_for: Name? }

// `made_in` is the batch that this line uses, or none if it's an ingredient to buy.
pub data Portion { line: Line, made_in: BatchId? }

// `recipe` isn't rescaled, and `portions` are its lines for a batch of this `amount`.
pub type Batch {
  pub readonly recipe: Frozen<Recipe>,
  pub readonly amount: Amount,
  pub readonly portions: List<Portion>,
  pub readonly dishes: List<Name>,
}
  // It has every line of its recipe and no other, each rescaled exactly.
  claim @amount.measure == @recipe.makes.measure and @portions.size == @recipe.lines.size
  claim every at, line in @recipe.lines {
    @portions[at].line.is_rescaled(line, @recipe.makes, @amount)
  }

  claim not @dishes.is_empty()

spec fn Batch.is_from(self, dish: Dish, id: BatchId) -> Bool {
  dish.book.recipes.get(id.recipe) == @recipe
}

// It has a line for this ingredient, which is bought and not made.
pub spec fn Batch.buys(self, ingredient: Name) -> Bool {
  any portion in @portions { portion.made_in is none and portion.line.item == ingredient }
}

pub spec fn buys(batches: Map<BatchId, Batch>, ingredient: Name) -> Bool {
  any _, batch in batches { batch.buys(ingredient) }
}

// Some dish has this ingredient, at any depth.
pub spec fn is_in_a_dish(dishes: [Dish], ingredient: Name) -> Bool {
  any dish in dishes { dish.book.has_ingredient(dish.name, ingredient) }
}

// How much of a batch one dish needs.
fn share_of(dish: Dish, id: BatchId) -> Amount? { of_dish(dish).get(id)?.amount }

spec fn shares_of(dishes: [Dish], id: BatchId) -> [Amount] {
  last = dishes.last() else return []
  before = shares_of(dishes[..dishes.size - 1], id)
  if share_of(last, id) is some(share) { before + [share] } else { before }
}

// Everything that's cooked for the meal, with each dish before the recipes inside it.
pub fn of_meal(meal: Meal) -> Map<BatchId, Batch> {
  // Each batch is of the recipe as some dish has adapted it.
  claim every id, batch in result {
    any dish in meal.dishes { batch.is_from(dish, id) }
  }

  // Each batch makes exactly what its dishes need between them.
  claim every id: BatchId { is_total(result.get(id)?.amount, shares_of(meal.dishes, id)) }
  claim every ingredient: Name {
    buys(result, ingredient) == is_in_a_dish(meal.dishes, ingredient)
  }

  var batches = Map<BatchId, Batch>()
  for at, dish in meal.dishes {
    spec before = batches
    more = of_dish(dish)
    pool(edit batches, more)
    prove every id: BatchId {
      is_total(batches.get(id)?.amount, shares_of(meal.dishes[..at + 1], id))
    } by {
      if more.get(id) is some(share) and batches.get(id) is some(pooled) {
        amount.total_grows(
          before.get(id)?.amount,
          shares_of(meal.dishes[..at], id),
          share.amount,
          pooled.amount,
        )
      }
    }
  }

  batches
}

fn pool(edit batches: Map<BatchId, Batch>, more: Map<BatchId, Batch>) {
  claim every id: BatchId {
    is_pooled(batches.get(id), (old batches).get(id), more.get(id))
  }

  claim every ingredient: Name {
    buys(batches, ingredient) == (buys(old batches, ingredient) or buys(more, ingredient))
  }

  for id, batch in more {
    invariant every each: BatchId {
      is_pooled(
        batches.get(each),
        (old batches).get(each),
        if _rest.has(each) { none } else { more.get(each) },
      )
    }

    if edit batches.get(id) is some(pooled) { pooled.add(batch) } else { batches[id] = batch }
  }
}

// Every line of every batch.
pub spec fn portions_of(batches: Map<BatchId, Batch>) -> [Portion] {
  batches.entry_list().flat_map(entry => entry.value.portions)
}

// The amounts in which the dish itself, and then these portions, call for a recipe.
spec fn calls_for(recipe: Name, dish: Dish, portions: [Portion]) -> [Amount] {
  last = portions.last() else return if recipe == dish.name { [dish.amount] } else { [] }
  before = calls_for(recipe, dish, portions[..portions.size - 1])
  if last.made_in is not none and last.line.item == recipe and last.line.amount is some(amount) {
    before + [amount]
  } else {
    before
  }
}

// Everything that would be cooked if this dish were the whole meal.
pub fn of_dish(dish: Dish) -> Map<BatchId, Batch> {
  claim every id, batch in result { batch.is_from(dish, id) }

  // Each batch makes exactly what's called for, at any depth.
  claim every id, batch in result {
    is_total(batch.amount, calls_for(id.recipe, dish, portions_of(result)))
  }

  // What's cooked has every ingredient that tracing finds, and no other.
  claim every ingredient: Name {
    buys(result, ingredient) == dish.book.has_ingredient(dish.name, ingredient)
  }

  :sorted(order) = dish.book.cooking_order(dish.book.contents(dish.name).keys())
    else panic("no recipe contains itself")
  ids = batch_ids(dish, order)
  proof path_reaches(dish, [dish.name], dish.name, 1)
  var batches = Map<BatchId, Batch>(), needed = Map.of_pairs([(dish.name, dish.amount)])
  for name in reverse order {
    invariant is_under_way(dish, batches, needed)
    invariant every id, _ in batches { ids.get(id.recipe) == id }
    invariant every each: Name {
      if ids.get(each) is some(id) and batches.get(id) is some(batch) {
        needed.has(each) or is_total(batch.amount, calls_for(each, dish, portions_of(batches)))
      } else {
        is_total(needed.get(each), calls_for(each, dish, portions_of(batches)))
      }
    }

    recipe = dish.book.recipes.get(name) else panic("the order has only recipes")
    spec (made, waiting) = (batches, needed)
    amount = needed.swap_remove(name) else panic("a recipe comes after one that calls for it")
    batch = Batch.of(dish, recipe, amount, ids)
    prove batch.follows(dish.book, name)
    call_for(edit needed, batch.portions, proof_only(dish), proof_only(portions_of(batches)))
    id = ids[name]
    start(edit batches, id, batch)
    proof one_more_batch(dish, made, waiting, id, batches[id], batches, needed)
  }

  if not needed.is_empty() { panic("a recipe comes after all that call for it") }
  proof all_is_cooked(dish, batches, needed)
  batches
}

fn Batch.of(dish: Dish, recipe: Frozen<Recipe>, amount: Amount, ids: Map<Name, BatchId>) -> Batch {
  claim result.recipe == recipe
    and result.amount == amount
    and result.portions.size == recipe.lines.size
  claim every at, line in recipe.lines {
    result.portions[at].line.item == line.item
      and (result.portions[at].made_in is not none) == dish.book.recipes.has(line.item)
  }

  portions = recipe.lines_for(amount).map(line => {
    Portion {
      line,
      made_in: if dish.book.is_recipe(line.item) { some(ids[line.item]) } else { none },
    }
  })

  Batch { recipe, amount, portions, dishes: [dish.name] }
}

fn start(edit batches: Map<BatchId, Batch>, id: BatchId, take batch: Batch) {
  claim not (old batches).has(id) and batches.get(id) == old batch
  claim every other: BatchId {
    other == id or batches.get(other) == (old batches).get(other)
  }

  claim batches.size == (old batches).size + 1
  claim portions_of(batches) == portions_of(old batches) + (old batch).portions

  if batches.has(id) { panic("the order has each recipe once") }
  spec entries = batches.entry_list()
  spec added = [MapEntry { key: id, value: batch }]
  batches[id] = batch
  prove identical(batches.entry_list(), entries + added)
}

// Adds the recipes that these portions call for to what's still `needed`.
fn call_for(
  edit needed: Map<Name, Amount>,
  portions: [Portion],
  dish: ProofOnly<Dish>,
  earlier: ProofOnly<List<Portion>>,
) {
  claim every name: Name { keeps_up(name, old needed, needed, dish, earlier, portions) }
  claim every name: Name {
    needed.has(name) == ((old needed).has(name) or asks_for(portions, name))
  }

  for at, portion in portions {
    if portion.made_in is none { continue }
    item = portion.line.item
    more = portion.line.amount else panic("a recipe's line has an amount")
    total = needed.get(item).map(had => had.plus(more)) else more
    spec so_far = calls_for(item, dish, earlier + portions[..at])
    proof if is_total(needed.get(item), so_far) {
      amount.total_grows(needed.get(item), so_far, more, total)
    }

    needed[item] = total
  }
}

// A recipe that holds a separate batch, at any depth, has to be cooked separately too.
fn batch_ids(dish: Dish, order: [Name]) -> Map<Name, BatchId> {
  claim every name, id in result { id.recipe == name }

  var ids = Map<Name, BatchId>()
  for name in order {
    recipe = dish.book.recipes.get(name) else panic("the order has only recipes")
    is_apart =
      recipe.is_separate or recipe.lines.any(line => ids.get(line.item)?.only_for is not none)
    ids[name] = BatchId { recipe: name, only_for: if is_apart { dish.name } else { none } }
  }

  ids
}

fn Batch.add(edit self, other: Batch) {
  claim @recipe == old @recipe and @amount.is_sum(old @amount, other.amount)
  claim @buys_as(old self) and @buys_as(other)

  if @recipe.lines != other.recipe.lines { panic("dishes that share a batch agree on its recipe") }
  for at, portion in other.portions {
    if portion.made_in != @portions[at].made_in { panic("they agree on the batches inside it too") }
  }

  @amount = @amount.plus(other.amount)
  @dishes.extend(other.dishes)
  lines = @recipe.lines_for(@amount)
  for at, line in lines { @portions[at].line = line }
}
