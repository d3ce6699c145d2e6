// Why a dish's batches have just the ingredients that tracing finds in it, and what its helpers
// keep true.
part of batches

spec fn Batch.buys_as(self, other: Batch) -> Bool {
  every ingredient: Name { @buys(ingredient) == other.buys(ingredient) }
}

spec fn is_pooled(both: Batch?, first: Batch?, second: Batch?) -> Bool {
  more = second else return both == first
  both is some(pooled)
    and pooled.amount.is_sum(first?.amount, more.amount)
    and pooled.recipe == (first?.recipe else more.recipe)
    and pooled.buys_as(more)
    and if first is some(was) { pooled.buys_as(was) }
}

// What's needed of this recipe has grown by just what the new portions call for.
spec fn keeps_up(
  name: Name,
  before: Map<Name, Amount>,
  after: Map<Name, Amount>,
  dish: Dish,
  earlier: [Portion],
  portions: [Portion],
) -> Bool {
  (was, now) = (calls_for(name, dish, earlier), calls_for(name, dish, earlier + portions))
  (if is_total(before.get(name), was) { is_total(after.get(name), now) })
    and (after.has(name) or (not before.has(name) and now == was))
}

spec fn asks_for(portions: [Portion], recipe: Name) -> Bool {
  any portion in portions { portion.made_in is not none and portion.line.item == recipe }
}

spec fn is_made(batches: Map<BatchId, Batch>, recipe: Name) -> Bool {
  any id, _ in batches { id.recipe == recipe }
}

// The limit on its size shows that the path fits in a List.
spec fn is_reached(dish: Dish, recipe: Name, longest: Int) -> Bool {
  any path: List<Name> {
    dish.book.leads(path, dish.name, recipe) and path.size <= longest
  }
}

// It buys the ingredients that the book lists for this recipe, and asks for the recipes.
spec fn Batch.follows(self, book: Cookbook, recipe: Name) -> Bool {
  every part: Name {
    @buys(part) == (book.lists(recipe, part) and not book.recipes.has(part))
      and asks_for(@portions, part) == (book.lists(recipe, part) and book.recipes.has(part))
  }
}

// Only recipes inside the dish are made or needed, and so is each that a batch asks for.
spec fn is_under_way(dish: Dish, made: Map<BatchId, Batch>, needed: Map<Name, Amount>) -> Bool {
  (needed.has(dish.name) or is_made(made, dish.name))
    and every name, _ in needed { is_reached(dish, name, made.size + 1) }
    and every id, batch in made {
      batch.follows(dish.book, id.recipe)
        and is_reached(dish, id.recipe, made.size)
        and every part: Name {
          if asks_for(batch.portions, part) { needed.has(part) or is_made(made, part) }
        }
    }
}

proof fn one_more_batch(
  dish: Dish,
  made: Map<BatchId, Batch>,
  needed: Map<Name, Amount>,
  id: BatchId,
  batch: Batch,
  now_made: Map<BatchId, Batch>,
  now_needed: Map<Name, Amount>,
) {
  require is_under_way(dish, made, needed),
    needed.has(id.recipe),
    batch.follows(dish.book, id.recipe)
  require not made.has(id),
    now_made.get(id) == batch,
    now_made.size == made.size + 1,
    made.size < 1 << 32
  require every other: BatchId { other == id or now_made.get(other) == made.get(other) }
  require every name: Name {
    now_needed.has(name)
      == ((needed.has(name) and name != id.recipe) or asks_for(batch.portions, name))
  }

  claim is_under_way(dish, now_made, now_needed)

  prove is_made(now_made, id.recipe)
  prove every name: Name {
    if is_made(made, name) { is_made(now_made, name) }
  }

  prove every name: Name {
    if dish.book.lists(id.recipe, name) { is_reached(dish, name, made.size + 2) }
  } by {
    one_step_further(dish, id.recipe, name, made.size + 1)
  }
}

proof fn one_step_further(dish: Dish, host: Name, part: Name, longest: Int) {
  require is_reached(dish, host, longest), dish.book.lists(host, part), longest <= 1 << 32
  claim is_reached(dish, part, longest + 1)

  prove every path: List<Name> {
    if dish.book.leads(path, dish.name, host) and path.size <= longest {
      is_reached(dish, part, longest + 1)
    }
  } by {
    path_reaches(dish, path + [part], part, longest + 1)
  }
}

proof fn path_reaches(dish: Dish, path: List<Name>, recipe: Name, longest: Int) {
  require dish.book.leads(path, dish.name, recipe), path.size <= longest
  claim is_reached(dish, recipe, longest)
}

proof fn all_is_cooked(dish: Dish, made: Map<BatchId, Batch>, needed: Map<Name, Amount>) {
  require is_under_way(dish, made, needed), needed.is_empty()
  claim every ingredient: Name {
    buys(made, ingredient) == dish.book.has_ingredient(dish.name, ingredient)
  }

  prove every ingredient: Name {
    every path: List<Name> {
      if dish.book.traces(path, dish.name, ingredient) { buys(made, ingredient) }
    }
  } by {
    path_is_made(dish, made, needed, path, path.size - 1)
  }
}

proof fn path_is_made(
  dish: Dish,
  made: Map<BatchId, Batch>,
  needed: Map<Name, Amount>,
  path: [Name],
  at: Int,
) {
  require is_under_way(dish, made, needed), needed.is_empty()
  require dish.book.is_path(path),
    0 <= at < path.size,
    path[0] == dish.name,
    dish.book.recipes.has(path[at])
  claim is_made(made, path[at])

  if at > 0 { path_is_made(dish, made, needed, path, at - 1) }
}
