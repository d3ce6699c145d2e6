// Shares the shopping out among the trips to the store.
import ./menu { Meal }
import ./name { Name }
import ./shopping { Purchase }
import ./supply { Errand, Supply }

// One part of the shopping list. A kitchen that names no trips has just one, with no title.
pub data Trip { title: Text?, meals: List<Meal>, errands: List<Errand> }

spec fn supply_of(supplies: Map<Name, Supply>, ingredient: Name) -> Supply {
  supplies.get(ingredient) else Supply {}
}

spec fn differ_only_in_pantry(these: Map<Name, Supply>, those: Map<Name, Supply>) -> Bool {
  every ingredient: Name {
    supply_of(these, ingredient).differs_only_in_pantry(supply_of(those, ingredient))
  }
}

// There's one errand for each purchase, and it needs exactly that.
spec fn need_exactly(
  errands: [Errand],
  purchases: [Purchase],
  supplies: Map<Name, Supply>,
) -> Bool {
  errands.size == purchases.size and every at, used in purchases {
    supply_of(supplies, used.ingredient).is_need(errands[at].need, used)
  }
}

// It needs the exact sum of its own meals' lines, and has their ingredients at any depth, and no
// other.
spec fn Trip.is_for_its_meals(self, supplies: Map<Name, Supply>) -> Bool {
  (any purchases: List<Purchase> {
    shopping.is_sum_of(purchases, shopping.ingredient_lines(@meals))
      and need_exactly(@errands, purchases, supplies)
  })
    and every ingredient: Name {
      (any errand in @errands { errand.need.ingredient == ingredient })
        == shopping.is_in_a_meal(@meals, ingredient)
    }
}

// The trips, in the order in which she makes them. Each begins with what the one before left.
pub fn for_meals(meals: [Meal], supplies: Map<Name, Supply>) -> List<Trip> {
  // No meal is left without a trip, and a trip has just the meals that name it.
  claim every meal in meals {
    any trip in result { are_bought_with(trip.meals, meal, meals) }
  }

  claim every trip in result {
    any meal in meals { are_bought_with(trip.meals, meal, meals) }
  }

  claim every trip in result { trip.is_for_its_meals(supplies) }

  var trips = List<Trip>(), at_home = copy supplies
  groups = grouped(meals)
  spec all = groups
  for at, own in take groups {
    invariant differ_only_in_pantry(at_home, supplies)
    invariant trips.size == at and every done, trip in trips { identical(trip.meals, all[done]) }
    invariant every trip in trips { trip.is_for_its_meals(supplies) }

    errands = shop_and_cook(edit at_home, shopping.list(own))
    trips.push(Trip { title: own[0].trip, meals: own, errands })
  }

  trips
}

fn trip_name(meal: Meal) -> Name { Name.typed(meal.trip else "") }

// `own` is each of the meals that names the same trip as this one, in the menu's order.
spec fn are_bought_with(own: [Meal], meal: Meal, meals: [Meal]) -> Bool {
  identical(own, meals.filter(other => trip_name(other) == trip_name(meal)))
}

// Each trip's meals, with the trips in the order in which they're first named.
fn grouped(meals: [Meal]) -> List<List<Meal>> {
  claim every meal in meals {
    any own in result { are_bought_with(own, meal, meals) }
  }

  claim every own in result {
    any meal in meals { are_bought_with(own, meal, meals) }
  }

  meals.group_by(trip_name).values()
}

fn shop_and_cook(edit at_home: Map<Name, Supply>, purchases: [Purchase]) -> List<Errand> {
  claim differ_only_in_pantry(at_home, old at_home)
  claim need_exactly(result, purchases, old at_home)

  var errands = List<Errand>()
  for at, used in purchases {
    invariant differ_only_in_pantry(at_home, old at_home)
    invariant need_exactly(errands, purchases[..at], old at_home)

    edit supply = at_home.get_or_insert(used.ingredient, Supply {})
    errands.push(supply.shop_and_cook(used))
  }

  errands
}
