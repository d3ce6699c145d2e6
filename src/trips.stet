// Shares the shopping out among the trips to the store.
import ./amount { Amount }
import ./menu { Meal }
import ./name { Name }
import ./shopping { Purchase }
import ./supply { Errand, Supply, carries_over }

// One part of the shopping list. A kitchen that names no trips has just one, with no title.
pub data Trip { title: Text?, meals: List<Meal>, errands: List<Errand> }

spec fn supply_of(supplies: Map<Name, Supply>, ingredient: Name) -> Supply {
  supplies.get(ingredient) else Supply {}
}

spec fn errands_for(ingredient: Name, errands: [Errand]) -> [Errand] {
  errands.filter(errand => errand.need.ingredient == ingredient)
}

// Each buys just enough, given the pantry and all that was bought and cooked before it.
spec fn buy_just_enough(errands: [Errand], supplies: Map<Name, Supply>) -> Bool {
  last = errands.last() else return true
  (earlier, ingredient) = (errands[..errands.size - 1], last.need.ingredient)
  buy_just_enough(earlier, supplies)
    and supply_of(supplies, ingredient).is_right_errand(errands_for(ingredient, earlier), last)
}

// There's one errand for each purchase, and it needs exactly that.
spec fn need_exactly(
  errands: [Errand],
  purchases: [Purchase],
  supplies: Map<Name, Supply>,
) -> Bool {
  errands.size == purchases.size and every at, used in purchases {
    supply_of(supplies, used.ingredient).is_need(errands[at].need, used)
  }
}

// It needs the exact sum of its own meals' lines, and has their ingredients at any depth, and no
// other.
spec fn Trip.is_for_its_meals(self, supplies: Map<Name, Supply>) -> Bool {
  (any purchases: List<Purchase> {
    shopping.is_sum_of(purchases, shopping.ingredient_lines(@meals))
      and need_exactly(@errands, purchases, supplies)
  })
    and every ingredient: Name {
      (any errand in @errands { errand.need.ingredient == ingredient })
        == shopping.is_in_a_meal(@meals, ingredient)
    }
}

// The trips, in the order in which she makes them. Each begins with what the one before left.
pub fn for_meals(meals: [Meal], supplies: Map<Name, Supply>) -> List<Trip> {
  // No meal is left without a trip, and a trip has just the meals that name it.
  claim every meal in meals {
    any trip in result { are_bought_with(trip.meals, meal, meals) }
  }

  claim every trip in result {
    any meal in meals { are_bought_with(trip.meals, meal, meals) }
  }

  claim every trip in result { trip.is_for_its_meals(supplies) }
  claim every trip in result {
    every errand in trip.errands { shopping.is_in_a_meal(meals, errand.need.ingredient) }
  }

  // She's never short on any trip, and never buys a spare package.
  claim buy_just_enough(result.flat_map(trip => trip.errands), supplies)

  var trips = List<Trip>(), home = Home { supplies }
  groups = grouped(meals)
  spec all = groups
  for at, own in take groups {
    invariant home.done == trips.flat_map(trip => trip.errands)
    invariant trips.size == at and every done, trip in trips { identical(trip.meals, all[done]) }
    invariant every trip in trips { trip.is_for_its_meals(supplies) }

    errands = home.shop_and_cook(shopping.needs(own))
    trips.push(Trip { title: own[0].trip, meals: own, errands })
  }

  trips
}

fn trip_name(meal: Meal) -> Name { Name.typed(meal.trip else "") }

// `own` is each of the meals that names the same trip as this one, in the menu's order.
spec fn are_bought_with(own: [Meal], meal: Meal, meals: [Meal]) -> Bool {
  identical(own, meals.filter(other => trip_name(other) == trip_name(meal)))
}

// Each trip's meals, with the trips in the order in which they're first named.
fn grouped(meals: [Meal]) -> List<List<Meal>> {
  claim every meal in meals {
    any own in result { are_bought_with(own, meal, meals) }
  }

  claim every own in result {
    any meal in meals { are_bought_with(own, meal, meals) }
  }

  meals.group_by(trip_name).values()
}

// What she has, as the holiday goes on. An ingredient that's had no errand yet isn't in `stocks`,
// and she has what its pantry says.
type Home {
  supplies: read Map<Name, Supply>,
  stocks: Map<Name, List<Amount>> = Map(),
  done: ProofOnly<List<Errand>> = proof_only([]),
}
  claim buy_just_enough(@done, @supplies)
  claim every ingredient: Name {
    supply_of(@supplies, ingredient).is_left_by(
      @stocks.get(ingredient) else supply_of(@supplies, ingredient).pantry,
      errands_for(ingredient, @done),
    )
  }

fn Home.shop_and_cook(edit self, purchases: [Purchase]) -> List<Errand> {
  claim identical(@supplies, old @supplies) and @done == old @done + result
  claim need_exactly(result, purchases, @supplies)

  var errands = List<Errand>()
  for used in purchases { errands.push(@run_errand(used)) }

  errands
}

fn Home.run_errand(edit self, used: Purchase) -> Errand {
  claim identical(@supplies, old @supplies) and @done == old @done + [result]
  claim supply_of(@supplies, used.ingredient).is_need(result.need, used)

  supply = @supplies.get(used.ingredient) else Supply {}
  edit stock = @stocks.get_or_insert(used.ingredient, supply.pantry)
  spec before = stock
  errand = supply.shop_and_cook(edit stock, used)
  proof carries_over(supply, errands_for(used.ingredient, @done), before, errand, stock)
  @done = proof_only(@done + [errand])
  errand
}
