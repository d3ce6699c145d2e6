// Shares the shopping out among the trips to the store.
import ./menu { Meal }
import ./name { Name }
import ./shopping { Purchase }
import ./supply { Errand, Supply }

// One part of the shopping list. A kitchen that names no trips has just one, with no title.
pub data Trip { title: Text?, meals: List<Meal>, errands: List<Errand> }

// The trips, in the order in which she makes them. Each begins with what the one before left.
pub fn for_meals(meals: [Meal], supplies: Map<Name, Supply>) -> List<Trip> {
  var trips = List<Trip>(), at_home = copy supplies
  for own in take grouped(meals) {
    errands = shop_and_cook(edit at_home, shopping.list(own))
    trips.push(Trip { title: own[0].trip, meals: own, errands })
  }

  trips
}

// Each trip's meals, with the trips in the order in which they're first named.
fn grouped(meals: [Meal]) -> List<List<Meal>> {
  meals.group_by(meal => Name.typed(meal.trip else "")).values()
}

fn shop_and_cook(edit at_home: Map<Name, Supply>, purchases: [Purchase]) -> List<Errand> {
  var errands = List<Errand>()
  for used in purchases {
    edit supply = at_home.get_or_insert(used.ingredient, Supply {})
    errands.push(supply.shop_and_cook(used))
  }

  errands
}
