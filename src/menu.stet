// Meals and their dishes.
import ./amount { Amount }
import ./household { Kind }
import ./name { Name }
import ./recipes { Cookbook, Source }

// Each dish has a cookbook of its own, so that adapting it can't change any other dish.
pub data Dish { name: Name, amount: Amount, book: Cookbook }

pub data Meal {
  name: Name,
  title: Text,
  kind: Kind,
  serves: Amount,
  occasions: List<Name>,
  // The trip that it's bought on, as this meal spells it. Either every meal has one, or none does.
  trip: Text?,
  dishes: List<Dish>,
}

pub fn Dish.title(self) -> Text { @book.title(@name) }

pub spec fn Meal.has_ingredient(self, dish: Name, ingredient: Name) -> Bool {
  any each in @dishes {
    each.name == dish and each.book.has_ingredient(dish, ingredient)
  }
}

// Whether `sources` has every ingredient of every dish.
pub spec fn Meal.is_covered_by(self, sources: [Source]) -> Bool {
  every dish: Name {
    every ingredient: Name {
      if @has_ingredient(dish, ingredient) {
        any source in sources { source.dish == dish and source.ingredient == ingredient }
      }
    }
  }
}

// One of the meal's dishes really gets the source's ingredient by the source's path.
pub spec fn Meal.bears_out(self, source: Source) -> Bool {
  any dish in @dishes {
    dish.name == source.dish and dish.book.traces(source.path, source.dish, source.ingredient)
  }
}

// Every place where the meal gets an ingredient.
pub fn Meal.sources(self) -> List<Source> {
  claim @is_covered_by(result)
  claim every source in result { @bears_out(source) }

  var sources = List<Source>()
  for dish in @dishes { sources.append(dish.book.sources(dish.name)) }

  sources
}

pub fn Meal.dish(self, name: Name) -> read Dish {
  @dishes.first_where(dish => dish.name == name) else panic("the name is one of this meal's dishes")
}
