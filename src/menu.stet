// Meals and their dishes.
import ./amount { Amount }
import ./household { Kind }
import ./name { Name }
import ./recipes { Cookbook, Source }

// Each dish has a cookbook of its own, so that adapting it can't change any other dish.
pub data Dish { name: Name, amount: Amount, book: Cookbook }

pub data Meal {
  name: Name,
  title: Text,
  kind: Kind,
  serves: Amount,
  occasions: List<Name>,
  dishes: List<Dish>,
}

pub fn Dish.title(self) -> Text { @book.title(@name) }

// Every place where the meal gets an ingredient.
pub fn Meal.sources(self) -> List<Source> {
  var sources = List<Source>()
  for dish in @dishes { sources.append(dish.book.sources(dish.name)) }
  sources
}

pub fn Meal.dish(self, name: Name) -> read Dish {
  @dishes.first_where(dish => dish.name == name) else panic("the name is one of this meal's dishes")
}
