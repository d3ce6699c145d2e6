// Reads the [Meal: NAME] sections.
import ../amount { Amount }
import ../household { Household, Kind }
import ../menu { Dish, Meal }
import ../name { Name }
import ../recipes { Cookbook, Line }
import ./lines
import ./outline { Row, Section }
import ./practice

pub fn read_meals(sections: [Section], household: Household, book: Cookbook) -> List<Meal> {
  has_trips = sections.any(section => section.rows.any(names_a_trip))
  var meals = List<Meal>()
  for section in sections {
    meal = read_meal(section, has_trips, household, book)
    if meals.any(other => other.name == meal.name) {
      fail section.heading.mistake("another meal has this name")
    }

    meals.push(meal)
  }

  meals
}

fn names_a_trip(row: Row) -> Bool {
  row.setting() is some(("trip", value)) and not value.is_empty()
}

fn read_meal(section: Section, has_trips: Bool, household: Household, book: Cookbook) -> Meal {
  var kinds = List<Kind>(), sizes = List<Amount>(), occasions = List<Name>(), trips = List<Text>()
  for row in section.rows {
    if row.text.starts_with("-") { continue }
    match row.setting() {
      some(("kind", value)) => kinds.push(
        Kind.from_name(value.lower_ascii()) else fail row.mistake("expected meat, dairy or pareve")
      )
      some(("serves", value)) => sizes.push(lines.read_servings(row, value))
      some(("occasion", value)) => for name in row.names(value) {
        occasions.push(practice.known_occasion(row, name, household))
      }
      some(("trip", "")) => fail row.mistake("a name is missing")
      some(("trip", value)) => trips.push(value)
      else => fail row.mistake(`expected "- dish", "kind:", "serves:", "occasion:" or "trip:"`)
    }
  }

  [kind] = kinds else fail section.heading.mistake(`a meal needs one "kind:"`)
  [serves] = sizes else fail section.heading.mistake(`a meal needs one "serves:"`)
  if has_trips and trips.size != 1 {
    fail section.heading.mistake(`if any meal has a trip, every meal needs just one "trip:"`)
  }

  var dishes = List<Dish>()
  for row in section.rows {
    dish = read_dish(row, row.text.strip_prefix("-") else continue, serves, book)
    if dishes.any(other => other.name == dish.name) {
      fail row.mistake("this dish is already in the meal")
    }

    dishes.push(dish)
  }

  Meal {
    name: Name.typed(section.title),
    title: section.title,
    kind,
    serves,
    occasions,
    trip: trips.pop(),
    dishes,
  }
}

fn read_dish(row: Row, text: Str, serves: Amount, book: Cookbook) -> Dish {
  var line = lines.read_line(row, text, book)
  recipe = book.recipes.get(line.item) else fail row.mistake("no recipe is named \"{line.item}\"")
  if not line.note.is_empty() { fail row.mistake("put each dish on a line of its own") }
  if line.amount is none and recipe.makes.is_servings() { line.amount = serves }
  amount = lines.measured(row, line, book).amount else panic("a recipe's line has an amount")
  Dish { name: line.item, amount, book }
}
