// The cook's substitutions, and making one in a meal.
import ./menu { Dish, Meal }
import ./name { Name }
import ./recipes { Cookbook, Line }

// The `parts` together stand in for `target`. If it has no amount, there's one part, which takes
// its place measure for measure. Any of them may be a recipe.
pub data Substitution { wording: Text, target: Line, parts: List<Line> }

// One recipe, as it's made for one dish.
pub data Place { dish: Name, recipe: Name }

pub table Refusal | message: Str {
  not_there       | "what it refers to is no longer there"
  units_differ    | "its units don't convert to the recipe's"
  needs_amount    | "the line needs an amount, since the substitute uses a recipe"
  contains_itself | "it contains the very thing that it replaces"
}

// The line is about the target, and every part can be given an amount that suits it.
spec fn Substitution.applies_to(self, line: Line, book: Cookbook) -> Bool {
  line.item == @target.item and every part in @parts { @has_measure(part, line, book) }
}

spec fn Substitution.has_measure(self, part: Line, line: Line, book: Cookbook) -> Bool {
  match (line.amount, @target.amount, part.amount) {
    (none, _, _) => not book.recipes.has(part.item)
    (some(used), some(per), some(each)) =>
      used.measure == per.measure and book.can_measure(part.item, each.measure)
    (some(used), _, _) => book.can_measure(part.item, used.measure)
  }
}

// The substitute is to the part as the line is to the target, or else measure for measure.
spec fn Substitution.is_in_ratio(
  self,
  substitute: Line,
  part: Line,
  line: Line,
  book: Cookbook,
) -> Bool {
  substitute.item == part.item and match (line.amount, @target.amount, part.amount) {
    (none, _, _) => substitute.amount is none
    (some(used), some(per), some(each)) =>
      book.asks_for(substitute, each.in_proportion(per, used), each.measure)
    (some(used), _, _) => book.asks_for(substitute, used.quantity.ratio(), used.measure)
  }
}

// There's a substitute for each part, in order.
spec fn Substitution.stands_in(self, substitutes: [Line], line: Line, book: Cookbook) -> Bool {
  substitutes.size == @parts.size
    and every at, part in @parts { @is_in_ratio(substitutes[at], part, line, book) }
}

// Returns the lines that stand in for `line`, rescaled to its amount. It returns none if the line
// is about something else, the units don't convert, or a recipe would be left with no amount.
pub fn Substitution.replacement(self, line: Line, book: Cookbook) -> List<Line>? {
  claim (result is not none) == @applies_to(line, book)
  claim if result is some(substitutes) { @stands_in(substitutes, line, book) }

  // It never makes up an amount that the cook didn't give, or loses one that she did.
  claim if result is some(substitutes) {
    every each in substitutes { (each.amount is none) == (line.amount is none) }
  }

  // A line with no amount can have ingredients for substitutes, but no recipe.
  claim if line.item == @target.item and line.amount is none {
    (result is none) == any part in @parts { book.recipes.has(part.item) }
  }

  if line.item != @target.item { return none }
  note = if line.note.is_empty() { "" } else { ", {line.note}" }
  instead_of = line.instead_of else "{book.title(line.item)}{note}"
  var lines = List<Line>()
  for at, part in @parts {
    invariant lines.size == at
    invariant every done in @parts[..at] { @has_measure(done, line, book) }
    invariant every done in 0..at { @is_in_ratio(lines[done], @parts[done], line, book) }

    lines.push(try @substitute(part, line, instead_of, book))
  }

  lines
}

fn Substitution.substitute(self, part: Line, line: Line, instead_of: Str, book: Cookbook) -> Line? {
  claim (result is not none) == @has_measure(part, line, book)
  claim if result is some(found) { @is_in_ratio(found, part, line, book) }

  (some(used), some(per), some(each)) = (line.amount, @target.amount, part.amount)
    else return book.measured(Line { item: part.item, amount: line.amount, instead_of })
  amount = try each.rescaled(per, used)
  spec scaled = amount
  wanted = Line { item: part.item, amount, instead_of }
  found = try book.measured(wanted)
  proof recipes.asks_for_the_same(book, found, scaled, each.in_proportion(per, used))
  found
}

// Makes the substitution in every line of the meal whose amount allows it.
pub fn Substitution.throughout(self, meal: Meal) -> Meal {
  var adapted = copy meal, is_used = false
  for edit dish in adapted.dishes {
    @check_is_finite(dish.book)
    contents = dish.book.contents(dish.name)

    // This includes recipes that the dish doesn't use, since a later substitute may bring one in.
    for recipe in dish.book.recipes.keys() {
      if @change(edit dish.book, recipe, false) and contents.has(recipe) { is_used = true }
    }
  }

  if not is_used { fail Refusal.not_there }
  adapted
}

// Makes the substitution in a separate batch of one recipe, for one dish.
pub fn Substitution.only_at(self, place: Place, meal: Meal) -> Meal {
  var adapted = copy meal
  edit dish =
    adapted.dishes.first_where(dish => dish.name == place.dish) else fail Refusal.not_there
  @check_is_finite(dish.book)
  if not dish.book.contents(dish.name).has(place.recipe) { fail Refusal.not_there }
  if not @change(edit dish.book, place.recipe, true) { fail Refusal.not_there }
  adapted
}

// A recipe could only come to contain itself through a substitute that contains the target.
fn Substitution.check_is_finite(self, book: Cookbook) {
  if @parts.any(part => book.contents(part.item).has(@target.item)) { fail Refusal.contains_itself }
}

// Returns whether any line of the recipe was replaced.
fn Substitution.change(self, edit book: Cookbook, name: Name, is_separate: Bool) -> Bool {
  recipe = book.recipes.get(name) else return false
  if recipe.lines.all(line => @replacement(line, book) is none) { return false }
  var changed = copy recipe.value
  changed.lines = recipe.lines.flat_map(line => @replacement(line, book) else [line])
  if is_separate { changed.is_separate = true }
  book.recipes[name] = Frozen.of(changed)
  true
}
