// The cook's substitutions, and making one in a meal.
import ./amount { Amount }
import ./equivalents { Equivalents }
import ./fraction { Ratio, ratio_product, ratio_quotient }
import ./menu { Dish, Meal }
import ./name { Name }
import ./recipes { Cookbook, Line, Original, Recipe }

// The `parts` together stand in for `target`. If it has no amount, there's one part, which takes
// its place measure for measure. Any of them may be a recipe.
pub data Substitution {
  wording: Text,
  target: Line,
  parts: List<Line>,
  // The target's, by which a line in another measure can be replaced too.
  equivalents: Equivalents = Equivalents {},
}

// One recipe, as it's made for one dish.
pub data Place { dish: Name, recipe: Name }

pub table Refusal | message: Str {
  not_there       | "what it refers to is no longer there"
  units_differ    | "its units don't convert to the recipe's"
  needs_amount    | "the line needs an amount, since the substitute uses a recipe"
  contains_itself | "it contains the very thing that it replaces"
}

// The line is about the target, and every part can be given an amount that suits it.
spec fn Substitution.applies_to(self, line: Line, book: Cookbook) -> Bool {
  line.item == @target.item and every part in @parts { @has_measure(part, line, book) }
}

spec fn Substitution.has_measure(self, part: Line, line: Line, book: Cookbook) -> Bool {
  match (line.amount, @target.amount, part.amount) {
    (none, _, _) => not book.recipes.has(part.item)
    (some(used), some(per), some(each)) =>
      @equivalents.links(used.measure, per.measure) and book.can_measure(part.item, each.measure)
    (some(used), _, _) => book.can_measure(part.item, used.measure)
  }
}

// What `each` comes to when `per` becomes `used`, once that's in the same measure.
spec fn Substitution.share(self, each: Amount, per: Amount, used: Amount) -> Ratio {
  factor = ratio_quotient(@equivalents.worth(used, per.measure), per.quantity.ratio())
  ratio_product(each.quantity.ratio(), factor)
}

// The substitute is to the part as the line is to the target, or else measure for measure.
spec fn Substitution.is_in_ratio(
  self,
  substitute: Line,
  part: Line,
  line: Line,
  book: Cookbook,
) -> Bool {
  substitute.item == part.item and match (line.amount, @target.amount, part.amount) {
    (none, _, _) => substitute.amount is none
    (some(used), some(per), some(each)) =>
      book.asks_for(substitute, @share(each, per, used), each.measure)
    (some(used), _, _) => book.asks_for(substitute, used.quantity.ratio(), used.measure)
  }
}

// There's a substitute for each part, in order.
spec fn Substitution.stands_in(self, substitutes: [Line], line: Line, book: Cookbook) -> Bool {
  substitutes.size == @parts.size
    and every at, part in @parts { @is_in_ratio(substitutes[at], part, line, book) }
}

// Returns the lines that stand in for `line`, rescaled to its amount. It returns none if the line
// is about something else, the units don't convert, or a recipe would be left with no amount.
pub fn Substitution.replacement(self, line: Line, book: Cookbook) -> List<Line>? {
  claim (result is not none) == @applies_to(line, book)
  claim if result is some(substitutes) { @stands_in(substitutes, line, book) }

  // It never makes up an amount that the cook didn't give, or loses one that she did.
  claim if result is some(substitutes) {
    every each in substitutes { (each.amount is none) == (line.amount is none) }
  }

  // A line with no amount can have ingredients for substitutes, but no recipe.
  claim if line.item == @target.item and line.amount is none {
    (result is none) == any part in @parts { book.recipes.has(part.item) }
  }

  if line.item != @target.item { return none }
  instead_of = line.instead_of else Original { item: line.item, note: line.note }
  var lines = List<Line>()
  for part in @parts { lines.push(try @substitute(part, line, instead_of, book)) }

  lines
}

fn Substitution.substitute(
  self,
  part: Line,
  line: Line,
  instead_of: Original,
  book: Cookbook,
) -> Line? {
  claim (result is not none) == @has_measure(part, line, book)
  claim if result is some(found) { @is_in_ratio(found, part, line, book) }

  (some(used), some(per), some(each)) = (line.amount, @target.amount, part.amount)
    else return book.measured(Line { item: part.item, amount: line.amount, instead_of })
  converted = try @equivalents.convert(used, per.measure)
  amount = try each.rescaled(per, converted)
  spec scaled = amount
  wanted = Line { item: part.item, amount, instead_of }
  found = try book.measured(wanted)
  proof recipes.asks_for_the_same(book, found, scaled, @share(each, per, used))
  found
}

// `after` is `before`, with each line that this applies to replaced where it stands.
spec fn Substitution.turns(self, before: [Line], after: [Line], book: Cookbook) -> Bool {
  line = before.last() else return after.is_empty()
  is_replaced = @applies_to(line, book)
  start = after.size - if is_replaced { @parts.size } else { 1 }
  start >= 0
    and @turns(before[..before.size - 1], after[..start], book)
    and if is_replaced { @stands_in(after[start..], line, book) } else { after[start] == line }
}

// Each line was there before, or stands in for one that had an amount just if it has one itself.
spec fn Substitution.makes_nothing_up(self, before: [Line], after: [Line]) -> Bool {
  every line in after {
    before.has(line) or any was in before {
      was.item == @target.item and (was.amount is none) == (line.amount is none)
    }
  }
}

// The substitution has been made in this recipe, which keeps its yield, its title and its steps.
spec fn Substitution.is_made_in(self, before: Recipe, after: Recipe, book: Cookbook) -> Bool {
  @turns(before.lines, after.lines, book)
    and @makes_nothing_up(before.lines, after.lines)
    and after.makes == before.makes
    and after.title == before.title
    and after.method == before.method
}

// It has been made in every recipe of the dish, and nothing has been added.
spec fn Substitution.is_made_all_through(self, before: Cookbook, after: Cookbook) -> Bool {
  every name: Name {
    match before.recipes.get(name) {
      some(was) => after.recipes.get(name) is some(now) and @is_made_in(was, now, before)
      none => not after.recipes.has(name)
    }
  }
}

// It has been made in a separate batch of this recipe, and the dish's other recipes are as they
// were.
spec fn Substitution.is_made_only_in(
  self,
  recipe: Name,
  before: Cookbook,
  after: Cookbook,
) -> Bool {
  before.recipes.get(recipe) is some(was)
    and after.recipes.get(recipe) is some(now)
    and @is_made_in(was, now, before)
    and now.is_separate
    and every other: Name {
      other == recipe or after.recipes.get(other) == before.recipes.get(other)
    }
}

// The meals differ only in their dishes' recipes.
spec fn has_same_menu(before: Meal, after: Meal) -> Bool {
  identical(after, Meal { ..before, dishes: after.dishes })
    and after.dishes.size == before.dishes.size
    and every at, dish in before.dishes {
      after.dishes[at].name == dish.name and after.dishes[at].amount == dish.amount
    }
}

pub spec fn Substitution.is_made_throughout(self, before: Meal, after: Meal) -> Bool {
  has_same_menu(before, after)
    and every at, dish in before.dishes { @is_made_all_through(dish.book, after.dishes[at].book) }
}

pub spec fn Substitution.is_made_only_at(self, place: Place, before: Meal, after: Meal) -> Bool {
  has_same_menu(before, after)
    and before.dishes.find_where(dish => dish.name == place.dish) is some(at)
    and @is_made_only_in(place.recipe, before.dishes[at].book, after.dishes[at].book)
    and every other, dish in before.dishes { other == at or identical(after.dishes[other], dish) }
}

// Makes the substitution in every line of the meal whose amount allows it.
pub fn Substitution.throughout(self, meal: Meal) -> Meal {
  claim if succeeds { @is_made_throughout(meal, result) }

  var dishes = List<Dish>(), is_used = false
  for at, dish in meal.dishes {
    invariant dishes.size == at
    invariant every done, was in meal.dishes[..at] {
      dishes[done].name == was.name
        and dishes[done].amount == was.amount
        and @is_made_all_through(was.book, dishes[done].book)
    }

    @check_is_finite(dish.book)
    (book, changed) = @all_through(dish.book)
    contents = dish.book.contents(dish.name)
    if changed.any(name => contents.has(name)) { is_used = true }
    dishes.push(Dish { name: dish.name, amount: dish.amount, book })
  }

  if not is_used { fail Refusal.not_there }
  Meal { ..meal, dishes }
}

// Also returns the recipes that changed. They include those that the dish doesn't use, since a
// later substitute may bring one in.
fn Substitution.all_through(self, book: Cookbook) -> (Cookbook, List<Name>) {
  claim @is_made_all_through(book, result.0)

  var adapted = copy book, names = List<Name>()
  for name, recipe in book.recipes {
    invariant every each: Name {
      if book.recipes.get(each) is some(was) and not _rest.has(each) {
        adapted.recipes.get(each) is some(now) and @is_made_in(was, now, book)
      } else {
        identical(adapted.recipes.get(each), book.recipes.get(each))
      }
    }

    changed = @changed(recipe, book) else continue
    adapted.recipes[name] = Frozen.of(changed)
    names.push(name)
  }

  (adapted, names)
}

// Makes the substitution in a separate batch of one recipe, for one dish.
pub fn Substitution.only_at(self, place: Place, meal: Meal) -> Meal {
  claim if succeeds { @is_made_only_at(place, meal, result) }

  at = meal.dishes.find_where(dish => dish.name == place.dish) else fail Refusal.not_there
  book = meal.dishes[at].book
  @check_is_finite(book)
  if not book.contents(place.dish).has(place.recipe) { fail Refusal.not_there }
  recipe = book.recipes.get(place.recipe) else fail Refusal.not_there
  changed = @changed(recipe, book) else fail Refusal.not_there
  var adapted = copy meal
  adapted.dishes[at].book.recipes[place.recipe] = Frozen.of(Recipe { ..changed, is_separate: true })
  adapted
}

// A recipe could only come to contain itself through a substitute that contains the target.
fn Substitution.check_is_finite(self, book: Cookbook) {
  if @parts.any(part => book.contents(part.item).has(@target.item)) { fail Refusal.contains_itself }
}

// It's none if no line of the recipe is replaced.
fn Substitution.changed(self, recipe: Recipe, book: Cookbook) -> Recipe? {
  claim (result is none) == every line in recipe.lines { not @applies_to(line, book) }
  claim @is_made_in(recipe, result else recipe, book)

  if recipe.lines.all(line => @replacement(line, book) is none) {
    proof idle_changes_nothing(self, recipe.lines, book)
    return none
  }

  var lines = List<Line>()
  for line in recipe.lines { lines.append(@replacement(line, book) else [line]) }

  Recipe { ..recipe, lines }
}

proof fn idle_changes_nothing(substitution: Substitution, lines: [Line], book: Cookbook) {
  require every line in lines { not substitution.applies_to(line, book) }
  claim substitution.turns(lines, lines, book)
}
