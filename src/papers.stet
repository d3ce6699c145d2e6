// The text of the adapted recipes and the shopping list.
import ./amount { Amount }
import ./batches { Batch, BatchId }
import ./cautions { Caution, Cautions, Proofreader }
import ./household { Kind }
import ./kitchen/lines { would_run_together }
import ./menu { Meal }
import ./name { Name }
import ./plan { Plan }
import ./recipes { Line }
import ./shopping { Purchase }
import ./supply { Errand, Package, Supply }
import ./trips { Trip }
import ./wording

// Only `finish` makes one, so these can't be written while a question is open.
pub type Papers { pub readonly recipes: Text, pub readonly shopping_list: Text }

spec fn serves(kind: Kind, meal: Meal, plan: Plan) -> Bool {
  any dish: Name {
    any ingredient: Name {
      meal.has_ingredient(dish, ingredient) and plan.labels.get(ingredient)?.kind == kind
    }
  }
}

spec fn takes(kind: Kind, cooked: Map<BatchId, Batch>, plan: Plan) -> Bool {
  any ingredient: Name {
    batches.buys(cooked, ingredient) and plan.labels.get(ingredient)?.kind == kind
  }
}

pub fn finish(plan: Plan) -> Papers? {
  claim (result is not none) == plan.questions().is_empty()
  claim (result is not none) == every meal in plan.meals { plan.is_settled(meal) }

  // Whatever the meal is called, and whatever the customs, meat never meets dairy.
  claim if result is not none {
    every meal in plan.meals {
      not (serves(:meat, meal, plan) and serves(:dairy, meal, plan))
    }
  }

  // The same goes for the batches that are written out.
  claim if result is not none {
    every meal in plan.meals {
      if batches.of_meal(meal) returns cooked {
        not (takes(:meat, cooked, plan) and takes(:dairy, cooked, plan))
      }
    }
  }

  // All that the meals need has a label, and so has every row of the list that's written.
  claim if result is not none and shopping.needs(plan.meals) returns purchases {
    every purchase in purchases { plan.labels.has(purchase.ingredient) }
  }

  claim if result is not none and trips.for_meals(plan.meals, plan.kitchen.supplies) returns parts {
    every trip in parts {
      every errand in trip.errands { plan.labels.has(errand.need.ingredient) }
    }
  }

  if not plan.questions().is_empty() { return none }
  Papers { recipes: recipes_text(plan), shopping_list: shopping_text(plan) }
}

pub fn recipes_text(plan: Plan) -> Text {
  var pages = List<Text>()
  for at, meal in plan.meals { pages.push(meal_page(meal, plan.kitchen.meals[at], plan)) }
  pages.join("\n\n")
}

pub fn meal_heading(meal: Meal) -> Text {
  "{meal.title}, a {meal.kind.name} meal for {meal.serves.quantity.text()}"
}

fn meal_page(meal: Meal, as_planned: Meal, plan: Plan) -> Text {
  var text = underlined(meal_heading(meal), "=")
  for dish in as_planned.dishes {
    if not meal.dishes.any(kept => kept.name == dish.name) { text.add("Dropped: {dish.title()}\n") }
  }

  all = batches.of_meal(meal)
  proofreader = Proofreader(meal, plan)
  for id, batch in all {
    text.add("\n{batch_text(id, batch, all, proofreader.cautions(batch), plan)}")
  }

  text
}

fn batch_text(
  id: BatchId,
  batch: Batch,
  all: Map<BatchId, Batch>,
  cautions: Cautions,
  plan: Plan,
) -> Text {
  var text = underlined(batch_title(id, all), "-")
  text.add("Makes {batch.amount.text()}")
  if batch.dishes != [id.recipe] and id.only_for is none {
    titles = batch.dishes.map(dish => dish_title(dish, all))
    text.add(", for {titles.join(" and ")}")
  }

  text.add("\n")
  for at, portion in batch.portions {
    title = portion.made_in.map(inner => batch_title(inner, all)) else "{portion.line.item}"
    text.add("- {line_text(portion.line, title, plan)}\n{cautions_text(cautions.lines[at], plan)}")
  }

  for at, step in batch.recipe.method {
    text.add("{at + 1}. {step}\n{cautions_text(cautions.steps[at], plan)}")
  }

  text
}

fn cautions_text(cautions: [Caution], plan: Plan) -> Text {
  cautions.map(caution => "  ! Mentions {wording.caution(caution, plan)}\n").join("")
}

fn dish_title(dish: Name, all: Map<BatchId, Batch>) -> Text {
  batch = all.get(BatchId { recipe: dish, only_for: dish })
    else all.get(BatchId { recipe: dish, only_for: none })
    else panic("every dish has a batch")
  batch.recipe.title
}

fn batch_title(id: BatchId, all: Map<BatchId, Batch>) -> Text {
  title = all[id].recipe.title
  dish = id.only_for else return title
  if dish != id.recipe {
    return "{title} (separate batch for {dish_title(dish, all)})"
  }

  // A dish's own batch only has to be told apart if another dish uses the same recipe.
  has_twin = all.any((other, _) => other != id and other.recipe == id.recipe)
  if has_twin { "{title} (separate batch)" } else { title }
}

// As in "3 tbsp oil", or "some salt" if it has no amount.
pub fn measured_text(line: Line, title: Str) -> Text {
  line.amount.map(amount => with_name(amount.text(), title)) else "some {title}"
}

// "Of" keeps them apart if need be, as in "2 lb of 4 oz steaks".
fn with_name(amount: Str, name: Str) -> Text {
  if would_run_together(amount, name) { "{amount} of {name}" } else { "{amount} {name}" }
}

fn line_text(line: Line, title: Str, plan: Plan) -> Text {
  text = with_note(measured_text(line, title), line.note)
  original = line.instead_of else return text
  "{text} (instead of {with_note(wording.title(original.item, plan), original.note)})"
}

fn with_note(text: Str, note: Str) -> Text {
  if note.is_empty() { text } else { "{text}, {note}" }
}

pub fn shopping_text(plan: Plan) -> Text {
  trips.for_meals(plan.meals, plan.kitchen.supplies).map(trip => trip_text(trip, plan)).join("\n")
}

fn trip_text(trip: Trip, plan: Plan) -> Text {
  var in_aisles = Map<Kind?, List<Text>>(), at_home = List<Text>()
  for errand in trip.errands {
    ingredient = errand.need.ingredient
    supply = plan.kitchen.supplies.get(ingredient) else Supply {}
    kind = plan.labels.get(ingredient)?.kind
    if errand.buy.is_nothing() and kind is not none {
      at_home.push("{ingredient}: {need_and_have(errand, supply)}")
    } else {
      in_aisles.get_or_insert(kind, []).push(errand_text(errand, supply))
    }
  }

  var text = trip_heading(trip)
  for (heading, kind) in aisles { text.add(list_section(heading, in_aisles.get(kind) else [])) }
  text + list_section("Already at home", at_home)
}

fn trip_heading(trip: Trip) -> Text {
  title = trip.title else return underlined("Shopping list", "=")
  meals = trip.meals.map(meal => meal.title).join(" and ")
  underlined("Shopping list: {title}", "=") + "For {meals}\n"
}

// Only a draft on the screen can have the last of these.
const aisles: List<(Text, Kind?)> = [
  ("Meat", :meat),
  ("Dairy", :dairy),
  ("Pareve", :pareve),
  ("Not labeled yet", none),
]

fn list_section(heading: Str, rows: [Text]) -> Text {
  if rows.is_empty() { "" } else { "\n{underlined(heading, "-")}{rows.join("\n")}\n" }
}

fn errand_text(errand: Errand, supply: Supply) -> Text {
  buy = if errand.buy.is_nothing() { "nothing" } else { purchase_text(errand.buy, supply.package) }
  row = "[ ] {errand.need.ingredient}: {buy}"
  is_explained = supply.is_plenty or not supply.pantry.is_empty() or supply.package is not none
  if is_explained { "{row} ({need_and_have(errand, supply)})" } else { row }
}

// As in "need 10 oz, have 4 oz".
fn need_and_have(errand: Errand, supply: Supply) -> Text {
  need = "need {purchase_text(errand.need)}"
  if supply.is_plenty { return "{need}, have plenty" }
  have = Purchase { ingredient: errand.need.ingredient, amounts: errand.have }
  if have.is_nothing() { need } else { "{need}, have {purchase_text(have)}" }
}

fn purchase_text(purchase: Purchase, package: Package? = none) -> Text {
  // A count says what it counts if there's another total, or "2 + 1/2 cup" would be misread.
  var parts = purchase.amounts.map(amount => {
    is_named = amount.measure is :count and purchase.amounts.size > 1
    (times, size) = in_packages(amount, package) else ("", amount.text())
    times + if is_named { with_name(size, "{purchase.ingredient}") } else { size }
  })

  if purchase.is_as_needed {
    parts.push(if parts.is_empty() { "as needed" } else { "more as needed" })
  }

  parts.join(" + ")
}

// As in ("2 × ", "1 lb"). It's none if the amount is written plainly.
fn in_packages(amount: Amount, package: Package?) -> (Text, Text)? {
  sold = try package
  if sold.size.is_one_thing() { return none }
  ("{(try amount.over(sold.size)).text()} × ", sold.wording)
}

fn underlined(title: Str, stroke: Str) -> Text { "{title}\n{stroke.repeat(title.char_count())}\n" }
