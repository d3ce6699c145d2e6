// Compares the whole program, from a kitchen's text to the two texts that it writes, with a plain
// model.
//
// The model follows every path through every dish, one at a time, and counts in whole numbers. It
// shares nothing with the code that it checks.
import ./clashes { Question }
import ./kitchen { Kitchen }
import ./name { Name }
import ./offers
import ./plan { Answer, Decision, Drop, Plan }
import ./household { Label }
import ./model/exact { Exact, Tally, Unit, add }
import ./model/pages { Cooking }
import ./papers

type Food = beef | butter | cod | rice | oil | mystery
type Level = Int where 0 <= it <= 3
type Count = Int where 1 <= it <= 3
type Course = meat | dairy | pareve

// A recipe may use those at higher levels. Every recipe has some oil too.
type Entry = food(Level, Food, Count) | inner(Level, Level, Count)
type Entries = List<Entry> where it.size <= 10
data Sitting { course: Course, is_passover: Bool, dishes: [Bool; 4] }
data Practice { no_rice_on_passover: Bool, no_cod_in_meat_dish: Bool, no_cod_at_dairy_meal: Bool }
data World { entries: Entries, makes: [Count; 4], sittings: [Sitting; 2], practice: Practice }

// Three of the substitute stand in for two of the original.
const substitutes = [
  (Food.butter, Food.oil),
  (Food.butter, Food.rice),
  (Food.beef, Food.cod),
  (Food.cod, Food.mystery),
  (Food.rice, Food.butter),
  (Food.mystery, Food.oil),
]

fn wording(original: Food, substitute: Food) -> Text { "2 {original.name} = 3 {substitute.name}" }

fn World.text(self) -> Text {
  var text = "[Household]\ntags: fish, kitniyot\noccasions: Passover\n"
  if @practice.no_rice_on_passover { text.add("no kitniyot on Passover\n") }
  if @practice.no_cod_in_meat_dish { text.add("no fish with meat in a dish\n") }
  if @practice.no_cod_at_dairy_meal { text.add("no fish with dairy at a meal\n") }
  text.add("[Labels]\nbeef: meat\nbutter: dairy\ncod: pareve, fish\nrice: pareve, kitniyot\n")
  text.add("oil: pareve\n[Substitutions]\n")
  for (original, substitute) in substitutes { text.add("{wording(original, substitute)}\n") }
  for level in 0..4 {
    text.add("[Recipe: r{level}]\nserves: {@makes[level]}\n- 1 oil\n")
    for entry in @entries {
      match entry {
        :food(at, food, count) if at == level => text.add("- {count} {food.name}\n")
        :inner(at, inner, count) if at == level and inner > at =>
          text.add("- {count} servings r{inner}\n")
        else => {}
      }
    }
  }

  for at, sitting in @sittings {
    text.add("[Meal: m{at}]\nkind: {sitting.course.name}\nserves: 5\n")
    if sitting.is_passover { text.add("occasion: Passover\n") }
    for level, is_served in sitting.dishes {
      if is_served { text.add("- r{level}\n") }
    }
  }

  text
}

// Amounts are counted in parts this small, so four recipes and eight substitutions divide evenly.
const parts_in_one = 6 * 6 * 6 * 6 * 256

// One ingredient at the end of one path. `host` is the recipe that lists it.
data Leaf { meal: Int, dish: Int, host: Int, food: Food, parts: Int }

fn World.leaves_under(self, meal: Int, dish: Int, host: Int, servings: Int) -> List<Leaf> {
  batch = servings / @makes[host]
  var leaves: List<Leaf> = [Leaf { meal, dish, host, food: :oil, parts: batch }]
  for entry in @entries {
    match entry {
      :food(at, food, count) if at == host =>
        leaves.push(Leaf { meal, dish, host, food, parts: batch * count })
      :inner(at, inner, count) if at == host and inner > at =>
        leaves.append(@leaves_under(meal, dish, inner, batch * count))
      else => {}
    }
  }

  leaves
}

fn World.leaves(self) -> List<Leaf> {
  var leaves = List<Leaf>()
  for meal, sitting in @sittings {
    for dish, is_served in sitting.dishes {
      if is_served {
        leaves.append(@leaves_under(meal, dish, dish, 5 * parts_in_one))
      }
    }
  }

  leaves
}

// The only answer that's ever given for the mystery is that it's pareve.
fn World.is_asked(self, leaf: Leaf, leaves: [Leaf], is_mystery_known: Bool) -> Bool {
  sitting = @sittings[leaf.meal]
  beside = leaves.filter(other => other.meal == leaf.meal)
  match leaf.food {
    :beef => sitting.course != :meat
    :butter => sitting.course != :dairy
    :cod => (@practice.no_cod_in_meat_dish
        and beside.any(other => other.food is :beef and other.dish == leaf.dish))
      or (@practice.no_cod_at_dairy_meal and beside.any(other => other.food is :butter))
    :rice => @practice.no_rice_on_passover and sitting.is_passover
    :oil => false
    :mystery => not is_mystery_known
  }
}

fn Leaf.place(self) -> Text { "m{@meal} r{@dish} r{@host} {@food.name}" }

fn place_of(question: Question) -> Text {
  source = question.source
  "{question.meal} {source.dish} {source.path[source.path.size - 1]} {source.ingredient}"
}

fn expect_agreement(plan: Plan, world: World, leaves: [Leaf], is_mystery_known: Bool) {
  asked = leaves.filter(leaf => world.is_asked(leaf, leaves, is_mystery_known))
  expect plan.questions().map(place_of).sorted()
    == Set.of(asked.map(leaf => leaf.place())).keys().sorted()

  written = pages.read_recipes(papers.recipes_text(plan))
  expect pages.read_list(papers.shopping_text(plan)) == pages.ingredients(written)

  // Cooking each dish from what's written takes just the model's ingredients.
  var expected = Tally(), cooked = Tally()
  for leaf in leaves {
    add(edit expected, leaf.place(), Unit.count.of(Exact(leaf.parts, parts_in_one)))
  }

  for meal, page in written {
    var cooking = Cooking { page }
    for dish in Set.of(leaves.filter(leaf => leaf.meal == meal).map(leaf => leaf.dish)) {
      for used in cooking.serve("r{dish}", Unit.serving.of(Exact(5))) {
        host = used.titles[used.titles.size - 1].cut(' ').0
        add(edit cooked, "m{meal} r{dish} {host} {used.line.what}", used.line.quantity)
      }
    }

    cooking.expect_all_used()
  }

  expect cooked == expected
}

type Action = substitute | separate_batch | drop | label
data Step { question: u8, action: Action, offer: u8 }
type Steps = List<Step> where it.size <= 8

test "the queue and what's written agree with the model" (world: World, steps: Steps) {
  var plan = Plan(Frozen.of(Kitchen.parse(world.text()))), leaves = world.leaves()
  var is_mystery_known = false
  expect_agreement(plan, world, leaves, is_mystery_known)
  for step in steps {
    queue = plan.questions()
    if queue.is_empty() { break }
    question = queue[step.question % queue.size]
    culprit =
      copy leaves.first_where(leaf => leaf.place() == place_of(question)) else panic("they agree")
    match step.action {
      :substitute | :separate_batch => {
        is_separate = step.action is :separate_batch
        choices = offers.for_question(
          plan,
          question,
          if is_separate { :separate_batch } else { :whole_meal },
        )
        offer = choices[step.offer % choices.size]
        :possible(effect) = offer.outcome else panic("every substitute here can be made")
        plan.decide(effect.decision)
        (_, substitute) = substitutes.first_where(((a, b)) => wording(a, b) == offer.wording)
          else panic("it's listed")
        for edit leaf in leaves {
          is_reached = if is_separate {
            leaf.place() == culprit.place()
          } else {
            leaf.meal == culprit.meal
          }

          if is_reached and leaf.food == culprit.food {
            leaf = Leaf { ..leaf, food: substitute, parts: leaf.parts / 2 * 3 }
          }
        }
      }
      :drop => {
        plan.decide(:drop(Drop { meal: question.meal, dish: question.source.dish }))
        leaves.retain(leaf => leaf.meal != culprit.meal or leaf.dish != culprit.dish)
      }
      :label => if culprit.food is :mystery {
        asked_about = ["fish", "kitniyot"].map(Name.typed)
        plan.decide(:label(Answer {
          ingredient: Name.typed("mystery"),
          label: Label { kind: :pareve },
          asked_about,
        }))

        is_mystery_known = true
      }
    }

    expect_agreement(plan, world, leaves, is_mystery_known)
  }

  // Coming back to it later gives the same plan.
  expect Plan(plan.kitchen, plan.decisions) == plan
}
