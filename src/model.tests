// Compares the whole program, from a kitchen's text to the two texts that it writes, with the plain
// model in model/.
import random { Rng }
import ./clashes { Question }
import ./household { Label }
import ./kitchen { Kitchen }
import ./model/exact { Exact, Tally, add }
import ./model/pages { Card, Cooking, Page }
import ./model/story { Choice, Leaf, Plate, Story }
import ./model/trip
import ./model/world { Item, Level, Need, Rule, Sitting, World, one_of, rules, sentence }
import ./name { Name }
import ./offers { Reach }
import ./papers
import ./plan { Answer, Decision, Drop, Plan, SeparateBatch, Swap }
import ./substitution { Place }
import ./wording

// The 2 of "r2", or the 1 of "m1".
fn number_of(name: Name) -> Level { Level("{name}"[1..].to_int() else panic("it has a number")) }

fn place_of(question: Question) -> Text {
  source = question.source
  "{question.meal} {source.dish} {source.path[source.path.size - 1]} {source.ingredient}"
}

fn expect_same_queue(plan: Plan, story: Story) {
  var expected = Set<Text>(), asked = List<Leaf>()
  for meal in 0..2 {
    foods = story.foods(meal)
    for leaf in foods {
      problem = story.problem(leaf, foods) else continue
      expected.add("{leaf.place()}: {problem}")
      asked.push(leaf)
    }
  }

  queue = plan.questions()
  expect queue.map(each => "{place_of(each)}: {wording.problem(each, plan)}").sorted()
    == expected.keys().sorted()
  expect (papers.finish(plan) is none) == (expected.size > 0)

  // Each question has one of the shortest paths to its place.
  for question in queue {
    paths = asked.filter(leaf => leaf.place() == place_of(question)).map(leaf => leaf.path)
    path = question.source.path.map(number_of)
    expect paths.has(path) and paths.all(other => other.size >= path.size)
  }
}

fn expect_same_papers(plan: Plan, story: Story) {
  (recipes, list) = (papers.recipes_text(plan), papers.shopping_text(plan))
  if papers.finish(plan) is some(finished) {
    expect finished.recipes == recipes and finished.shopping_list == list
  }

  written = pages.read_recipes(recipes)
  expect written.size == 2
  expect_list_covers(list, written, story.world.sittings, story)

  // Cooking each dish from what's written takes just the model's ingredients.
  var expected = Tally(), cooked = Tally()
  for meal, page in written {
    for leaf in story.foods(meal) { add(edit expected, leaf.place(), leaf.need.quantity) }
    var cooking = Cooking { page }, users = Map<Text, List<Plate>>()
    for plate in story.plates(meal) {
      for used in cooking.serve("r{plate.dish}", story.world.served(meal, plate.dish)) {
        host = used.titles[used.titles.size - 1].cut(' ').0
        add(edit cooked, "m{meal} r{plate.dish} {host} {used.line.what}", used.line.quantity)
        for title in used.titles { users.get_or_insert(title, []).push_unique(plate) }
      }
    }

    cooking.expect_all_used()
    for title, card in page { expect_cautions(title, card, users[title], story) }
  }

  expect cooked == expected
}

// Each trip's part has one row for each ingredient of its meals' pages, and no other.
fn expect_list_covers(list: Str, written: [Page], sittings: [Sitting], story: Story) {
  (parts, itinerary) = (pages.read_list(list), trip.itinerary(sittings, story.world.has_trips))
  expect parts.map(part => part.heading) == itinerary.map(((heading, _)) => heading)
  var at_home = Map<Text, Tally>()
  for at, part in parts {
    lines = pages.ingredients(itinerary[at].1.map(meal => written[meal]))
    expect part.rows.map(row => row.what).sorted()
      == Set.of(lines.map(line => line.what)).keys().sorted()
    for row in part.rows {
      own = lines.filter(line => line.what == row.what)
      shelf = story.world.shelf(row.what)
      edit have = at_home.get_or_insert(row.what, trip.first_stock(row.what, shelf))
      trip.expect_just_enough(row, own, shelf, edit have)
      is_unlabeled = row.what == "mystery" and story.allows(:label(true))
      expect row.is_at_home == (row.buy.is_empty() and not is_unlabeled)
    }
  }
}

// The card's step is as she typed it. Under that and each note, there's a caution for just those of
// its words that were replaced, or would clash as a line in one of the dishes that use the card.
fn expect_cautions(title: Str, card: Card, plates: [Plate], story: Story) {
  level = number_of(Name.typed(title.cut(' ').0))
  expect card.remarks.last()?.words == sentence(story.world.words[level])
  foods = story.foods(plates[0].meal)
  for remark in card.remarks {
    var expected = List<Text>()
    for word in remark.words.lower_ascii().replace("nut butter", "").split_in(ascii_set(" (!)")) {
      need = Need { item: Item.from_name(word) else continue, quantity: none }
      problems =
        plates.filter_map(plate => story.caution_for(Leaf { plate, path: [level], need }, foods))
      if problems.first() is some(problem) { expected.push_unique("{word}: {problem}") }
    }

    expect remark.cautions == expected
  }
}

// Every warning comes true, and there's one for each problem that the substitute has a part in.
fn expect_fair_warning(warned: [Text], after: Story, plate: Plate, rule: Rule) {
  foods = after.foods(plate.meal)
  var problems = Set<Text>()
  for leaf in foods {
    problem = after.problem(leaf, foods) else continue
    problems.add("{leaf.place()}: {problem}")
    is_involved = after.brings(plate, rule, leaf.need.item)
      or (problem == "no fish with meat in a dish" and after.brings(plate, rule, :food(:beef)))
    if leaf.plate == plate and is_involved { expect warned.has("{leaf.place()}: {problem}") }
  }

  expect warned.all(warning => problems.has(warning))
}

type Position = Int where 0 <= it <= 1

// A decision in decisions.json, which may have been made for an earlier kitchen.
data Saved { meal: Position, dish: Level, host: Level, reach: Reach, rule: u8 }

type Action = substitute(Reach, offer: u8) | drop | label(is_dairy: Bool) | undo | load(Saved)

// `at` picks a question, or the decision to undo. `is_turned` takes a clash's other side.
data Step { at: u8, action: Action, is_turned: Bool }
type Steps = List<Step> where it.size <= 8

// The program and the model, which take each step together.
type Pair { plan: Plan, story: Story }

fn Pair.step(edit self, step: Step) {
  if step.action is :load(saved) { return @load(saved) }
  if step.action is :undo {
    if @plan.decisions.is_empty() { return }
    position = step.at % @plan.decisions.size
    (@plan, @story) = (@plan.without(position), @story.without(position))
    return
  }

  queue = @plan.questions()
  if queue.is_empty() { return }
  asked = queue[step.at % queue.size]
  question = if step.is_turned { asked.other_side() else asked } else { asked }
  plate = Plate { meal: number_of(question.meal), dish: number_of(question.source.dish) }
  match step.action {
    :substitute(reach, offer) => @substitute(question, plate, reach, offer)
    :drop => {
      @plan.decide(:drop(Drop { meal: question.meal, dish: question.source.dish }))
      @story.choices.push(:drop(plate))
    }
    :label(is_dairy) => if question.reason is :unlabeled {
      label = Label { kind: if is_dairy { :dairy } else { :pareve } }
      asked_about = ["fish", "kitniyot"].map(Name.typed)
      @plan.decide(:label(Answer { ingredient: question.source.ingredient, label, asked_about }))
      @story.choices.push(:label(is_dairy))
    }
    :undo | :load(_) => {}
  }
}

fn Pair.substitute(edit self, question: Question, plate: Plate, reach: Reach, pick: u8) {
  var possible = List<(Decision, Choice)>()
  for offer in offers.for_question(@plan, question, reach) {
    rule = rules.first_where(each => each.wording() == offer.wording) else panic("it's listed")
    here = Choice.separate_batch(plate, number_of(offer.place.recipe), rule)
    choice = if reach is :whole_meal { Choice.substitute(plate.meal, rule) } else { copy here }
    expect (offer.outcome is :possible(_)) == (@story.allows(here) and @story.allows(choice))
    :possible(effect) = offer.outcome else continue
    warned = effect.raises.map(each => "{place_of(each)}: {wording.problem(each, @plan)}")
    expect_fair_warning(warned, Story { ..@story, choices: @story.choices + [choice] }, plate, rule)
    possible.push((effect.decision, choice))
  }

  if possible.is_empty() { return }
  (decision, choice) = possible[pick % possible.size]
  @plan.decide(decision)
  @story.choices.push(choice)
}

fn Pair.load(edit self, saved: Saved) {
  plate = Plate { meal: saved.meal, dish: saved.dish }
  meal = Name.typed("m{plate.meal}")
  place = Place { dish: Name.typed("r{saved.dish}"), recipe: Name.typed("r{saved.host}") }
  rule = rules[saved.rule % rules.size]
  (decision, choice) = match saved.reach {
    :whole_meal => (
      Decision.substitute(Swap { meal, wording: rule.wording() }),
      Choice.substitute(plate.meal, rule),
    )
    :separate_batch => (
      Decision.separate_batch(SeparateBatch { meal, wording: rule.wording(), place }),
      Choice.separate_batch(plate, saved.host, rule),
    )
  }

  @plan = Plan(@plan.kitchen, @plan.decisions + [decision])
  if @story.allows(choice) { @story.choices.push(choice) }
}

fn Pair.expect_agreement(self) {
  expect @plan.decisions.size == @story.choices.size
  expect_same_queue(@plan, @story)
  expect_same_papers(@plan, @story)

  // Coming back to it later gives the same plan.
  expect Plan(@plan.kitchen, @plan.decisions) == @plan
}

fn play(world: World, steps: [Step]) {
  var pair = Pair { plan: Plan(Frozen.of(Kitchen.parse(world.text()))), story: Story { world } }
  pair.expect_agreement()
  for step in steps {
    pair.step(step)
    pair.expect_agreement()
  }
}

test "the queue and what's written agree with the model" (world: World, steps: Steps) {
  play(world, steps)
}

fn some_step(edit rng: Rng) -> Step {
  reach = one_of(edit rng, Reach.all)
  (at, pick) = (u8(rng.below(256)), u8(rng.below(256)))
  action: Action = match rng.below(12) {
    0 => :drop
    1 => :label(rng.chance(0.5))
    2..=3 => :undo
    4..=6 => {
      (meal, dish, host) = (Position(rng.below(2)), Level(rng.below(4)), Level(rng.below(4)))
      :load(Saved { meal, dish, host, reach, rule: pick })
    }
    else => :substitute(reach, pick)
  }

  Step { at, action, is_turned: rng.chance(0.5) }
}

test "they agree on busy menus, where decisions build on each other" (seed: u64) {
  var rng = random.new(seed)
  world = World.busy(edit rng)
  play(world, List.filled_by(16, _ => some_step(edit rng)))
}

// The world's plan, with more meals after its own two.
fn long_plan(world: World, more: [Sitting]) -> Plan {
  var text = world.text()
  for at, sitting in more { text.add(world.meal_text(2 + at, sitting)) }
  Plan(Frozen.of(Kitchen.parse(text)))
}

fn all_bought(list: Str) -> Tally {
  var bought = Tally()
  for row in pages.read_list(list).flat_map(part => part.rows) {
    for key, more in row.buy { bought[key] = more.plus(bought.get(key) else Exact(0)) }
  }

  bought
}

test "over a week, each trip buys just enough, and together they buy what one trip would" (
  seed: u64,
) {
  var rng = random.new(seed)
  world = World { ..World.busy(edit rng), has_trips: true }
  more = List.filled_by(5, _ => Sitting.busy(edit rng))
  (split, whole) = (long_plan(world, more), long_plan(World { ..world, has_trips: false }, more))
  (recipes, list) = (papers.recipes_text(split), papers.shopping_text(split))
  expect_list_covers(list, pages.read_recipes(recipes), world.sittings[..] + more, Story { world })
  expect all_bought(list) == all_bought(papers.shopping_text(whole))
  expect recipes == papers.recipes_text(whole) and split.questions() == whole.questions()
}
