// Points out an ingredient that a note or a step mentions, and that would clash there.
import ./batches { Batch }
import ./clashes { Question }
import ./mentions
import ./menu { Meal }
import ./name { Name }
import ./plan { Plan }
import ./recipes { Source }

// The cautions for each line and each step of a batch. A caution is the clash that there would be
// if what's mentioned were a line.
pub data Cautions { lines: List<List<Question>>, steps: List<List<Question>> }

// Reads the notes and steps of one meal. `longest_label` is the size of the longest labeled name.
pub type Proofreader {
  plan: read Plan,
  meal: read Meal,
  sources: List<Source>,
  longest_label: Size,
}
  claim @meal.is_covered_by(@sources) and every source in @sources { @meal.bears_out(source) }
  claim every name, _ in @plan.labels { name.size() <= @longest_label }

pub fn Proofreader.new(meal: Meal, plan: Plan) -> Proofreader {
  var longest_label = 0
  for name, _ in plan.labels { longest_label = max(longest_label, name.size()) }
  Proofreader { plan, meal, sources: meal.sources(), longest_label }
}

// A label from the screen is kept even if kitchen.txt has since made a recipe of that name.
fn Proofreader.is_labeled(self, name: Name) -> Bool {
  claim result == (@plan.labels.has(name) and not @plan.kitchen.book.recipes.has(name))

  @plan.labels.has(name) and not @plan.kitchen.book.is_recipe(name)
}

// These names are looked for in the batch, so each hides any shorter one inside it.
fn Proofreader.knows(self, name: Name, batch: Batch) -> Bool {
  claim result == (@is_labeled(name) or any portion in batch.portions { portion.line.item == name })

  @is_labeled(name) or batch.recipe.lines.any(line => line.item == name)
}

spec fn Proofreader.is_mentioned(self, ingredient: Name, words: Str, batch: Batch) -> Bool {
  @is_labeled(ingredient) and mentions.is_mentioned(ingredient, words, name => @knows(name, batch))
}

// A clash in any dish that uses the batch is enough.
spec fn Proofreader.would_clash(self, ingredient: Name, batch: Batch) -> Bool {
  any dish in batch.dishes {
    not clashes.would_fit(ingredient, dish, @meal, @plan.labels, @plan.kitchen.household.customs)
  }
}

spec fn warns_of(cautions: [Question], ingredient: Name) -> Bool {
  any caution in cautions { caution.source.ingredient == ingredient }
}

// There's a caution for just those mentions that would clash.
spec fn Proofreader.are_due(self, cautions: [Question], words: Str, batch: Batch) -> Bool {
  opaque
  every name: Name {
    warns_of(cautions, name) == (@is_mentioned(name, words, batch) and @would_clash(name, batch))
  }
}

// Whatever is mentioned with no caution is pareve, or of the meal's own kind.
spec fn Proofreader.keeps_kind(self, cautions: [Question], words: Str, batch: Batch) -> Bool {
  opaque
  every name, label in @plan.labels {
    if @is_mentioned(name, words, batch) and not warns_of(cautions, name) {
      label.kind is :pareve or label.kind == @meal.kind
    }
  }
}

pub fn Proofreader.cautions(self, batch: Batch) -> Cautions {
  claim result.lines.size == batch.portions.size and result.steps.size == batch.recipe.method.size
  claim every at, portion in batch.portions {
    @are_due(result.lines[at], portion.line.cooks_note(), batch)
      and @keeps_kind(result.lines[at], portion.line.cooks_note(), batch)
  }

  claim every at, step in batch.recipe.method {
    @are_due(result.steps[at], step, batch) and @keeps_kind(result.steps[at], step, batch)
  }

  var longest = @longest_label
  for line in batch.recipe.lines { longest = max(longest, line.item.size()) }
  var lines = List<List<Question>>()
  for at, portion in batch.portions {
    invariant lines.size == at
    invariant every done, each in batch.portions[..at] {
      @are_due(lines[done], each.line.cooks_note(), batch)
        and @keeps_kind(lines[done], each.line.cooks_note(), batch)
    }

    lines.push(@cautions_for(portion.line.cooks_note(), batch, longest))
  }

  Cautions { lines, steps: batch.recipe.method.map(step => @cautions_for(step, batch, longest)) }
}

fn Proofreader.cautions_for(self, words: Str, batch: Batch, longest: Size) -> List<Question> {
  proved require every name: Name {
    if @knows(name, batch) { name.size() <= longest }
  }

  claim @are_due(result, words, batch)
  claim @keeps_kind(result, words, batch)

  names = mentions.names_in(words, longest, name => @knows(name, batch))
  names.filter_map(name => @clash(name, batch))
}

fn Proofreader.clash(self, name: Name, batch: Batch) -> Question? {
  claim (result is not none) == (@is_labeled(name) and @would_clash(name, batch))
  claim if result is some(clash) { clash.source.ingredient == name }

  if not @is_labeled(name) { return none }
  customs = @plan.kitchen.household.customs
  for dish in batch.dishes {
    if clashes.if_added(name, dish, @sources, @meal, @plan.labels, customs) is some(clash) {
      return clash
    }
  }

  none
}

// How many cautions the adapted recipes have.
pub fn count(plan: Plan) -> Int {
  var total = 0
  for meal in plan.meals {
    proofreader = Proofreader(meal, plan)
    for _, batch in batches.of_meal(meal) {
      found = proofreader.cautions(batch)
      total += (found.lines + found.steps).sum(under => under.size)
    }
  }

  total
}
