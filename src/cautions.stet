// Points out what a note or a step mentions, if it would clash there or has been replaced.
import ./batches { Batch }
import ./clashes { Question }
import ./mentions
import ./menu { Meal }
import ./name { Name }
import ./plan { Plan }
import ./recipes { Source }

pub type Caution =
  // The clash that there would be if this labeled ingredient were a line.
  | clash(Question)
  // A recipe or an unlabeled ingredient, which the batch no longer has.
  | replaced(Name)

spec fn Caution.subject(self) -> Name {
  match self {
    :clash(question) => question.source.ingredient
    :replaced(name) => name
  }
}

// The cautions for each line and each step of a batch.
pub data Cautions { lines: List<List<Caution>>, steps: List<List<Caution>> }

// Reads the notes and steps of one meal. `longest_label` is the size of the longest labeled name.
pub type Proofreader {
  plan: read Plan,
  meal: read Meal,
  sources: List<Source>,
  longest_label: Size,
}
  claim @meal.is_covered_by(@sources) and every source in @sources { @meal.bears_out(source) }
  claim every name, _ in @plan.labels { name.size() <= @longest_label }

pub fn Proofreader.new(meal: Meal, plan: Plan) -> Proofreader {
  var longest_label = 0
  for name, _ in plan.labels { longest_label = max(longest_label, name.size()) }
  Proofreader { plan, meal, sources: meal.sources(), longest_label }
}

// A label from the screen is kept even if kitchen.txt has since made a recipe of that name.
fn Proofreader.is_labeled(self, name: Name) -> Bool {
  claim result == (@plan.labels.has(name) and not @plan.kitchen.book.recipes.has(name))

  @plan.labels.has(name) and not @plan.kitchen.book.is_recipe(name)
}

spec fn has_line_of(name: Name, batch: Batch) -> Bool {
  any portion in batch.portions { portion.line.item == name }
}

spec fn has_line_instead_of(name: Name, batch: Batch) -> Bool {
  any portion in batch.portions { portion.line.instead_of?.item == name }
}

// These names are looked for in the batch, so each hides any shorter one inside it.
fn Proofreader.knows(self, name: Name, batch: Batch) -> Bool {
  claim result
    == (@is_labeled(name) or has_line_of(name, batch) or has_line_instead_of(name, batch))

  @is_labeled(name)
    or batch.recipe.lines.any(line => line.item == name or line.instead_of?.item == name)
}

spec fn Proofreader.is_mentioned(self, subject: Name, words: Str, batch: Batch) -> Bool {
  mentions.is_mentioned(subject, words, name => @knows(name, batch))
}

// A clash in any dish that uses the batch is enough.
spec fn Proofreader.would_clash(self, ingredient: Name, batch: Batch) -> Bool {
  any dish in batch.dishes {
    not clashes.would_fit(ingredient, dish, @meal, @plan.labels, @plan.kitchen.household.customs)
  }
}

// A labeled ingredient is judged by its label, and anything else by whether it has been replaced.
spec fn Proofreader.is_unwanted(self, name: Name, batch: Batch) -> Bool {
  if @is_labeled(name) {
    @would_clash(name, batch)
  } else {
    has_line_instead_of(name, batch) and not has_line_of(name, batch)
  }
}

spec fn warns_of(cautions: [Caution], name: Name) -> Bool {
  any caution in cautions { caution.subject() == name }
}

// There's a caution for just those mentions that are unwanted.
spec fn Proofreader.are_due(self, cautions: [Caution], words: Str, batch: Batch) -> Bool {
  opaque
  every name: Name {
    warns_of(cautions, name) == (@is_mentioned(name, words, batch) and @is_unwanted(name, batch))
  }
}

// A labeled ingredient that's mentioned with no caution is pareve, or of the meal's own kind.
spec fn Proofreader.keeps_kind(self, cautions: [Caution], words: Str, batch: Batch) -> Bool {
  opaque
  every name, label in @plan.labels {
    if @is_labeled(name) and @is_mentioned(name, words, batch) and not warns_of(cautions, name) {
      label.kind is :pareve or label.kind == @meal.kind
    }
  }
}

pub fn Proofreader.cautions(self, batch: Batch) -> Cautions {
  claim result.lines.size == batch.portions.size and result.steps.size == batch.recipe.method.size
  claim every at, portion in batch.portions {
    @are_due(result.lines[at], portion.line.cooks_note(), batch)
      and @keeps_kind(result.lines[at], portion.line.cooks_note(), batch)
  }

  claim every at, step in batch.recipe.method {
    @are_due(result.steps[at], step, batch) and @keeps_kind(result.steps[at], step, batch)
  }

  var longest = @longest_label
  for line in batch.recipe.lines {
    longest = max(longest, line.item.size())
    if line.instead_of is some(original) { longest = max(longest, original.item.size()) }
  }

  var lines = List<List<Caution>>()
  for at, portion in batch.portions {
    invariant lines.size == at
    invariant every done, each in batch.portions[..at] {
      @are_due(lines[done], each.line.cooks_note(), batch)
        and @keeps_kind(lines[done], each.line.cooks_note(), batch)
    }

    lines.push(@cautions_for(portion.line.cooks_note(), batch, longest))
  }

  Cautions { lines, steps: batch.recipe.method.map(step => @cautions_for(step, batch, longest)) }
}

fn Proofreader.cautions_for(self, words: Str, batch: Batch, longest: Size) -> List<Caution> {
  proved require every name: Name {
    if @knows(name, batch) { name.size() <= longest }
  }

  claim @are_due(result, words, batch)
  claim @keeps_kind(result, words, batch)

  names = mentions.names_in(words, longest, name => @knows(name, batch))
  names.filter_map(name => @caution(name, batch))
}

fn Proofreader.caution(self, name: Name, batch: Batch) -> Caution? {
  claim (result is not none) == @is_unwanted(name, batch)
  claim if result is some(found) { found.subject() == name }

  if not @is_labeled(name) {
    lines = batch.recipe.lines
    is_replaced =
      lines.any(line => line.instead_of?.item == name) and lines.all(line => line.item != name)
    return if is_replaced { :replaced(name) } else { none }
  }

  customs = @plan.kitchen.household.customs
  for dish in batch.dishes {
    if clashes.if_added(name, dish, @sources, @meal, @plan.labels, customs) is some(clash) {
      return :clash(clash)
    }
  }

  none
}

// How many cautions the adapted recipes have.
pub fn count(plan: Plan) -> Int {
  var total = 0
  for meal in plan.meals {
    proofreader = Proofreader(meal, plan)
    for _, batch in batches.of_meal(meal) {
      found = proofreader.cautions(batch)
      total += (found.lines + found.steps).sum(under => under.size)
    }
  }

  total
}
