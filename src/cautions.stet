// Points out an ingredient that a note or a step mentions, and that would clash there.
import ./batches { Batch }
import ./clashes { Question }
import ./mentions
import ./menu { Meal }
import ./name { Name }
import ./plan { Plan }
import ./recipes { Source }

// The cautions for each line and each step of a batch. A caution is the clash that there would be
// if what's mentioned were a line.
pub data Cautions { lines: List<List<Question>>, steps: List<List<Question>> }

// Reads the notes and steps of one meal. `longest_label` is the size of the longest labeled name.
pub type Proofreader {
  plan: read Plan,
  meal: read Meal,
  sources: List<Source>,
  longest_label: Size,
}
  claim @meal.is_covered_by(@sources) and every source in @sources { @meal.bears_out(source) }

pub fn Proofreader.new(meal: Meal, plan: Plan) -> Proofreader {
  var longest_label = 0
  for name, _ in plan.labels { longest_label = max(longest_label, name.size()) }
  Proofreader { plan, meal, sources: meal.sources(), longest_label }
}

pub fn Proofreader.cautions(self, batch: Batch) -> Cautions {
  listed = Set.of(batch.recipe.lines.map(line => line.item))
  var longest = @longest_label
  for name in listed { longest = max(longest, name.size()) }
  Cautions {
    lines: batch.recipe.lines.map(line => @cautions_for(line.cooks_note(), batch, listed, longest)),
    steps: batch.recipe.method.map(step => @cautions_for(step, batch, listed, longest)),
  }
}

fn Proofreader.cautions_for(
  self,
  words: Str,
  batch: Batch,
  listed: Set<Name>,
  longest: Size,
) -> List<Question> {
  mentions
    .names_in(words, longest, name => listed.has(name) or @is_labeled(name))
    .filter_map(name => @clash(name, batch))
}

// A label from the screen is kept even if kitchen.txt has since made a recipe of that name.
fn Proofreader.is_labeled(self, name: Name) -> Bool {
  @plan.labels.has(name) and not @plan.kitchen.book.is_recipe(name)
}

// A clash in any dish that uses the batch is enough.
fn Proofreader.clash(self, name: Name, batch: Batch) -> Question? {
  if not @is_labeled(name) { return none }
  customs = @plan.kitchen.household.customs
  for dish in batch.dishes {
    if clashes.if_added(name, dish, @sources, @meal, @plan.labels, customs) is some(clash) {
      return clash
    }
  }

  none
}

// How many cautions the adapted recipes have.
pub fn count(plan: Plan) -> Int {
  var total = 0
  for meal in plan.meals {
    proofreader = Proofreader(meal, plan)
    for _, batch in batches.of_meal(meal) {
      found = proofreader.cautions(batch)
      total += (found.lines + found.steps).sum(under => under.size)
    }
  }

  total
}
