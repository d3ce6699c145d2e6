// The state of the interface, and what the cook can do to it.
import ./clashes { Question }
import ./folder { Loaded }
import ./plan { Decision, Drop, Plan }
import ./wording

pub type Notice = quiet | news(Text) | warning(Text)

// The state is copied for every key, so its large parts are Frozen.
pub type App {
  home: Path,
  pub readonly plan: Frozen<Plan>,
  pub readonly queue: Frozen<List<Question>>,
  pub readonly selected: Size = 0,
  // The selected clash is between two ingredients, and she's looking at the second.
  is_turned: Bool = false,
  pub readonly notice: Notice = :quiet,
}

pub fn App.new(home: Path, take loaded: Loaded) -> App {
  App {
    home,
    notice: set_aside_notice(loaded.set_aside) else :quiet,
    queue: Frozen.of(loaded.plan.questions()),
    plan: Frozen.of(loaded.plan),
  }
}

fn set_aside_notice(count: Int) -> Notice? {
  if count == 0 { return none }
  :warning(
    "kitchen.txt has changed, so {count.with_noun("decision was", "decisions were")} set aside."
  )
}

// The question on the screen.
pub fn App.question(self) -> Question? {
  question = try @queue.value.get(@selected)
  if @is_turned { question.other_side() } else { question }
}

pub fn App.select(edit self, position: Size) {
  if position != @selected { @is_turned = false }
  @selected = position
}

pub fn App.turn(edit self) { @is_turned = not @is_turned }

pub fn App.drop_dish(edit self, question: Question) {
  @decide(:drop(Drop { meal: question.meal, dish: question.source.dish }))
}

fn App.decide(edit self, decision: Decision) {
  var next = copy @plan.value
  next.decide(decision) catch _ { panic("only decisions that can be made are offered") }
  @save(next, wording.decision(decision, @plan))
}

// A change is shown only once it's on the disk.
fn App.save(edit self, take next: Plan, news: Str) {
  folder.save_decisions(@home, next.decisions) catch e {
    @notice = :warning("That couldn't be saved, so it wasn't done: {e.unquoted()}")
    return
  }

  @show(next)
  @notice = :news(news)
}

fn App.show(edit self, take next: Plan) {
  @queue = Frozen.of(next.questions())
  @plan = Frozen.of(next)
  @selected = min(@selected, max(@queue.value.size - 1, 0))
  @is_turned = false
}
