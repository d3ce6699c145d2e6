// The state of the interface, and what the cook can do to it.
import printf
import ./cautions
import ./clashes { Question }
import ./folder { Loaded }
import ./household { Kind, Label }
import ./name { Name }
import ./offers { Offer, Reach }
import ./papers
import ./plan { Answer, Decision, Drop, Plan }
import ./wording

pub type Notice = quiet | news(Text) | warning(Text)

pub table Page | title: Str {
  queue        | "Queue"
  decisions    | "Decisions"
  recipes      | "Recipes"
  shopping     | "Shopping list"
}

pub type Dialog =
  // She has said what kind the ingredient is, and is ticking its tags.
  | tags(ingredient: Name, Label)
  | offers(Reach, List<Offer>)

// The state is copied for every key, so its large parts are Frozen.
pub type App {
  home: Path,
  pub readonly plan: Frozen<Plan>,
  pub readonly queue: Frozen<List<Question>>,
  // How many cautions the recipes have. They're counted only once no question is open.
  caution_count: Int?,
  pub readonly selected: Size = 0,
  // The selected clash is between two ingredients, and she's looking at the second.
  is_turned: Bool = false,
  pub readonly page: Page = :queue,
  // The lines of the recipes or the shopping list, while that's the page.
  pub readonly preview: Frozen<List<Text>> = Frozen.of([]),
  pub selected_decision: Size = 0,
  pub readonly dialog: Dialog? = none,
  // The selected row of the dialog.
  pub choice: Size = 0,
  pub readonly notice: Notice = :quiet,
}
  // The queue on the screen is never out of date.
  claim @queue.value == @plan.questions()

pub fn App.new(home: Path, take loaded: Loaded) -> App {
  queue = loaded.plan.questions()
  App {
    home,
    notice: set_aside_notice(loaded.set_aside) else :quiet,
    caution_count: count_cautions(loaded.plan, queue),
    queue: Frozen.of(queue),
    plan: Frozen.of(loaded.plan),
  }
}

// Counting rescales every recipe, which would slow down each answer in a large menu.
fn count_cautions(plan: Plan, queue: [Question]) -> Int? {
  if queue.is_empty() { cautions.count(plan) } else { none }
}

// It's none if there are no cautions, or a question is open.
pub fn App.caution_summary(self) -> Text? {
  count = try @caution_count
  if count == 0 { return none }
  "The recipes have {count.with_noun("caution", "cautions")}."
}

fn set_aside_notice(count: Int) -> Notice? {
  if count == 0 { return none }
  subject = count.with_noun("decision was", "decisions were")
  pronoun = if count == 1 { "it" } else { "them" }
  :warning("kitchen.txt changed: {subject} set aside.\nYour next decision will forget {pronoun}.")
}

// The question on the screen.
pub fn App.question(self) -> Question? {
  question = try @queue.value.get(@selected)
  if @is_turned { question.other_side() } else { question }
}

pub fn App.select(edit self, position: Size) {
  if position != @selected { @is_turned = false }
  @selected = position
}

pub fn App.turn(edit self) { @is_turned = not @is_turned }

pub fn App.drop_dish(edit self, question: Question) {
  @decide(:drop(Drop { meal: question.meal, dish: question.source.dish }))
}

pub fn App.choose_kind(edit self, ingredient: Name, kind: Kind) {
  if @plan.kitchen.household.tags.is_empty() { return @label(ingredient, Label { kind }) }
  @open(:tags(ingredient, Label { kind }))
}

pub fn App.toggle_tag(edit self, tag: Name) {
  some(:tags(_, label)) = edit @dialog else panic("tags are ticked only in their dialog")
  if label.tags.has(tag) { label.tags.retain(each => each != tag) } else { label.tags.push(tag) }
}

pub fn App.label(edit self, ingredient: Name, label: Label) {
  @decide(:label(Answer { ingredient, label, asked_about: @plan.kitchen.household.tags }))
}

pub fn App.show_offers(edit self, question: Question, reach: Reach) {
  found = offers.for_question(@plan, question, reach)
  if found.is_empty() {
    ingredient = question.source.ingredient
    @notice =
      :warning("You have no substitute for {ingredient}. Add one to kitchen.txt and press r.")
  } else {
    @open(:offers(reach, found))
  }
}

// An offer that can't be made already says why, so choosing it does nothing.
pub fn App.accept(edit self, offer: Offer) {
  if offer.outcome is :possible(effect) { @decide(effect.decision) }
}

fn App.open(edit self, take dialog: Dialog) { (@dialog, @choice) = (dialog, 0) }

pub fn App.close_dialog(edit self) { @dialog = none }

fn App.decide(edit self, decision: Decision) {
  @dialog = none
  var next = copy @plan.value
  next.decide(decision) catch _ { panic("only decisions that can be made are offered") }
  @save(next, wording.decision(decision, @plan))
}

pub fn App.take_back(edit self, position: Size) {
  next = @plan.without(position)
  others = @plan.decisions.size - next.decisions.size - 1
  also = if others > 0 { ", and {others} that depended on it" } else { "" }
  @save(next, "Took back \"{wording.decision(@plan.decisions[position], @plan)}\"{also}")
}

pub fn App.go_to(edit self, page: Page) {
  @page = page
  text = match page {
    :queue | :decisions => ""
    :recipes => papers.recipes_text(@plan)
    :shopping => papers.shopping_text(@plan)
  }

  @preview = Frozen.of(text.lines().map(line => Text(line)))
}

// Reads the folder again. If that fails, it says why, keeps what it had and returns false.
pub fn App.reload(edit self) -> Bool {
  claim result or @notice is :warning(_)

  loaded = folder.load(@home) catch trouble {
    @notice = :warning(trouble.message)
    return false
  }

  @notice = set_aside_notice(loaded.set_aside) else :news("Read kitchen.txt again.")
  @show(loaded.plan)
  true
}

// It reads the kitchen first, since she may have added an ingredient while this was open.
pub fn App.write(edit self) {
  // What's written is made from the folder as it has just been read.
  claim before folder.write(_, written) {
    last folder.load(_) returned loaded and papers.finish(loaded.plan) == written
  }

  // It has just the decisions that she was shown.
  claim before folder.write(_, _) {
    last folder.load(_) returned loaded and loaded.plan.decisions == old @plan.decisions
  }

  // She's warned unless they were written.
  claim if folder.write returned _ { @notice is :news(_) } else { @notice is :warning(_) }

  shown = copy @plan.decisions
  if not @reload() { return }
  if @plan.decisions != shown {
    why = if @notice is :warning(text) { text } else { "The decisions that apply have changed." }
    @notice = :warning("{why}\nNothing was written. Press w again.")
    return
  }

  finished = papers.finish(@plan) else {
    @notice = :warning("Nothing was written: {wording.still_open(@queue.value.size)}.")
    return @go_to(:queue)
  }

  folder.write(@home, finished) catch e {
    @notice = :warning("Couldn't write {e.unquoted()}")
    return
  }

  wrote = "Wrote adapted-recipes.txt and shopping-list.txt."
  @notice = :news(@caution_summary().map(summary => "{wrote} {summary}") else wrote)
}

const out_of_date = "Your decisions are saved, but the recipes and the list aren't up to date"

// What to tell her as she leaves, so that she doesn't shop from an old list.
pub fn App.farewell(self) -> Text {
  latest = folder.load(@home) catch trouble {
    return "{printf.replace_control_chars(trouble.message)}\n{out_of_date}."
  }

  finished = papers.finish(latest.plan)
    else return "{out_of_date}: {wording.still_open(latest.plan.questions().size)}."
  is_current = folder.holds(@home, finished) catch e { return "Couldn't read {e.unquoted()}" }
  if is_current {
    return "adapted-recipes.txt and shopping-list.txt are up to date."
  }

  "{out_of_date}. Come back and press w."
}

// A change is shown only once it's on the disk.
fn App.save(edit self, take next: Plan, news: Str) {
  claim identical(@plan, old @plan)
    or any folder.save_decisions(_, saved) returned _ { saved == @plan.decisions }
  claim folder.save_decisions called
  claim if folder.save_decisions returned _ { identical(@plan.value, old next) }

  folder.save_decisions(@home, next.decisions) catch e {
    @notice = :warning("That couldn't be saved, so it wasn't done: {e.unquoted()}")
    return
  }

  @show(next)
  @notice = :news(news)
}

fn App.show(edit self, take next: Plan) {
  @queue = Frozen.of(next.questions())
  @caution_count = count_cautions(next, @queue.value)
  @plan = Frozen.of(next)
  @selected = min(@selected, max(@queue.value.size - 1, 0))
  @is_turned = false
  @go_to(@page)
}
