// The files in the cook's folder. She writes kitchen.txt, and the program writes the rest.
import io
import json { Json }
import ./kitchen { Kitchen }
import ./papers { Papers }
import ./plan { Decision, Plan }

pub data Trouble { message: Text }

data Saved { decisions: List<Decision> }

Saved is Json { is_saved = true }

// `set_aside` counts the saved decisions that no longer apply to the kitchen.
pub data Loaded { plan: Plan, set_aside: Int }

pub fn load(folder: Path) -> Loaded {
  kitchen = read_kitchen(folder)
  decisions = read_decisions(folder)
  plan = Plan(Frozen.of(kitchen), decisions)
  Loaded { set_aside: decisions.size - plan.decisions.size, plan }
}

fn read_kitchen(folder: Path) -> Kitchen {
  text = io.read_text("{folder}/kitchen.txt") catch e { fail Trouble { message: e.unquoted() } }
  kitchen = Kitchen.parse(text) catch e {
    fail Trouble { message: "kitchen.txt, line {e.line}: {e.message}" }
  }

  if kitchen.meals.is_empty() {
    fail Trouble { message: "kitchen.txt has no [Meal: NAME] yet" }
  }

  kitchen
}

fn read_decisions(folder: Path) -> List<Decision> {
  bytes = io.read("{folder}/decisions.json") catch e {
    if e.reason is :missing { return [] }
    fail Trouble { message: e.unquoted() }
  }

  saved = json.decode_saved<Saved>(bytes) catch e {
    fail Trouble { message: "decisions.json is damaged ({e}). Remove it to start again" }
  }

  saved.decisions
}

pub fn save_decisions(folder: Path, decisions: [Decision]) {
  io.save("{folder}/decisions.json", json.pretty(json.encode(Saved { decisions })))
}

// The old shopping list is removed first and the new one is saved last, so that a crash never
// leaves a list beside recipes that it wasn't made from.
pub fn write(folder: Path, papers: Papers) {
  io.remove("{folder}/shopping-list.txt")
  io.save("{folder}/adapted-recipes.txt", papers.recipes)
  io.save("{folder}/shopping-list.txt", papers.shopping_list)
}

// Whether these are the papers that were last written.
pub fn holds(folder: Path, papers: Papers) -> Bool {
  (io.read("{folder}/adapted-recipes.txt") == papers.recipes.bytes
      and io.read("{folder}/shopping-list.txt")
        == papers.shopping_list.bytes) catch io.Error { reason: :missing, .. } {
    false
  }
}
