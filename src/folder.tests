import system { FakeDisk }
import ./household { Label }
import ./papers
import ./plan { Answer, Drop, SeparateBatch }
import ./substitution { Place }
import ./samples { dinner_kitchen, named, plan_of, swap_at }
import ./samples/kitchens { casserole_kitchen }

with Fs, Disk, FileInfo, FileControl = FakeDisk.new()

fn put(name: Str, text: Str) {
  io.make_folders("menu")
  io.save("menu/{name}", text)
}

fn trouble() -> Text {
  _ = load("menu") catch e { return e.message }
  "none"
}

test "every kind of decision is there when the folder is opened again" {
  put("kitchen.txt", dinner_kitchen("Steak, Mash, Tea"))
  label = Label { kind: :pareve, tags: [named("kitniyot")] }
  place = Place { dish: named("steak"), recipe: named("relish") }
  decisions: List<Decision> = [
    swap_at("dinner", "butter = margarine"),
    :label(Answer {
      ingredient: named("margarine"),
      label,
      asked_about: ["fish", "kitniyot"].map(named),
    }),
    :separate_batch(SeparateBatch {
      meal: named("dinner"),
      wording: "1 oz anchovies = 1/2 tsp salt",
      place,
    }),
    :drop(Drop { meal: named("dinner"), dish: named("tea") }),
  ]
  save_decisions("menu", decisions + [swap_at("brunch", "butter = margarine")])
  loaded = load("menu")
  expect loaded.plan.decisions == decisions and loaded.set_aside == 1
}

test "a file that can't be used is named" {
  expect trouble() == "menu/kitchen.txt: no such file or folder"
  put("kitchen.txt", "[Labels]\nmilk")
  expect trouble().starts_with("kitchen.txt, line 2: a label is written")
  put("kitchen.txt", casserole_kitchen())
  expect trouble() == "kitchen.txt has no [Meal: NAME] yet"
  put("kitchen.txt", dinner_kitchen("Steak"))
  put("decisions.json", "[")
  expect trouble().starts_with("decisions.json is damaged")
}

test "a power cut never leaves a shopping list beside other recipes" {
  versions = ["Steak", "Salad"].map(dish => {
    papers.finish(plan_of(dinner_kitchen(dish))) else panic("nothing clashes")
  })

  io.make_folders("menu")
  write("menu", versions[0])
  Disk.power_loss_after = each(0..14)
  write("menu", versions[1]) catch _ {}
  Disk.restart(each(0..10))

  recipes = io.read_text("menu/adapted-recipes.txt")
  version = versions.first_where(each => each.recipes == recipes) else panic("it's neither version")
  if io.exists("menu/shopping-list.txt") {
    expect io.read_text("menu/shopping-list.txt") == version.shopping_list
  }
}
