// Each entry is a recipe's name and then its parts, as in "casserole: sauce noodles".
fn cookbook(entries: [Str]) -> Cookbook {
  var book = Cookbook {}
  for entry in entries {
    (title, parts) = entry.cut(':')
    lines = (parts else "").words().map(part => Line { item: Name.typed(part), amount: none })
    recipe = Recipe { title, makes: Amount.servings(Fraction(1)), lines }
    book.recipes[Name.typed(title)] = Frozen.of(recipe)
  }

  book
}

fn traces(book: Cookbook, dish: Str) -> List<Text> {
  book.sources(Name.typed(dish)).map(source => {
    (source.path + [source.ingredient]).map(name => "{name}").join(">")
  })
}

test "an ingredient is traced through every recipe above it" {
  book = cookbook(["casserole: sauce noodles", "sauce: roux milk", "roux: butter", "pie: apples"])
  expect traces(book, "casserole")
    == ["casserole>noodles", "casserole>sauce>milk", "casserole>sauce>roux>butter"]
}

test "an ingredient is found once in each recipe that lists it" {
  book = cookbook(["pie: butter crust butter", "crust: butter"])
  expect traces(book, "pie") == ["pie>butter", "pie>crust>butter"]
}

test "a recipe that's used twice is traced by its shortest path" {
  book = cookbook(["stew: gravy stock", "gravy: stock", "stock: bones"])
  expect traces(book, "stew") == ["stew>stock>bones"]
}

test "recipes are cooked from the inside out, unless they contain each other" {
  book = cookbook(["a: b salt", "b: c", "c: salt"])
  expect book.cooking_order(book.recipes.keys()) == :sorted(["c", "b", "a"].map(Name.typed))

  circular = cookbook(["a: b", "b: a"])
  expect circular.cooking_order(circular.recipes.keys()) is :cycle(_)
}
