import ./samples { amount_of, named }

// What's bought for these needs, and what's then left.
fn Supply.bought_and_left(
  self,
  edit stock: List<Amount>,
  needs: [Str],
) -> (List<Text>, List<Text>) {
  errand = @shop_and_cook(edit stock, Purchase {
    ingredient: named("butter"),
    amounts: needs.map(amount_of),
  })

  (errand.buy.amounts.map(each => each.text()), stock.map(each => each.text()))
}

test "what's cooked is gone from the stock" {
  supply = Supply {}
  var stock = ["2 lb", "1 lb"].map(amount_of)
  expect supply.bought_and_left(edit stock, ["2 lb"]) == ([], ["1 lb"])
  expect supply.bought_and_left(edit stock, ["2 lb"]) == (["1 lb"], [])
  expect supply.bought_and_left(edit stock, ["2 lb"]) == (["2 lb"], [])
}

test "the rest of a package is kept, and is used through the equivalents" {
  supply = Supply {
    equivalents: Equivalents { amounts: ["1 stick", "8 tbsp", "4 oz"].map(amount_of) },
    package: Package { size: amount_of("1 lb"), wording: "1 lb" },
  }

  var stock: List<Amount> = [amount_of("1 stick")]
  expect supply.bought_and_left(edit stock, ["1 cup"]) == (["1 lb"], ["12 oz"])
  expect supply.bought_and_left(edit stock, ["2 sticks", "8 tbsp"]) == ([], [])
  expect supply.bought_and_left(edit stock, ["1 oz"]) == (["1 lb"], ["15 oz"])
}

test "what doesn't convert stays in the stock" {
  supply = Supply {}
  var stock = ["200 g", "1 cup", "3 sticks"].map(amount_of)
  expect supply.bought_and_left(edit stock, ["1 lb", "1 cup"]) == (["1 lb"], ["200 g", "3 sticks"])
}
