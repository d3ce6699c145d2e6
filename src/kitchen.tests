import ./household { Custom }

const practice_text = """
  [Household]
  tags: fish, Kitniyot
  occasions: Passover

  """

fn mistake_in(text: Str) -> Text {
  _ = Kitchen.parse(text) catch e { return "{e.line}: {e.message}" }
  "no mistake"
}

test "each form of custom is read" {
  customs =
    "no fish\nNo kitniyot on Passover\nno fish with meat in a dish\nno fish with dairy at a meal"
  read = Kitchen.parse(practice_text + customs).household.customs
  fish = Name.typed("fish")
  expect read.map(custom => (custom.avoided, custom.condition)) == [
    (:tag(fish), :always),
    (:tag(Name.typed("kitniyot")), :on(Name.typed("passover"))),
    (:tag(fish), :beside(:kind(:meat), :dish)),
    (:tag(fish), :beside(:kind(:dairy), :meal)),
  ]
  expect read[1].wording == "No kitniyot on Passover"
}

test "a label covers each ingredient before its colon" {
  labels =
    Kitchen.parse(practice_text + "[labels]\r\n# Grains\r\nRice, corn: kitniyot, pareve").labels
  expect labels.keys() == ["rice", "corn"].map(Name.typed)
  expect labels.values()
    .all(label => label == Label { kind: :pareve, tags: [Name.typed("kitniyot")] })
}

test "a misspelled tag or occasion is a mistake" {
  expect mistake_in(practice_text + "no kitniot").starts_with(`4: "kitniot" isn't`)
  expect mistake_in(practice_text + "no fish on Pesach").starts_with(`4: "pesach" isn't`)
  expect mistake_in(practice_text + "no fish with meat").starts_with("4: a custom is")
  expect mistake_in(practice_text + "[Labels]\ncod: pareve, fsh").starts_with(`5: "fsh" isn't`)
}

test "an ingredient has one label, of one kind" {
  expect mistake_in("[Labels]\nmilk: dairy\nMilk: pareve") == `3: "milk" already has a label`
  expect mistake_in("[Labels]\nmilk: dairy, meat").starts_with("2: a label needs exactly one")
  expect mistake_in(practice_text + "[Labels]\ncod: fish").starts_with("5: a label needs exactly")
}

test "every line is under a heading that's understood" {
  expect mistake_in("milk: dairy").starts_with("1: begin with a heading")
  expect mistake_in(each("[Lables]", "[Labels", "[Recipe]", "[Labels: mine]"))
    .starts_with("1: a heading")
}
