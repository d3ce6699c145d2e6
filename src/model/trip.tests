// Goes shopping with the written list. It doesn't work out what to buy, but checks that what the
// list says is enough to cook from, and that any less wouldn't be.
import ./exact { Exact, Tally, add }
import ./pages { ListRow, Listed }
import ./world { Shelf, Sitting }

// The heading of each part that the list should have, and the positions of its meals.
pub fn itinerary(sittings: [Sitting], has_trips: Bool) -> List<(List<Text>, List<Int>)> {
  meals = List.filled_by(sittings.size, at => Int(at))
  if not has_trips { return [(["Shopping list", "============="], meals)] }
  var parts = List<(List<Text>, List<Int>)>()
  for at, sitting in sittings {
    own = meals.filter(meal => sittings[meal].outing.day == sitting.outing.day)
    if own[0] != at { continue }
    title = "Shopping list: {sitting.outing.shown}"
    titles = own.map(meal => "m{meal}").join(" and ")
    parts.push(([title, "=".repeat(title.size), "For {titles}"], own))
  }

  parts
}

// What she has of one ingredient before the first trip.
pub fn first_stock(what: Str, shelf: Shelf) -> Tally {
  var have = Tally()
  for quantity in shelf.stock() { add(edit have, what, shelf.as_listed(quantity)) }
  have
}

// `lines` are all of this trip's written lines for the row's ingredient. `have` is what's at home,
// which it updates as she buys the row and cooks the lines.
pub fn expect_just_enough(row: ListRow, lines: [Listed], shelf: Shelf, edit have: Tally) {
  var need = Tally(), package = Tally()
  for line in lines {
    add(edit need, row.what, line.quantity.map(each => shelf.as_listed(each)))
  }

  if shelf.package is some(size) { add(edit package, row.what, size.quantity()) }

  is_plain = shelf.stock().is_empty() and package.is_empty() and not shelf.is_plenty
  expect row.need == if is_plain { none } else { some(need) }
  expect row.has_plenty == shelf.is_plenty
  if shelf.is_plenty {
    expect row.buy.is_empty()
    return
  }

  expect row.have == have and row.buy.all((key, _) => need.has(key))
  for key, needed in need {
    at_home = have.get(key) else Exact(0)
    if key.ends_with("as needed") {
      expect row.buy.has(key)
    } else if not at_home.is_below(needed) {
      expect not row.buy.has(key)
    } else if package.get(key) is some(size) {
      in_all = at_home.plus(row.buy[key])
      expect row.buy[key].over(size).is_whole()
      expect not in_all.is_below(needed) and in_all.is_below(needed.plus(size))
    } else {
      expect at_home.plus(row.buy[key]) == needed
    }

    have[key] = at_home.plus(row.buy.get(key) else Exact(0)).minus(needed)
  }

  have.retain((_, left) => left != Exact(0))
}
