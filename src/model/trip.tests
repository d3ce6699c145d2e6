// Goes shopping with the written list. It doesn't work out what to buy, but checks that what the
// list says is enough to cook from, and that any less wouldn't be.
import ./exact { Exact, Tally, add }
import ./pages { ListRow, Listed }
import ./world { Shelf }

// `lines` are all of the written recipes' lines for this row's ingredient.
pub fn expect_just_enough(row: ListRow, lines: [Listed], shelf: Shelf) {
  var need = Tally(), have = Tally(), package = Tally()
  for line in lines {
    add(edit need, row.what, line.quantity.map(each => shelf.as_listed(each)))
  }

  for quantity in shelf.stock() { add(edit have, row.what, shelf.as_listed(quantity)) }
  if shelf.package is some(size) { add(edit package, row.what, size.quantity()) }

  is_plain = have.is_empty() and package.is_empty() and not shelf.is_plenty
  expect row.need == if is_plain { none } else { some(need) }
  expect row.has_plenty == shelf.is_plenty
  if shelf.is_plenty {
    expect row.buy.is_empty()
    return
  }

  expect row.have == have and row.buy.all((key, _) => need.has(key))
  for key, needed in need {
    at_home = have.get(key) else Exact(0)
    if key.ends_with("as needed") {
      expect row.buy.has(key)
    } else if not at_home.is_below(needed) {
      expect not row.buy.has(key)
    } else if package.get(key) is some(size) {
      in_all = at_home.plus(row.buy[key])
      expect row.buy[key].over(size).is_whole()
      expect not in_all.is_below(needed) and in_all.is_below(needed.plus(size))
    } else {
      expect at_home.plus(row.buy[key]) == needed
    }
  }
}
