// Reads the two written texts as a cook would, with none of the program's own code.
import big { Nat }
import ./exact { Exact, Quantity, Tally, Unit, add }

// `what` is an ingredient, or the title of another card.
pub data Listed { what: Text, quantity: Quantity? }

// A step, or a line's note, and the cautions under it.
pub data Remark { words: Text, cautions: List<Text> = [] }

// One adapted recipe.
pub data Card { makes: Quantity, lines: List<Listed>, remarks: List<Remark> = [] }

// One meal's cards, by title.
pub type Page = Map<Text, Card>

fn number(word: Str) -> Exact? {
  (above, below) = word.cut('/')
  Exact { above: try Nat.parse_decimal(above), below: try Nat.parse_decimal(below else "1") }
}

// Reads the start of text such as "1 1/2 cups oil", and returns the rest too.
fn read_term(text: Str) -> (Quantity, Text) {
  var words = text.words().map(word => Text(word)), total = Exact(0)
  while words.first() is some(word) and number(word) is some(part) {
    total = total.plus(part)
    _ = words.remove(0)
  }

  expect total != Exact(0)
  unit = Unit.all.first_where(
    each => words.first() == each.singular or words.first() == each.plural
  ) else return (Unit.count.of(total), words.join(" "))
  (unit.of(total), words[1..].join(" "))
}

// Reads text such as "1 cup + 2 tsp oil", or "some salt".
fn read_listed(text: Str) -> Listed {
  if text.strip_prefix("some ") is some(what) { return Listed { what, quantity: none } }
  terms = text.split_text(" + ").map(read_term)
  var quantity = copy terms[0].0
  for (more, _) in terms[1..] {
    expect more.base == quantity.base
    quantity.number = quantity.number.plus(more.number)
  }

  Listed { what: terms[terms.size - 1].1, quantity }
}

pub fn read_recipes(text: Str) -> List<Page> {
  var pages = List<Page>(), title = ""
  lines = text.lines()
  for at, line in lines {
    if line.starts_with("==") { pages.push(Map()) }
    edit page = pages.last() else continue
    if line.strip_prefix("Makes ") is some(rest) {
      title = lines[at - 2]
      expect not page.has(title)
      makes = read_listed(rest.cut(',').0).quantity else panic("a card says what it makes")
      page[title] = Card { makes, lines: [] }
    } else if line.strip_prefix("- ") is some(rest) {
      page[title].lines.push(read_listed(rest.cut_text(" (instead of").0.cut(',').0))
      page[title].remarks.push(Remark { words: rest.cut(',').1 else "" })
    } else if line.strip_prefix("1. ") is some(step) {
      page[title].remarks.push(Remark { words: step })
    } else if line.strip_prefix("  ! Mentions ") is some(caution) {
      edit remark = page[title].remarks.last() else panic("a caution is under a line or a step")
      remark.cautions.push(caution)
    }
  }

  pages
}

// Every line that doesn't name another card.
pub fn ingredients(pages: [Page]) -> List<Listed> {
  var lines = List<Listed>()
  for page in pages {
    for _, card in page {
      lines.append(card.lines.filter(line => not page.has(line.what)))
    }
  }

  lines
}

// One row of the shopping list. `need` is none if it only says what to buy.
pub data ListRow {
  what: Text,
  is_at_home: Bool,
  buy: Tally,
  need: Tally?,
  have: Tally,
  has_plenty: Bool,
}

// What to buy on one trip. `heading` is its lines before the first blank one.
pub data Part { heading: List<Text>, rows: List<ListRow> }

pub fn read_list(text: Str) -> List<Part> {
  var parts = List<Part>()
  for paragraph in text.split_text("\n\n") {
    if paragraph.starts_with("Shopping list") {
      parts.push(Part { heading: paragraph.lines().map(line => Text(line)), rows: [] })
    } else {
      parts[parts.size - 1].rows.append(read_section(paragraph))
    }
  }

  parts
}

fn read_section(text: Str) -> List<ListRow> {
  var rows = List<ListRow>(), is_at_home = false
  for line in text.lines() {
    if line == "Already at home" { is_at_home = true }
    (what, some(rest)) = line.trim_prefix("[ ] ").cut_text(": ") else continue
    expect line.starts_with("[ ] ") != is_at_home
    (before, have) = rest.trim_suffix(")").cut_text(", have ")
    (buy, need) = before.cut_text(if is_at_home { "need " } else { " (need " })
    rows.push(ListRow {
      what,
      is_at_home,
      buy: if buy is "" | "nothing" { Tally() } else { read_totals(what, buy) },
      need: need.map(totals => read_totals(what, totals)),
      have: if have is some(totals) and totals != "plenty" {
        read_totals(what, totals)
      } else {
        Tally()
      },
      has_plenty: have == "plenty",
    })
  }

  rows
}

// Reads text such as "3 cups + 2 × 1 kg + more as needed".
fn read_totals(what: Str, text: Str) -> Tally {
  var tally = Tally()
  if text.ends_with("as needed") { add(edit tally, what, none) }
  terms = text.split_text(" + ").filter(part => not part.ends_with("as needed"))
  for term in terms {
    (first, size) = term.cut_text(" × ")
    count = if size is none { Exact(1) } else { number(first) else panic("packages are counted") }
    (quantity, noun) = read_term(size else first)

    // Beside another term, a bare number would seem to share its unit.
    expect noun == if quantity.base.is_empty() and terms.size > 1 { what } else { "" }
    add(edit tally, what, quantity.times(count))
  }

  tally
}

// One ingredient of a dish, and the titles of the cards that lead to it.
pub data Used { titles: List<Text>, line: Listed }

// Cooks from a page. `drawn` is how much of each card has been called for.
pub data Cooking { page: Page, drawn: Tally = Map() }

// Follows the dish's card down to its ingredients.
pub fn Cooking.serve(edit self, dish: Str, quantity: Quantity) -> List<Used> {
  own = "{dish} (separate batch)"
  @draw([], if @page.has(own) { own } else { Text(dish) }, quantity)
}

fn Cooking.draw(edit self, above: [Text], title: Str, quantity: Quantity) -> List<Used> {
  card = copy @page[title]
  expect quantity.base == card.makes.base
  add(edit @drawn, title, quantity)
  titles = above + [Text(title)]
  var used = List<Used>()
  for line in card.lines {
    share = line.quantity.map(whole => whole.times(quantity.number.over(card.makes.number)))
    if @page.has(line.what) {
      used.append(@draw(titles, line.what, share else panic("a recipe is given an amount")))
    } else {
      used.push(Used { titles, line: Listed { what: line.what, quantity: share } })
    }
  }

  used
}

// Once every dish is served, no batch has run short and none is left over.
pub fn Cooking.expect_all_used(self) {
  var made = Tally()
  for title, card in @page { add(edit made, title, card.makes) }
  expect @drawn == made
}
