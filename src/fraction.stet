// Exact positive fractions of any size. Scaling through nested recipes multiplies denominators, so
// a fixed width would have to round or overflow.
import big { Nat }
import unicode

// It's always in lowest terms, so `==` compares values.
pub type Fraction { pub readonly numerator: Nat, pub readonly denominator: Nat }
  claim @numerator.value() > 0 and @denominator.value() > 0

// A fraction in a proof, whose numbers have no limit and are never reduced.
pub spec data Ratio { above: Int, below: Int }

pub spec fn Fraction.ratio(self) -> Ratio {
  Ratio { above: @numerator.value(), below: @denominator.value() }
}

pub spec fn Fraction.is_exactly(self, ratio: Ratio) -> Bool {
  @numerator.value() * ratio.below == ratio.above * @denominator.value()
}

pub spec fn ratio_sum(a: Ratio, b: Ratio) -> Ratio {
  Ratio { above: a.above * b.below + b.above * a.below, below: a.below * b.below }
}

pub spec fn ratio_difference(a: Ratio, b: Ratio) -> Ratio {
  Ratio { above: a.above * b.below - b.above * a.below, below: a.below * b.below }
}

// It's for ratios whose `below` is positive.
pub spec fn ratio_is_less(a: Ratio, b: Ratio) -> Bool { a.above * b.below < b.above * a.below }

pub spec fn ratio_is_same(a: Ratio, b: Ratio) -> Bool {
  a.below > 0 and b.below > 0 and a.above * b.below == b.above * a.below
}

pub spec fn ratio_product(a: Ratio, b: Ratio) -> Ratio {
  Ratio { above: a.above * b.above, below: a.below * b.below }
}

pub spec fn ratio_quotient(a: Ratio, b: Ratio) -> Ratio {
  Ratio { above: a.above * b.below, below: a.below * b.above }
}

const glyphs = [
  ("½", 1, 2),
  ("⅓", 1, 3),
  ("⅔", 2, 3),
  ("¼", 1, 4),
  ("¾", 3, 4),
  ("⅕", 1, 5),
  ("⅖", 2, 5),
  ("⅗", 3, 5),
  ("⅘", 4, 5),
  ("⅙", 1, 6),
  ("⅚", 5, 6),
  ("⅐", 1, 7),
  ("⅛", 1, 8),
  ("⅜", 3, 8),
  ("⅝", 5, 8),
  ("⅞", 7, 8),
  ("⅑", 1, 9),
  ("⅒", 1, 10),
]

pub type Positive = Int where it >= 1

pub fn Fraction.new(numerator: Positive, denominator: Positive = 1) -> Fraction {
  reduced(Nat.from_u64(u64(numerator)), Nat.from_u64(u64(denominator)))
}

fn reduced(numerator: Nat, denominator: Nat) -> Fraction {
  proved require numerator.value() > 0 and denominator.value() > 0
  claim result.is_exactly(Ratio { above: numerator.value(), below: denominator.value() })

  common = numerator.gcd(denominator)
  Fraction {
    numerator: divided_evenly(numerator, common),
    denominator: divided_evenly(denominator, common),
  }
}

fn divided_evenly(number: Nat, divisor: Nat) -> Nat {
  claim result.value() * divisor.value() == number.value() and divisor.value() > 0

  division = number.div_rem(divisor) else panic("a common divisor isn't zero")
  if not division.remainder.is_zero() { panic("a common divisor leaves nothing over") }
  division.quotient
}

pub fn Fraction.plus(self, other: Fraction) -> Fraction {
  claim result.is_exactly(ratio_sum(@ratio(), other.ratio()))

  reduced(
    @numerator.mul(other.denominator).add(other.numerator.mul(@denominator)),
    @denominator.mul(other.denominator),
  )
}

// It's none if nothing would be left.
pub fn Fraction.minus(self, other: Fraction) -> Fraction? {
  claim (result is not none) == ratio_is_less(other.ratio(), @ratio())
  claim if result is some(found) { found.is_exactly(ratio_difference(@ratio(), other.ratio())) }

  left = try @numerator.mul(other.denominator).checked_sub(other.numerator.mul(@denominator))
  positive(left, @denominator.mul(other.denominator))
}

pub fn Fraction.times(self, other: Fraction) -> Fraction {
  claim result.is_exactly(ratio_product(@ratio(), other.ratio()))

  reduced(@numerator.mul(other.numerator), @denominator.mul(other.denominator))
}

pub fn Fraction.over(self, other: Fraction) -> Fraction {
  claim result.is_exactly(ratio_quotient(@ratio(), other.ratio()))

  reduced(@numerator.mul(other.denominator), @denominator.mul(other.numerator))
}

// Adding to a running total keeps it exact, however its sum so far has been reduced.
pub proof fn total_stays_exact(total: Fraction, so_far: Ratio, more: Fraction, next: Fraction) {
  require total.is_exactly(so_far), next.is_exactly(ratio_sum(total.ratio(), more.ratio()))
  claim next.is_exactly(ratio_sum(so_far, more.ratio()))
}

// The same goes if what's added has been reduced as well.
pub proof fn sum_stays_exact(
  total: Fraction,
  so_far: Ratio,
  more: Fraction,
  added: Ratio,
  next: Fraction,
) {
  require total.is_exactly(so_far),
    more.is_exactly(added),
    next.is_exactly(ratio_sum(total.ratio(), more.ratio()))
  claim next.is_exactly(ratio_sum(so_far, added))
}

// Multiplying is exact too, however the factor has been reduced.
pub proof fn product_stays_exact(
  base: Fraction,
  factor: Fraction,
  ratio: Ratio,
  product: Fraction,
) {
  require factor.is_exactly(ratio), product.is_exactly(ratio_product(base.ratio(), factor.ratio()))
  claim product.is_exactly(ratio_product(base.ratio(), ratio))
}

// Reducing a ratio doesn't change how it compares with another.
pub proof fn order_stays(lowest: Fraction, ratio: Ratio, other: Ratio) {
  require lowest.is_exactly(ratio), ratio.below > 0
  claim ratio_is_less(other, lowest.ratio()) == ratio_is_less(other, ratio)
  claim ratio_is_less(lowest.ratio(), other) == ratio_is_less(ratio, other)
}

// Either of two ratios that are the same can stand for the other.
pub proof fn interchangeable(a: Ratio, b: Ratio, other: Ratio) {
  require ratio_is_same(a, b), other.below > 0
  claim ratio_is_same(other, a) == ratio_is_same(other, b)
  claim ratio_is_less(a, other) == ratio_is_less(b, other)
  claim ratio_is_same(ratio_sum(a, other), ratio_sum(b, other))
  claim ratio_is_same(ratio_difference(a, other), ratio_difference(b, other))
}

pub fn Fraction.is_above_one(self) -> Bool { @numerator.compare(@denominator) > 0 }

pub fn Fraction.is_below_one(self) -> Bool { @numerator.compare(@denominator) < 0 }
pub fn Fraction.is_whole(self) -> Bool { @split(Fraction(1)).1 is none }

// Splits this into as many whole steps as fit, and what's left. A part that would be zero is none.
pub fn Fraction.split(self, step: Fraction) -> (Fraction?, Fraction?) {
  steps = @over(step)
  division = steps.numerator.div_rem(steps.denominator) else panic("a denominator isn't zero")
  (
    positive(division.quotient, Nat.from_u64(1)).map(whole => whole.times(step)),
    positive(division.remainder, steps.denominator).map(rest => rest.times(step)),
  )
}

pub spec fn Fraction.is_multiple_of(self, step: Fraction) -> Bool {
  any count: Ratio {
    count.below == 1 and @is_exactly(ratio_product(count, step.ratio()))
  }
}

// Rounds it up to the fewest whole steps that cover it.
pub fn Fraction.rounded_up(self, step: Fraction) -> Fraction {
  claim result.is_multiple_of(step) and not ratio_is_less(result.ratio(), @ratio())
  claim ratio_is_less(ratio_difference(result.ratio(), step.ratio()), @ratio())

  count = divided_up(@numerator.mul(step.denominator), @denominator.mul(step.numerator))
  spec exact = ratio_product(Ratio { above: count.value(), below: 1 }, step.ratio())
  prove ratio_is_less(exact, ratio_sum(@ratio(), step.ratio()))
  rounded = reduced(count.mul(step.numerator), step.denominator)
  proof order_stays(rounded, exact, @ratio())
  proof order_stays(rounded, exact, ratio_sum(@ratio(), step.ratio()))
  rounded
}

fn divided_up(number: Nat, divisor: Nat) -> Nat {
  claim number.value() <= result.value() * divisor.value() < number.value() + divisor.value()

  division = number.div_rem(divisor) else panic("a step isn't zero")
  division.quotient.add(Nat.from_u64(if division.remainder.is_zero() { 0 } else { 1 }))
}

fn positive(numerator: Nat, denominator: Nat) -> Fraction? {
  if numerator.is_zero() or denominator.is_zero() { return none }
  reduced(numerator, denominator)
}

// Reads one word, such as 2, 3/4, 1.5, ½ or 1½. Zero isn't a Fraction.
pub fn Fraction.parse(word: Str) -> Fraction? {
  for (glyph, numerator, denominator) in glyphs {
    whole = word.strip_suffix(glyph) else continue
    part = Fraction(numerator, denominator)
    if whole.is_empty() { return part }
    return (try positive(try Nat.parse_decimal(whole), Nat.from_u64(1))).plus(part)
  }

  if word.cut('/') is (above, some(below)) {
    return positive(try Nat.parse_decimal(above), try Nat.parse_decimal(below))
  }

  (whole, after_point) = word.cut('.')
  places = after_point else ""
  positive(try Nat.parse_decimal("{whole}{places}"), Nat.from_u64(10).pow(places.size))
}

pub fn starts_with_number(text: Str) -> Bool {
  text.trim_prefix(".").get(0) is some('0'..='9') or glyphs.any(glyph => text.starts_with(glyph.0))
}

// This counts "↉" too. It's the one-character fraction that's zero, so it isn't among the glyphs.
pub fn starts_like_number(text: Str) -> Bool {
  text.words().first() is some(word) and (starts_with_number(word) or word == "↉")
}

// The fraction that the text begins with, such as 3/4 or ½, whatever follows it.
pub fn at_start(text: Str) -> Fraction? {
  if glyphs.first_where(glyph => text.starts_with(glyph.0)) is some((_, numerator, denominator)) {
    return Fraction(numerator, denominator)
  }

  (above, rest) = split_digits(text)
  (below, _) = split_digits(try rest.strip_prefix("/"))
  Fraction.parse("{above}/{below}")
}

// If the text begins with a mixed number such as 1-1/2, this puts a space for its hyphen.
pub fn unhyphenated(text: Str) -> Text {
  (whole, rest) = split_digits(text)
  part = after_hyphen(rest) else return text
  if not whole.is_empty() and at_start(part)?.is_below_one() == true {
    "{whole} {part}"
  } else {
    text
  }
}

// A dash isn't a hyphen.
pub fn after_hyphen(text: Str) -> Str? {
  text.strip_prefix("-") else text.strip_prefix("\u{2010}") else text.strip_prefix("\u{2011}")
}

fn split_digits(text: Str) -> (Str, Str) {
  unicode.split_prefix_where(text, char => char is '0'..='9')
}

// Writes it as a cook would, as in 2, 3/4 or 1 1/2.
pub fn Fraction.text(self) -> Text {
  (whole, rest) = @split(Fraction(1))
  var parts = List<Text>()
  if whole is some(part) { parts.push(part.numerator.decimal()) }
  if rest is some(part) { parts.push("{part.numerator}/{part.denominator}") }
  parts.join(" ")
}
