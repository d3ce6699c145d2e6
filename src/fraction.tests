type Small = Int where 1 <= it <= 1000

test "numbers are read as cooks write them" {
  expect Fraction.parse("2") == Fraction(2)
  expect Fraction.parse("6/8") == Fraction(3, 4)
  expect Fraction.parse("0.1") == Fraction(1, 10)
  expect Fraction.parse(".5") == Fraction(1, 2)
  expect Fraction.parse("⅔") == Fraction(2, 3)
  expect Fraction.parse("1½") == Fraction(3, 2)
}

test "zero, a negative number and a range aren't quantities" {
  expect Fraction.parse(each("", "0", "0/3", "1/0", "0.0", "-1", "2-3", "1.2.3", ".", "x½")) is none
}

test "a fraction is written as a mixed number" {
  expect Fraction(4, 2).text() == "2"
  expect Fraction(3, 4).text() == "3/4"
  expect Fraction(10, 3).text() == "3 1/3"
}

test "arithmetic agrees with whole numbers" (a: Small, b: Small, c: Small, d: Small) {
  expect Fraction(a, b).plus(Fraction(c, d)) == Fraction(a * d + c * b, b * d)
  expect Fraction(a, b).times(Fraction(c, d)) == Fraction(a * c, b * d)
  expect Fraction(a, b).over(Fraction(c, d)) == Fraction(a * d, b * c)
  left = Positive.of(a * d - c * b).map(above => Fraction(above, b * d))
  expect Fraction(a, b).minus(Fraction(c, d)) == left
  expect Fraction(a, b).rounded_up(Fraction(c, d)) == Fraction((a * d).ceil_div(b * c) * c, d)
}

test "a third of a third, a hundred times over, is still exact" {
  var part = Fraction(1)
  for _ in 0..100 { part = part.over(Fraction(3)) }
  for _ in 0..100 { part = part.plus(part).plus(part) }
  expect part == Fraction(1)
}

test "a split leaves whole steps and less than one more" {
  expect Fraction(7, 8).split(Fraction(1, 4)) == (Fraction(3, 4), Fraction(1, 8))
  expect Fraction(1, 8).split(Fraction(1, 4)) == (none, Fraction(1, 8))
  expect Fraction(1, 2).split(Fraction(1, 4)) == (Fraction(1, 2), none)
}
