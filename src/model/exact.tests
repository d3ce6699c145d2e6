// The model's own fractions and units, so that a slip in the program's isn't made here too.
import big { Nat }

// It's in lowest terms, so `==` compares values.
pub data Exact { above: Nat, below: Nat }

pub fn Exact.new(above: Int, below: Int = 1) -> Exact {
  lowest(Nat.from_u64(u64(above)), Nat.from_u64(u64(below)))
}

fn lowest(above: Nat, below: Nat) -> Exact {
  common = above.gcd(below)
  (some(top), some(bottom)) =
    (above.div_rem(common), below.div_rem(common)) else panic("a denominator isn't zero")
  Exact { above: top.quotient, below: bottom.quotient }
}

pub fn Exact.plus(self, other: Exact) -> Exact {
  lowest(@above.mul(other.below).add(other.above.mul(@below)), @below.mul(other.below))
}

pub fn Exact.minus(self, other: Exact) -> Exact {
  left = @above.mul(other.below).checked_sub(other.above.mul(@below)) else panic("she's short")
  lowest(left, @below.mul(other.below))
}

pub fn Exact.times(self, other: Exact) -> Exact {
  lowest(@above.mul(other.above), @below.mul(other.below))
}

pub fn Exact.over(self, other: Exact) -> Exact {
  lowest(@above.mul(other.below), @below.mul(other.above))
}

pub fn Exact.is_below(self, other: Exact) -> Bool {
  @above.mul(other.below).compare(other.above.mul(@below)) < 0
}

pub fn Exact.is_whole(self) -> Bool { @below == Nat.from_u64(1) }

// `size` is how many of the `base` unit it holds.
pub table Unit | singular: Str | plural: Str | base: Str | size: Int {
  count        | ""            | ""          | ""        | 1
  teaspoon     | "tsp"         | "tsp"       | "tsp"     | 1
  tablespoon   | "tbsp"        | "tbsp"      | "tsp"     | 3
  cup          | "cup"         | "cups"      | "tsp"     | 48
  ounce        | "oz"          | "oz"        | "oz"      | 1
  pound        | "lb"          | "lb"        | "oz"      | 16
  gram         | "g"           | "g"         | "g"       | 1
  kilogram     | "kg"          | "kg"        | "g"       | 1000
  milliliter   | "ml"          | "ml"        | "ml"      | 1
  liter        | "l"           | "l"         | "ml"      | 1000
  serving      | "serving"     | "servings"  | "serving" | 1
  batch        | "batch"       | "batches"   | "batch"   | 1
}

// So many of a base unit.
pub data Quantity { number: Exact, base: Text }

pub fn Unit.of(self, number: Exact) -> Quantity {
  Quantity { number: number.times(Exact(@size)), base: @base }
}

pub fn Quantity.times(self, factor: Exact) -> Quantity {
  Quantity { number: @number.times(factor), base: @base }
}

// Totals by what they're of. A key such as "oil/tsp" has the base unit, and "oil/as needed" is
// zero.
pub type Tally = Map<Text, Exact>

pub fn add(edit tally: Tally, what: Str, quantity: Quantity?) {
  edit total = tally.get_or_insert("{what}/{quantity?.base else "as needed"}", Exact(0))
  if quantity is some(more) { total = total.plus(more.number) }
}
