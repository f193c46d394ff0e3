// Sizes that are raised to fractions and multiplied make a root of a whole number. This module
// rounds and compares such roots with integer powers, and no floats.
import big { Nat }

// The denominator of a set of weights.
pub type Degree = Int where 1 <= it <= 1 << 31

// The `degree`th root of `radicand`.
pub type Root { pub readonly radicand: Nat, pub readonly degree: Degree, pub readonly floor: Nat }
  // `floor` is the root, rounded down.
  claim @floor.value().power(@degree) <= @radicand.value() < (@floor.value() + 1).power(@degree)

pub fn Root.new(take radicand: Nat, degree: Degree) -> Root {
  claim result.radicand == old radicand and result.degree == degree

  floor = if degree == 1 { radicand } else { bisect(radicand, degree) }
  Root { radicand, degree, floor }
}

fn bisect(radicand: Nat, degree: Degree) -> Nat {
  claim result.value().power(degree) <= radicand.value() < (result.value() + 1).power(degree)

  one = Nat.from_u64(1)
  bits = radicand.bit_length().ceil_div(degree)
  var low = Nat.zero(), high = raise(Nat.from_u64(2), bits)
  proof power_of_power(2, bits, degree)
  proof power_grows_with_exponent(2, radicand.bit_length(), bits * degree)
  proof powers_agree(2, radicand.bit_length())
  while low.add(one).compare(high) != 0 {
    invariant low.value().power(degree) <= radicand.value() < high.value().power(degree)

    middle = low.add(high).shr(1)
    if raise(middle, degree).compare(radicand) <= 0 { low = middle } else { high = middle }
  }

  low
}

// Returns -1, 0 or 1, as this root is less than, equal to or greater than the other.
pub fn Root.compare(self, other: Root) -> Int {
  // It's the order of the two roots once both are raised to the product of their degrees.
  claim result
    == (@radicand.value().power(other.degree) - other.radicand.value().power(@degree)).sign()

  // The floors nearly always decide, and save raising a large number to a large power.
  by_floor = @floor.compare(other.floor)
  proof floors_decide(self, other)
  proof floors_decide(other, self)
  if by_floor != 0 { return by_floor }
  if @degree == other.degree {
    proof power_keeps_order(@radicand.value(), other.radicand.value(), @degree)
    proof power_keeps_order(other.radicand.value(), @radicand.value(), @degree)
    return @radicand.compare(other.radicand)
  }

  raise(@radicand, other.degree).compare(raise(other.radicand, @degree))
}

pub fn higher(a: Root, b: Root) -> Root {
  if a.compare(b) >= 0 { a } else { b }
}

// Whether one root is at most another, exactly.
pub spec fn is_at_most(low: Root, high: Root) -> Bool {
  low.radicand.value().power(high.degree) <= high.radicand.value().power(low.degree)
}

// The same as `base.pow(exponent)`, with its claim in terms of std's powers.
pub fn raise(base: Nat, exponent: Size) -> Nat {
  claim result.value() == base.value().power(exponent)

  proof powers_agree(base.value(), exponent)
  base.pow(exponent)
}

proof fn powers_agree(base: Int, exponent: Int) {
  claim big.power(base, exponent) == base.power(exponent)
}

pub proof fn power_keeps_order(low: Int, high: Int, exponent: Int) {
  require low >= 0, exponent >= 1
  claim if low < high { low.power(exponent) < high.power(exponent) }
}

pub proof fn floors_decide(low: Root, high: Root) {
  claim if low.floor.value() < high.floor.value() {
    low.radicand.value().power(high.degree) < high.radicand.value().power(low.degree)
  }

  if low.floor.value() < high.floor.value() {
    between = high.floor.value()
    power_grows_with_base(low.floor.value() + 1, between, low.degree)
    power_keeps_order(low.radicand.value(), between.power(low.degree), high.degree)
    power_grows_with_base(between.power(high.degree), high.radicand.value(), low.degree)
    power_of_power(between, low.degree, high.degree)
  }
}

pub proof fn order_is_transitive(a: Root, b: Root, c: Root) {
  claim if is_at_most(a, b) and is_at_most(b, c) { is_at_most(a, c) }

  if is_at_most(a, b) and is_at_most(b, c) {
    // Raise all three roots to the product of their degrees.
    raise_both(a.radicand.value(), b.degree, b.radicand.value(), a.degree, c.degree)
    raise_both(b.radicand.value(), c.degree, c.radicand.value(), b.degree, a.degree)
    power_keeps_order(
      c.radicand.value().power(a.degree),
      a.radicand.value().power(c.degree),
      b.degree,
    )
    power_of_power(b.radicand.value(), a.degree, c.degree)
  }
}

proof fn raise_both(low: Int, m: Int, high: Int, n: Int, k: Int) {
  require low >= 0, m >= 0, n >= 0, k >= 0, low.power(m) <= high.power(n)
  claim low.power(k).power(m) <= high.power(k).power(n)

  power_grows_with_base(low.power(m), high.power(n), k)
  power_of_power(low, m, k)
}
