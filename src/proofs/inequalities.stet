// The inequalities behind the guarantee. They're usually stated with roots or logarithms, and are
// restated here for whole numbers.
import /src/root

// Bernoulli's inequality.
proof fn bernoulli(p: Int, q: Int, n: Int) {
  require p >= 0, q >= 0, n >= 0
  claim (n + 1) * p * q.power(n) <= p.power(n + 1) + n * q.power(n + 1)

  if n > 0 {
    bernoulli(p, q, n - 1)

    // Multiply both sides of that by p.
    lower = q.power(n - 1)
    mul_monotonic(n * p * lower, p.power(n) + (n - 1) * q * lower, p)

    // What's left over is n * q^(n - 1) times this square.
    prove (p - q) * (p - q) >= 0
  }
}

// What one more number does to a mean of n numbers.
proof fn mean_step(total: Int, v: Int, n: Int) {
  require total >= 0, v >= 0, n >= 1
  claim total.power(n) * v * (n + 1).power(n + 1) <= (total + v).power(n + 1) * n.power(n)

  p = n * (total + v)
  q = (n + 1) * total
  bernoulli(p, q, n)
  power_of_product(n, total + v, n + 1)
  power_of_product(n + 1, total, n)
  cancel(total.power(n) * v * (n + 1).power(n + 1), (total + v).power(n + 1) * n.power(n), n)
}

// The geometric mean of x copies of u and y copies of v is at most their arithmetic mean.
proof fn geometric_mean_is_lower(u: Int, v: Int, x: Int, y: Int) {
  require u >= 0, v >= 0, x >= 1, y >= 0
  claim u.power(x) * v.power(y) * (x + y).power(x + y) <= (x * u + y * v).power(x + y)
  decreases y

  if y == 0 {
    power_of_product(x, u, x)
  } else {
    n = x + y - 1
    total = x * u + (y - 1) * v
    geometric_mean_is_lower(u, v, x, y - 1)
    mean_step(total, v, n)
    prove v.power(y) == v * v.power(y - 1)
    cancel(u.power(x) * v.power(y) * (n + 1).power(n + 1), (total + v).power(n + 1), n.power(n))
  }
}

// a^x * b^y
spec fn blend(a: Int, b: Int, x: Int, y: Int) -> Int { a.power(x) * b.power(y) }

// Of all the ways to split a whole into a and b, the proportion x to y has the largest blend.
proof fn blend_of_disjoint_parts(a: Int, b: Int, whole: Int, x: Int, y: Int) {
  require a >= 0, b >= 0, a + b <= whole, x >= 1, y >= 1
  claim blend(a, b, x, y) * (x + y).power(x + y) <= blend(x, y, x, y) * whole.power(x + y)

  geometric_mean_is_lower(a * y, b * x, x, y)

  // These are a / x and b / y, scaled to whole numbers, so their total is a multiple of a + b.
  prove x * (a * y) + y * (b * x) == (x * y) * (a + b)
  power_of_product(a, y, x)
  power_of_product(b, x, y)
  power_of_product(x * y, a + b, x + y)
  power_of_product(x, y, x + y)
  power_of_sum(x, x, y)
  power_of_sum(y, x, y)
  common = x.power(y) * y.power(x)
  cancel(blend(a, b, x, y) * (x + y).power(x + y), blend(x, y, x, y) * (a + b).power(x + y), common)
  power_grows_with_base(a + b, whole, x + y)
  mul_monotonic((a + b).power(x + y), whole.power(x + y), blend(x, y, x, y))
}

proof fn blend_of_any_parts(a: Int, b: Int, whole: Int, x: Int, y: Int) {
  require 0 <= a <= whole, 0 <= b <= whole, x >= 0, y >= 0
  claim 0 <= blend(a, b, x, y) <= whole.power(x + y)

  blend_grows(a, b, whole, whole, x, y)
  power_of_sum(whole, x, y)
}

proof fn blend_grows(a: Int, b: Int, high_a: Int, high_b: Int, x: Int, y: Int) {
  require 0 <= a <= high_a, 0 <= b <= high_b
  claim 0 <= blend(a, b, x, y) <= blend(high_a, high_b, x, y)

  power_grows_with_base(a, high_a, x)
  power_grows_with_base(b, high_b, y)
}

proof fn blend_of_powers(a: Int, b: Int, x: Int, y: Int, n: Int) {
  require x >= 0, y >= 0, n >= 0
  claim blend(a.power(n), b.power(n), x, y) == blend(a, b, x, y).power(n)

  powers_commute(a, n, x)
  power_of_product(a.power(x), b.power(y), n)
}

proof fn powers_commute(base: Int, m: Int, n: Int) {
  require m >= 0, n >= 0
  claim base.power(m).power(n) == base.power(n).power(m)

  power_of_power(base, m, n)
}

proof fn cancel(a: Int, b: Int, factor: Int) {
  require factor >= 1, a * factor <= b * factor
  claim a <= b
}

// The blend of a and b is below the whole's own by `slack` factors of (x + y)^(x + y) / (x^x y^y).
// Disjoint parts have a slack of 1, and slack adds up when numbers are multiplied.
pub spec fn has_slack(a: Int, b: Int, whole: Int, x: Int, y: Int, slack: Int) -> Bool {
  opaque
  a >= 0
    and b >= 0
    and whole >= 0
    and slack >= 0
    and blend(a, b, x, y) * (x + y).power(x + y).power(slack)
      <= blend(x, y, x, y).power(slack) * whole.power(x + y)
}

pub proof fn slack_of_parts(a: Int, b: Int, whole: Int, x: Int, y: Int, slack: Int) {
  require 0 <= a <= whole, 0 <= b <= whole, x >= 1, y >= 1
  require slack == 0 or (slack == 1 and a + b <= whole)
  claim has_slack(a, b, whole, x, y, slack)

  if slack == 0 {
    blend_of_any_parts(a, b, whole, x, y)
  } else {
    blend_of_disjoint_parts(a, b, whole, x, y)
  }
}

pub proof fn slack_of_powers(a: Int, b: Int, whole: Int, x: Int, y: Int, slack: Int, n: Int) {
  require has_slack(a, b, whole, x, y, slack), x >= 1, y >= 1, n >= 0
  claim has_slack(a.power(n), b.power(n), whole.power(n), x, y, slack * n)

  outer = (x + y).power(x + y)
  inner = blend(x, y, x, y)
  power_grows_with_base(
    blend(a, b, x, y) * outer.power(slack),
    inner.power(slack) * whole.power(x + y),
    n,
  )
  power_of_product(inner.power(slack), whole.power(x + y), n)
  power_of_power(outer, slack, n)
  blend_of_powers(a, b, x, y, n)
}

pub proof fn slack_of_products(
  a: Int,
  b: Int,
  whole: Int,
  slack: Int,
  next_a: Int,
  next_b: Int,
  next_whole: Int,
  next_slack: Int,
  x: Int,
  y: Int,
) {
  require has_slack(a, b, whole, x, y, slack),
    has_slack(next_a, next_b, next_whole, x, y, next_slack)
  require x >= 1, y >= 1
  claim has_slack(a * next_a, b * next_b, whole * next_whole, x, y, slack + next_slack)

  outer = (x + y).power(x + y)
  inner = blend(x, y, x, y)
  blend_grows(a, b, a, b, x, y)
  blend_grows(next_a, next_b, next_a, next_b, x, y)
  product_grows(
    blend(a, b, x, y) * outer.power(slack),
    blend(next_a, next_b, x, y) * outer.power(next_slack),
    inner.power(slack) * whole.power(x + y),
    inner.power(next_slack) * next_whole.power(x + y),
  )
  power_of_product(a, next_a, x)
  power_of_product(b, next_b, y)
  power_of_product(whole, next_whole, x + y)
  power_of_sum(outer, slack, next_slack)
  power_of_sum(inner, slack, next_slack)
}

// A form of Hölder's inequality: with enough slack, the roots of a and b add up to at most the
// root of the whole.
pub proof fn sum_is_within_whole(
  a: Int,
  b: Int,
  whole: Int,
  x: Int,
  y: Int,
  degree: Int,
  slack: Int,
) {
  require has_slack(a, b, whole, x, y, slack), x >= 1, y >= 1, 1 <= degree <= slack
  require x.power(degree) <= a, y.power(degree) <= b
  claim (x + y).power(degree) <= whole

  outer = (x + y).power(x + y)
  inner = blend(x, y, x, y)
  spare = slack - degree
  blend_of_any_parts(x, y, x + y, x, y)
  blend_grows(x.power(degree), y.power(degree), a, b, x, y)
  blend_of_powers(x, y, x, y, degree)
  power_of_sum(outer, degree, spare)
  power_of_sum(inner, degree, spare)
  power_grows_with_base(inner, outer, spare)
  powers_commute(x + y, x + y, degree)
  root.power_keeps_order(whole, (x + y).power(degree), x + y)
}
