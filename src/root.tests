type SmallDegree = Int where 1 <= it <= 12

fn root_of(radicand: u64, degree: Degree) -> Root { Root(Nat.from_u64(radicand), degree) }

test "rounds down" {
  expect root_of(1_000_000_000, 2).floor.decimal() == "31622"
  expect root_of(0, 3).floor.decimal() == "0"
  expect root_of(1, 7).floor.decimal() == "1"
}

test "a perfect power's root is exact, and one less rounds down" (base: u64, degree: SmallDegree) {
  next = Nat.from_u64(base).add(Nat.from_u64(1))
  power = next.pow(degree)
  one_less = power.checked_sub(Nat.from_u64(1)) else panic("the power is positive")
  expect Root(power, degree).floor == next
  expect Root(one_less, degree).floor == Nat.from_u64(base)
}

test "tells apart roots that a float can't" {
  n: u64 = 1 << 62
  expect root_of(n + 1, 2).compare(root_of(1 << 31, 1)) == 1
  expect root_of(n, 2).compare(root_of(1 << 31, 1)) == 0
  expect root_of(n + 1, 2).compare(root_of(n + 2, 2)) == -1
  expect root_of(2, 2).compare(root_of(3, 3)) == -1
  expect root_of(2, 2).compare(root_of(4, 4)) == 0
}
