import random
import ./model { determined }
import ./samples { any_description, random_description, tables_in, tangled_description }
import ./samples { schema_description, with_limits }

// The rounded ceiling that a report would print, which has been through the check.
fn printed_ceiling(text: Str) -> Text { lowest_ceiling(tables_in(text)).value.floor.decimal() }

// The same number as the search for an order gets it, without the check.
fn unchecked_ceiling(text: Str) -> Text { lowest_value(tables_in(text)).floor.decimal() }

// The model tries every corner.
fn expect_lowest_of_all_corners(tables: [Table]) {
  found = model.value_of(lowest_ceiling(tables).value)
  expect model.compare(found, model.lowest_value(tables)) == 0
}

// A simpler model: try all weights in sixths, which for four tables include every corner.
fn expect_lowest_of_all_sixths(tables: [Table]) {
  reaches = tables.map(each => determined(tables, Set.of(each.columns)))
  everything = Set.of(tables.flat_map(each => each.columns))

  var lowest: Nat? = none
  for code in 0..7 * 7 * 7 * 7 {
    sixths = [code % 7, code / 7 % 7, code / 49 % 7, code / 343]
    covered = everything.keys().filter(column => {
      [0, 1, 2, 3].sum(id => if reaches[id].has(column) { sixths[id] } else { 0 }) >= 6
    })

    if determined(tables, Set.of(covered)) != everything { continue }
    var product = Nat.from_u64(1)
    for id, each in tables {
      product = product.mul(Nat.from_u64(u64(each.rows)).pow(sixths[id]))
    }

    if lowest is some(rival) and rival.compare(product) <= 0 { continue }
    lowest = product
  }

  found = lowest_ceiling(tables).value
  expect found.radicand.pow(6 / found.degree) == lowest
}

// For joins where the model is too slow, the search by keys can take limits as tables.
fn value_that_both_searches_find(text: Str) -> Root {
  tables = tables_in(text)
  found = lowest_value(tables)
  factors = places.factors_of(tables, places.all_places(tables))
  expect found.compare(lowest_value(factors.map(each => Table { ..each, limits: [] }))) == 0
  found
}

test "a triangle's ceiling is the size to the power 3/2, unless rows may repeat" {
  triangle = """
    table r 100 rows (a, b) distinct
    table s 100 rows (b, c) distinct
    table t 100 rows (a, c) distinct
    """
  expect printed_ceiling(triangle) == "1000"
  expect printed_ceiling(triangle.replace("distinct", "")) == "1000000"
  expect printed_ceiling(triangle.replace("(b, c) distinct", "(b, c) key (b)")) == "100"
}

test "a lookup by key adds no rows" {
  expect printed_ceiling("table o 900 rows (c) table c 30 rows (c, city) key (c)") == "900"
}

test "a key of two columns is determined by two small tables together" {
  expect printed_ceiling("""
    table days 7 rows (day) distinct
    table shops 10 rows (shop) distinct
    table sales 1,000,000 rows (day, shop, total) key (day, shop)
    """)
    == "70"
}

test "a triangle may close through a table with two keys" {
  expect printed_ceiling("""
    table r 100 rows (a, id) distinct
    table users 1,000,000 rows (id, email) key (id) key (email)
    table s 100 rows (email, c) distinct
    table t 100 rows (a, c) distinct
    """)
    == "1000"
}

test "the cheapest of three keys is the one to cover" {
  (a, b, c) = each((2, 3, 50), (2, 50, 3), (50, 2, 3))
  expect printed_ceiling("""
    table big 1,000,000 rows (a, b, c) key (a, b) key (b, c) key (a, c)
    table ra {a} rows (a) distinct
    table rb {b} rows (b) distinct
    table rc {c} rows (c) distinct
    """)
    == "6"
}

test "an empty table empties the join" {
  expect printed_ceiling("table r 0 rows (a) table s 5 rows (b)") == "0"
}

test "thirty-one triangles all get halves" {
  var text = ""
  for at in 0..31 {
    for (a, b) in [("a", "b"), ("b", "c"), ("a", "c")] {
      text.add("table {a}{b}{at} 100 rows ({a}{at}, {b}{at}) distinct\n")
    }
  }

  expect printed_ceiling(text) == "1" + "000".repeat(31)
}

test "no weights give a lower ceiling" (seed: u32) {
  var rng = random.new(seed)
  expect_lowest_of_all_sixths(tables_in(random_description(edit rng, 4)))
}

// Ordinary samples seldom leave the search more than one choice.
test "no weights are lower when a large table has many keys to choose from" (seed: u32) {
  var rng = random.new(seed)
  columns: List<Text> = ["a", "b", "c", "d", "e", "f"]
  var hub = "table hub 1,000,000 rows ({columns.join(", ")})"
  for _ in 0..5 { hub.add(" key ({rng.sample(columns, 2).join(", ")})") }
  others = random_description(edit rng, 3).lines().map(line => line.cut(')').0 + ") distinct")
  expect_lowest_of_all_sixths(tables_in("{hub} {others.join(" ")}"))
}

test "no weights are lower on five to eight tables" (seed: u32) {
  var rng = random.new(seed)
  expect_lowest_of_all_corners(tables_in(any_description(edit rng, 5 + Int(seed % 4))))
}

test "no weights are lower when two large tables both have keys to choose from" (seed: u32) {
  var rng = random.new(seed)
  columns: List<Text> = ["a", "b", "c", "d", "e", "f", "g"]
  var text = tangled_description(edit rng, 3 + Int(seed % 3))
  for name in ["left", "right"] {
    own = rng.sample(columns, 6)
    text.add("table {name} {Int.max_value()} rows ({own.join(", ")})")
    for _ in 0..4 {
      text.add(" key ({rng.sample(own, 2 + rng.below(3)).join(", ")})")
    }

    text.add("\n")
  }

  expect_lowest_of_all_corners(tables_in(text))
}

// Such weights need five tables or more, and are too rare to leave to a few generated seeds.
test "no weights are lower when the best are in quarters, fifths or finer" {
  var rng = random.new(1), checked = 0
  for _ in 0..2_000 {
    tables = tables_in(tangled_description(edit rng, 7))
    if lowest_ceiling(tables).cover.denominator <= 3 { continue }
    expect_lowest_of_all_corners(tables)
    checked += 1
  }

  expect checked >= 20
}

test "a limit multiplies a ceiling in place of its table's size" {
  shop = """
    table items 4,000,000 rows (item_id, order_id) key (item_id)
    table payments 1,200,000 rows (payment_id, order_id) key (payment_id)
    """
  expect unchecked_ceiling(shop) == "4800000000000"
  expect unchecked_ceiling(shop + " at most 5 rows per (order_id)") == "20000000"
}

test "no weights on the tables and limits give a lower ceiling" (seed: u32) {
  var rng = random.new(seed)
  text = any_description(edit rng, 2 + Int(seed % 4))
  tables = tables_in(with_limits(edit rng, text, 1 + rng.below(4)))
  expect model.compare(model.value_of(lowest_value(tables)), model.lowest_value(tables)) == 0
}

test "cuts never hide the lowest ceiling" {
  set_time_limit(120s)
  var rng = random.new(1)
  for _ in 0..200 {
    plain = any_description(edit rng, 7)
    _ = value_that_both_searches_find(with_limits(edit rng, plain, 6))
    _ = value_that_both_searches_find(schema_description(edit rng, 9))
  }
}

test "cuts never hide the lowest ceiling where limits compete with fractional weights" {
  set_time_limit(120s)
  var rng = random.new(1), lowered_fractions = 0
  for _ in 0..3_000 {
    plain = tangled_description(edit rng, 6)
    before = lowest_value(tables_in(plain))
    if before.degree == 1 { continue }
    after = value_that_both_searches_find(with_limits(edit rng, plain, 1 + rng.below(4)))
    lowered_fractions += Int(after.degree > 1 and after.compare(before) < 0)
  }

  expect lowered_fractions >= 20
}

test "adding a limit, or lowering one, never raises a ceiling" (seed: u32) {
  var rng = random.new(seed)
  var text = any_description(edit rng, 2 + Int(seed % 6))
  for _ in 0..8 {
    added = with_limits(edit rng, text, 1)
    lowered = added.replace("most 2 ", "most 1 ").replace("most 8 ", "most 2 ")
    expect lowest_value(tables_in(added)).compare(lowest_value(tables_in(text))) <= 0
    expect lowest_value(tables_in(lowered)).compare(lowest_value(tables_in(added))) <= 0
    text = lowered
  }
}

test "a join with an empty table uses no limit" {
  found = lowest_ceiling(tables_in("table r 0 rows (a) table s 9 rows (a) at most 2 rows per (a)"))
  expect found.value.floor.decimal() == "0" and found.places.is_empty()
}

test "a ceiling uses limits exactly when it's lower than it would be without them" (seed: u32) {
  var rng = random.new(seed)
  text = any_description(edit rng, 1 + Int(seed % 5))
  tables = tables_in(with_limits(edit rng, text, 6))
  found = lowest_ceiling(tables)
  expect found.value.compare(lowest_value(tables)) == 0
  expect model.compare(model.value_of(found.value), model.lowest_value(tables_in(text)))
    == if found.places.is_empty() { 0 } else { -1 }
}
