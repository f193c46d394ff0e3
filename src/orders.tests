import random
import ./covers
import ./join { Limit }
import ./peaks { ceilings_by, expect_lowest_peak, model_ceilings, program_ceilings }
import ./samples { random_description, tables_in, tangled_description, warehouse_description }
import ./samples { any_description, keyed_warehouse_description, schema_description }
import ./samples { with_limits, with_shared_lookups }
import ./subjoin { value_after }

fn recommended(tables: [Table]) -> List<TableId> {
  recommend(tables, covers.lowest_ceiling(tables).value)
}

// The recommended order, and the one that a join too large for the wide search would get.
fn wide_and_narrow_orders(tables: [Table]) -> List<List<TableId>> {
  whole = covers.lowest_ceiling(tables).value
  narrow = search(tables, :narrow, whole, joined => value_after(tables, joined))
  [recommended(tables), narrow else panic("the narrow search gave up")]
}

test "a lopsided triangle starts with its two small tables" {
  expect recommended(tables_in("""
    table r 1,000 rows (a, b) distinct
    table s 50 rows (b, c) distinct
    table t 50 rows (a, c) distinct
    """))
    == [1, 2, 0]
}

test "a cross product is recommended only where it pays" {
  sales = """
    table days 7 rows (day) key (day)
    table shops 10 rows (shop) key (shop)
    table sales 1,000 rows (day, shop, till)
    """
  expect recommended(tables_in(sales + " key (day, shop)")) == [0, 1, 2]
  expect recommended(tables_in(sales + " distinct")) == [0, 2, 1]
}

test "a key is completed by the smallest table for each of its columns" {
  var text = "table facts 1,000,000 rows (a, b, c) distinct\n"
  for column in ["a", "b", "c"] {
    text.add("table many_{column} 50 rows ({column}) distinct\n")
    text.add("table few_{column} 2 rows ({column}) distinct\n")
  }

  tables = tables_in(text)
  expect_lowest_peak(wide_and_narrow_orders(tables), model_ceilings(tables))
}

test "a key is completed by tables that each bring two of its columns" {
  tables = tables_in("""
    table facts 1,000,000 rows (a, b, c, d, e, f) distinct
    table r 2 rows (a, b) key (a)
    table s 2 rows (c, d) key (c)
    table t 2 rows (e, f) key (e)
    """)
  expect_lowest_peak(wide_and_narrow_orders(tables), model_ceilings(tables))
}

test "a key is completed by small tables that lead to its columns through a dimension's other key" {
  var text = "table facts 1,000,000 rows (a_code, b_code, c_code) distinct\n"
  for id in ["a", "b", "c"] {
    text.add("table many_{id} 50 rows ({id}, {id}_code) key ({id}) key ({id}_code)\n")
    text.add("table few_{id} 2 rows ({id}) distinct\n")
  }

  tables = tables_in(text)
  expect_lowest_peak(wide_and_narrow_orders(tables), model_ceilings(tables))
}

test "a limit's columns are completed as a key's are, even past the first step" {
  var text = "table facts 1,000,000 rows (id, a, b, c) key (id) at most 5 rows per (a, b, c)\n"
  for column in ["a", "b", "c"] { text.add("table by_{column} 3 rows ({column}) distinct\n") }
  expect recommended(tables_in(text)) == [1, 2, 3, 0]

  text.add("table notes 1,000,000 rows (id, line) distinct at most 2 rows per (id)")
  expect recommended(tables_in(text)) == [1, 2, 3, 0, 4]
}

test "one table or two have only one order" {
  expect recommended(tables_in("table r 5 rows (a)")) == [0]
  expect recommended(tables_in("table r 5 rows (a) table s 5 rows (a)")) == [0, 1]
}

test "no order has a lower largest ceiling" (seed: u32) {
  var rng = random.new(seed)
  tables = tables_in(random_description(edit rng, 3 + Int(seed % 4)))
  expect_lowest_peak(wide_and_narrow_orders(tables), model_ceilings(tables))
}

test "no order is lower when tables hang off a triangle" (seed: u32) {
  var rng = random.new(seed)
  triangle = """
    table r 30 rows (a, x, y) key (x, y)
    table s 30 rows (b, y, z) key (y, z)
    table t 30 rows (c, x, z) key (x, z)

    """
  tables = tables_in(triangle + random_description(edit rng, 1 + Int(seed % 3)))
  expect_lowest_peak(wide_and_narrow_orders(tables), model_ceilings(tables))
}

test "no order is lower when the orders are close, and the weights are fractions" (seed: u32) {
  var rng = random.new(seed)
  tables = tables_in(tangled_description(edit rng, 5 + Int(seed % 3)))
  expect_lowest_peak(wide_and_narrow_orders(tables), model_ceilings(tables))
}

test "no order is lower in a warehouse" (seed: u32) {
  var rng = random.new(seed)
  tables = tables_in(warehouse_description(edit rng, 5 + Int(seed % 3)))
  expect_lowest_peak(wide_and_narrow_orders(tables), model_ceilings(tables))
}

test "no order is lower in a warehouse where only the right cross products reach the lowest peak" {
  set_time_limit(120s)
  var rng = random.new(1)
  for _ in 0..150 {
    tables = tables_in(warehouse_description(edit rng, 9))
    expect_lowest_peak(wide_and_narrow_orders(tables), program_ceilings(tables))
  }
}

test "no order is lower where the dimensions have several keys, with or without limits" {
  set_time_limit(120s)
  var rng = random.new(1)
  for round in 0..400 {
    text = keyed_warehouse_description(edit rng, 6 + round % 4)
    tables = tables_in(with_limits(edit rng, text, rng.below(2) * rng.below(5)))
    expect_lowest_peak(wide_and_narrow_orders(tables), program_ceilings(tables))
  }
}

test "no order is lower where the tables share lookups" {
  set_time_limit(120s)
  var rng = random.new(1)
  for round in 0..300 {
    text = with_shared_lookups(edit rng, keyed_warehouse_description(edit rng, 5 + round % 2))
    tables = tables_in(with_limits(edit rng, text, rng.below(2) * rng.below(5)))
    expect_lowest_peak(wide_and_narrow_orders(tables), program_ceilings(tables))
  }
}

// This is how tenants.stet searches: such a limit has no columns, and there are two tenants.
test "no order is lower than the narrow search's, with limits per tenant" {
  set_time_limit(120s)
  var rng = random.new(1)
  for _ in 0..150 {
    var tables = tables_in(keyed_warehouse_description(edit rng, 7)), real = List<Table>()
    tenant = join.column_count(tables)
    for edit each in tables {
      each.rows += 1
      rows = 2 + rng.below(3)
      if rng.chance(0.3) { each.limits.push(Limit { rows, columns: [] }) }
      limits = each.limits.map(_ => Limit { rows, columns: [tenant] })
      keys = each.keys.map(key => key + [tenant])
      real.push(Table { ..each, columns: each.columns + [tenant], keys, limits })
    }

    real.push(Table { name: "tenants", rows: 2, columns: [tenant], keys: [[tenant]] })
    ceilings = ceilings_by(tables.size, joined => value_after(real, joined + [7]))
    order = search(tables, :narrow, covers.lowest_value(real), ids => value_after(real, ids + [7]))
      else panic("the narrow search gave up")
    expect_lowest_peak([order], ceilings)
  }
}

test "no order is lower with limits" (seed: u32) {
  var rng = random.new(seed)
  text = random_description(edit rng, 3 + Int(seed % 3))
  tables = tables_in(with_limits(edit rng, text, 3))
  expect_lowest_peak(wide_and_narrow_orders(tables), model_ceilings(tables))
}

test "no order is lower with limits on eight tables, of any shape" {
  set_time_limit(120s)
  shape = each(0..3)
  var rng = random.new(1)
  for _ in 0..60 {
    text = match shape {
      0 => warehouse_description(edit rng, 8)
      1 => any_description(edit rng, 8)
      else => schema_description(edit rng, 8)
    }

    tables = tables_in(with_limits(edit rng, text, 1 + rng.below(12)))
    expect_lowest_peak(wide_and_narrow_orders(tables), program_ceilings(tables))
  }
}

test "forty small lookups don't make the search try their cross products" {
  keys = List.filled_by(40, at => "k{at}")
  var text = """
    table r 1,000,000 rows (x, y, {keys.join(", ")}) key (x, y)
    table s 1,000,000 rows (y, z) distinct
    table t 1,000,000 rows (x, z) distinct

    """
  for key in keys { text.add("table by_{key} 5 rows ({key}) key ({key})\n") }
  expect recommended(tables_in(text)).size == 43
}
