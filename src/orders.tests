import random
import ./model
import ./samples { random_description, tables_in, tangled_description }

fn recommended(tables: [Table]) -> List<TableId> {
  recommend(tables, covers.lowest_ceiling(tables).value)
}

test "a lopsided triangle starts with its two small tables" {
  expect recommended(tables_in("""
    table r 1,000 rows (a, b) distinct
    table s 50 rows (b, c) distinct
    table t 50 rows (a, c) distinct
    """))
    == [1, 2, 0]
}

test "a cross product is recommended only where it pays" {
  sales = """
    table days 7 rows (day) key (day)
    table shops 10 rows (shop) key (shop)
    table sales 1,000 rows (day, shop, till)
    """
  expect recommended(tables_in(sales + " key (day, shop)")) == [0, 1, 2]
  expect recommended(tables_in(sales + " distinct")) == [0, 2, 1]
}

test "one table or two have only one order" {
  expect recommended(tables_in("table r 5 rows (a)")) == [0]
  expect recommended(tables_in("table r 5 rows (a) table s 5 rows (a)")) == [0, 1]
}

test "no order has a lower largest ceiling" (seed: u32) {
  var rng = random.new(seed)
  expect_lowest_peak(tables_in(random_description(edit rng, 3 + Int(seed % 4))))
}

test "nor when tables hang off a triangle" (seed: u32) {
  var rng = random.new(seed)
  triangle = """
    table r 30 rows (a, x, y) key (x, y)
    table s 30 rows (b, y, z) key (y, z)
    table t 30 rows (c, x, z) key (x, z)

    """
  expect_lowest_peak(tables_in(triangle + random_description(edit rng, 1 + Int(seed % 3))))
}

test "nor when the orders are close, and the weights are fractions" (seed: u32) {
  var rng = random.new(seed)
  expect_lowest_peak(tables_in(tangled_description(edit rng, 5 + Int(seed % 3))))
}

test "forty small lookups don't make the search try their cross products" {
  keys = List.filled_by(40, at => "k{at}")
  var text = """
    table r 1,000,000 rows (x, y, {keys.join(", ")}) key (x, y)
    table s 1,000,000 rows (y, z) distinct
    table t 1,000,000 rows (x, z) distinct

    """
  for key in keys { text.add("table by_{key} 5 rows ({key}) key ({key})\n") }
  expect recommended(tables_in(text)).size == 43
}

fn expect_lowest_peak(tables: [Table]) {
  order = recommended(tables)
  expect order.sorted() == List.filled_by(tables.size, id => TableId(id))

  // The ceilings come from the model, so one that the search gets too high can't excuse an order.
  ceilings = model.step_values(tables)
  for joined, value in ceilings {
    expect model.compare(model.value_of(ceiling_after(tables, joined).value), value) == 0
  }

  expect not model.can_stay_below(ceilings, tables.size, model.peak_of(ceilings, order))
}
