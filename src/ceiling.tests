import ./description
import ./join { Limit }

const triangle = """
  table r 100 rows (a, b) distinct
  table s 100 rows (b, c) distinct
  table t 100 rows (a, c) distinct
  """

const shop = """
  table orders 900 rows (order_id, customer_id) key (order_id)
  table customers 30 rows (customer_id, city) key (customer_id)
  """

fn by_first_key(ids: [TableId]) -> List<Lookup> {
  ids.map(table_id => Lookup { table_id, key_index: 0 })
}

fn cover_of(numerators: [Size], denominator: Degree, covered: [ColumnId], ids: [TableId]) -> Cover {
  weights = numerators.map(numerator => Weight { numerator, lookups: [] })
  Cover { denominator, weights, covered, lookups: by_first_key(ids) }
}

fn verdict(text: Str, cover: Cover) -> Text {
  ceiling = Ceiling.checked(description.parse(text).join.tables, cover) else return "refused"
  ceiling.value.floor.decimal()
}

test "halves cover a triangle, and anything less doesn't" {
  expect verdict(triangle, cover_of([1, 1, 1], 2, [0, 1, 2], [0, 1, 2])) == "1000"
  expect verdict(triangle, cover_of([1, 1, 0], 1, [0, 1, 2], [0, 1, 2])) == "10000"
  expect verdict(triangle, cover_of([50, 50, 49], 100, [0, 1, 2], [0, 1, 2])) == "refused"
  expect verdict(triangle, cover_of([1, 1], 1, [0, 1, 2], [0, 1, 2])) == "refused"
}

test "a column can't be left out" {
  expect verdict(triangle, cover_of([1, 0, 0], 1, [0, 1], [0])) == "refused"
  expect verdict(triangle, cover_of([1, 0, 0], 1, [0, 1], [0, 1, 2])) == "refused"
}

test "a key determines its table, but only once its own columns are known" {
  expect verdict(shop, cover_of([1, 0], 1, [0], [0, 1])) == "900"
  expect verdict(shop, cover_of([1, 0], 1, [0], [1, 0])) == "refused"
  expect verdict(shop, cover_of([0, 1], 1, [1, 2], [1, 0])) == "refused"
  expect verdict(shop, cover_of([1, 0], 1, [0], [0, 1, 2])) == "refused"
}

test "a weight counts toward what its table determines, and nothing else" {
  var cover = cover_of([1, 0], 1, [0, 2], [0, 1])
  expect verdict(shop, cover) == "refused"
  cover.weights[0].lookups = by_first_key([1])
  expect verdict(shop, cover) == "900"

  cover = cover_of([0, 1], 1, [0], [0, 1])
  cover.weights[1].lookups = by_first_key([0])
  expect verdict(shop, cover) == "refused"
}

test "a key has to be made of its table's own columns" {
  tables = [Table { name: "r", rows: 5, columns: [0], keys: [[1]] }]
  expect not is_chain(tables, [0, 1], by_first_key([0]))
}

const limited = """
  table items 400 rows (item_id, order_id) key (item_id)
  table payments 120 rows (payment_id, order_id) key (payment_id) at most 5 rows per (order_id)
  """

// The cover looks up items by its key, payments by its limit, and then the limit's own table.
fn verdict_with(place: Place, numerators: [Size]) -> Text {
  var cover = cover_of(numerators, 1, [0, place.column], [0, 1, 2])
  cover.lookups[1].key_index = 1
  tables = description.parse(limited).join.tables
  ceiling = Ceiling.checked(tables, cover, [place]) else return "refused"
  ceiling.value.floor.decimal()
}

test "a limit's weight covers its place, which has to be a new column for a real limit" {
  place = places.all_places(description.parse(limited).join.tables)[0]
  expect verdict_with(place, [1, 0, 1]) == "2000"
  expect verdict_with(place, [1, 0, 0]) == "refused"
  expect verdict_with(place, [0, 0, 1]) == "refused"
  expect verdict_with(Place { ..place, column: 1 }, [1, 0, 0]) == "refused"
  expect verdict_with(Place { ..place, limit: Limit { rows: 4, columns: [1] } }, [1, 0, 1])
    == "refused"
}
