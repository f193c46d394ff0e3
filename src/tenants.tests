import random { Rng }
import ./analysis
import ./description
import ./model
import ./samples { any_description, tables_in, warehouse_description }

fn recommended(text: Str) -> List<Text> {
  found = analysis.analyze(description.parse(text))
  found.recommended.order.map(id => found.join.tables[id].name)
}

test "a tenant column is in every table and every key" {
  (second, expected) = each(
    ("(t, b) key (t, b)", true),
    ("(t, b) distinct", true),
    ("(t, b)", true),
    ("(t, b) key (t) key (b)", true),
    ("(t, b) key (t, b) key (b)", false),
    ("(b) key (b)", false),
  )

  join = description.parse("table r 5 rows (t, a) distinct table s 5 rows {second}").join
  expect has_tenant_column(join.described) == expected
}

const shop = """
  table sales 1,000 rows (tenant, day, shop) key (tenant, day, shop)
  table days 7 rows (tenant, day) key (tenant, day)
  table shops 10 rows (tenant, shop) key (tenant, shop)

  """

test "the tenants are looked up from the smaller table of the first step" {
  expect recommended(shop) == ["days", "shops", "sales"]
  expect recommended(shop + "table tenants 1,000,000 rows (tenant) key (tenant)")
    == ["days", "tenants", "shops", "sales"]
}

test "an empty table of tenants comes first" {
  expect recommended(shop + "table tenants 0 rows (tenant) key (tenant)")[0] == "tenants"
}

fn with_columns(text: Str, columns: Str) -> Text { text.replace("(", "({columns}, ") }

test "without a table of tenants, the order is the one that the join gets with no tenant" (
  seed: u32,
) {
  var rng = random.new(seed)
  text = warehouse_description(edit rng, 9)
  if not shared_columns(tables_in(text)).is_empty() { return }
  expect recommended(with_columns(text, each("tenant", "org, tenant"))) == recommended(text)
}

// These may have the samples' columns, so that looking up a tenant can lower other ceilings.
const tenant_tables: List<Text> = [
  "(tenant) key (tenant)",
  "(tenant, a) key (tenant)",
  "(tenant, b, c) key (tenant) key (b)",
  "(tenant, a, d) key (tenant, a)",
  "(org, tenant) key (tenant)",
  "(org, tenant, e) key (org, tenant)",
  "(tenant)",
]

fn tenant_description(edit rng: Rng, table_count: Int) -> Text {
  extra_count = rng.below(3)
  plain = if rng.chance(0.5) {
    warehouse_description(edit rng, table_count - extra_count)
  } else {
    any_description(edit rng, table_count - extra_count)
  }

  columns = if rng.chance(0.7) { "tenant" } else { "org, tenant" }
  var lines = with_columns(plain, columns).lines().map(line => Text(line))
  for id in 0..extra_count {
    rows = if rng.below(30) == 0 { 0 } else { [1, 3, 50, 1_000_000][rng.below(4)] }
    lines.push("table x{id} {rows} rows {tenant_tables[rng.below(tenant_tables.size)]}")
  }

  rng.shuffle(edit lines)
  lines.join("\n")
}

fn expect_lowest_peak(text: Str, ceilings: model.StepValues) {
  order = analysis.analyze(description.parse(text)).recommended.order
  expect not model.can_stay_below(ceilings, order.size, model.peak_of(ceilings, order))
}

test "no order has a lower largest ceiling" (seed: u32) {
  var rng = random.new(seed)
  text = tenant_description(edit rng, 3 + Int(seed % 4))
  expect_lowest_peak(text, model.step_values(tables_in(text)))
}

// The model's ceilings are too slow for this many, so only the search for an order is on trial.
test "nor in many more joins, of up to eight tables" {
  set_time_limit(120s)
  var rng = random.new(1)
  for round in 0..300 {
    text = tenant_description(edit rng, 3 + round % 6)
    tables = tables_in(text)
    var ceilings = Map<List<TableId>, model.Value>()
    for bits in 1..1 << tables.size {
      joined = orders.as_listed(tables).filter(id => ((bits >> id) & 1) == 1)
      ceilings[joined] = model.value_of(orders.ceiling_after(tables, joined).value)
    }

    expect_lowest_peak(text, ceilings)
  }
}
