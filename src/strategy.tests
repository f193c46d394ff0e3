import random { Rng }
import ./analysis
import ./description
import ./peaks { expect_lowest_peak, model_ceilings, program_ceilings }
import ./samples { any_description, recommended_names, tables_in, warehouse_description }
import ./samples { with_columns, with_limits }

test "a small join leaves out a column that's in every table and every key" {
  (second, is_left_out) = each(
    ("(t, b) key (t, b)", true),
    ("(t, b) distinct", true),
    ("(t, b)", true),
    ("(t, b) key (t) key (b)", true),
    ("(t, b) key (t, b) key (b)", false),
    ("(b) key (b)", false),
  )

  join = description.parse("table r 5 rows (t, a) distinct table s 5 rows {second}").join
  expect keeps_shared_columns(join.described) == not is_left_out
}

test "a small join settles ties with a shared column that some keys lack" {
  expect recommended_names("""
    table events 9,000 rows (event, user) key (event)
    table users 50 rows (user) key (user)
    table profiles 40 rows (user) key (user)
    """)
    == ["users", "profiles", "events"]
}

// These may have the samples' columns, so that looking up a tenant can lower other ceilings.
const tenant_tables: List<Text> = [
  "(tenant) key (tenant)",
  "(tenant, a) key (tenant)",
  "(tenant, b, c) key (tenant) key (b)",
  "(tenant, a, d) key (tenant, a)",
  "(org, tenant) key (tenant)",
  "(org, tenant, e) key (org, tenant)",
  "(tenant)",
]

fn tenant_description(edit rng: Rng, table_count: Int) -> Text {
  extra_count = rng.below(3)
  plain = if rng.chance(0.5) {
    warehouse_description(edit rng, table_count - extra_count)
  } else {
    any_description(edit rng, table_count - extra_count)
  }

  columns = if rng.chance(0.7) { "tenant" } else { "org, tenant" }
  key_chance = [1.0, 1.0, 0.5, 0.0][rng.below(4)]
  var lines = List<Text>()
  for line in plain.lines() {
    parts = line.split_text(" key ").list()
    var changed = with_columns(parts[0], columns)
    for key in parts[1..] {
      changed.add(" key {if rng.chance(key_chance) { with_columns(key, columns) } else { key }}")
    }

    lines.push(changed)
  }

  for id in 0..extra_count {
    rows = if rng.below(30) == 0 { 0 } else { [1, 3, 50, 1_000_000][rng.below(4)] }
    lines.push("table x{id} {rows} rows {tenant_tables[rng.below(tenant_tables.size)]}")
  }

  rng.shuffle(edit lines)
  lines.join("\n")
}

// The recommended order, and the one that a join too large for the model would get.
fn small_and_large_orders(text: Str) -> List<List<TableId>> {
  found = analysis.analyze(description.parse(text))
  [found.recommended.order, best_order(found.join.tables, found.whole.value, false)]
}

test "no order has a lower largest ceiling in a join with tenants" (seed: u32) {
  var rng = random.new(seed)
  text = tenant_description(edit rng, 3 + Int(seed % 4))
  expect_lowest_peak(small_and_large_orders(text), model_ceilings(tables_in(text)))
}

test "no order is lower in many joins with tenants, of up to eight tables" {
  set_time_limit(120s)
  var rng = random.new(1)
  for round in 0..600 {
    text = tenant_description(edit rng, 3 + round % 6)
    expect_lowest_peak(small_and_large_orders(text), program_ceilings(tables_in(text)))
  }
}

test "no order is lower with limits, which may have the tenant, lack it, or have nothing else" {
  set_time_limit(120s)
  per_tenant_chance = each(0.0, 0.4, 0.9)
  var rng = random.new(1)
  for round in 0..400 {
    plain = tenant_description(edit rng, 3 + round % 5)
    var text = ""
    for line in with_limits(edit rng, plain, rng.below(6)).lines() {
      is_limited = not line.contains("per (tenant)") and rng.chance(per_tenant_chance)
      limit = if is_limited { " at most {2 + rng.below(12)} rows per (tenant)" } else { "" }
      text.add("{line}{limit}\n")
    }

    expect_lowest_peak(small_and_large_orders(text), program_ceilings(tables_in(text)))
  }
}

test "a limit per tenant may make the larger of two dimensions the one to start with" {
  text = """
    table sales 1,000,000 rows (tenant, a, b, c) distinct
    table tenants 2 rows (tenant) key (tenant)
    table small_a 100 rows (tenant, a) distinct
    table small_b 100 rows (tenant, b) distinct
    table small_c 100 rows (tenant, c) distinct
    table large_a 900 rows (tenant, a) distinct at most 2 rows per (tenant)
    table large_b 900 rows (tenant, b) distinct at most 2 rows per (tenant)
    table large_c 900 rows (tenant, c) distinct at most 2 rows per (tenant)
    """
  expect_lowest_peak(small_and_large_orders(text), program_ceilings(tables_in(text)))
}
