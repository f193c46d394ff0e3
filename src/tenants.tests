import random
import ./samples { recommended_names, tables_in, warehouse_description, with_columns }

const shop = """
  table sales 1,000 rows (tenant, day, shop) key (tenant, day, shop)
  table days 7 rows (tenant, day) key (tenant, day)
  table shops 10 rows (tenant, shop) key (tenant, shop)

  """

test "the tenants are looked up from the smaller table of the first step" {
  expect recommended_names(shop) == ["days", "shops", "sales"]
  expect recommended_names(shop + "table tenants 1,000,000 rows (tenant) key (tenant)")
    == ["days", "tenants", "shops", "sales"]
}

test "an empty table of tenants comes first" {
  expect recommended_names(shop + "table tenants 0 rows (tenant) key (tenant)")[0] == "tenants"
}

test "without a table of tenants, the order is the one that the join gets with no tenant" (
  seed: u32,
) {
  var rng = random.new(seed)
  text = warehouse_description(edit rng, 9)
  if not shared_columns(tables_in(text)).is_empty() { return }
  expect recommended_names(with_columns(text, each("tenant", "org, tenant")))
    == recommended_names(text)
}
