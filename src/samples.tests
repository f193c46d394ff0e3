// Random joins for the tests. They have few columns, so that tables and keys overlap in every way.
import random { Rng }
import ./analysis
import ./description
import ./join { Table }

const column_names: List<Text> = ["a", "b", "c", "d", "e", "f"]

// Small sizes make ties common.
const sizes: List<Int> = [1, 2, 3, 4, 4, 6, 8, 8, 9, 16, 27, 64, 100, 1_000]

pub fn random_description(edit rng: Rng, table_count: Int) -> Text {
  var text = ""
  for id in 0..table_count {
    rows = if rng.below(60) == 0 { 0 } else { sizes[rng.below(sizes.size)] }
    columns = rng.sample(column_names, 1 + rng.below(4))
    text.add("table t{id} {rows} rows ({columns.join(", ")})")
    if rng.below(5) > 0 { text.add(" distinct") }
    for _ in 0..rng.below(3) {
      key = rng.sample(columns, min(columns.size, 1 + rng.below(3)))
      text.add(" key ({key.join(", ")})")
    }

    text.add("\n")
  }

  text
}

const tangled_columns: List<Text> = ["a", "b", "c", "d", "e", "f", "g"]

// In each list the sizes are close, or nearly squares of each other. Floats can't tell apart those
// in the last two.
const close_sizes: List<List<Int>> = [
  [64],
  [50, 60, 64, 70, 81, 100],
  [9, 10, 11, 99, 100, 101],
  [(1 << 62) - 1, 1 << 62, (1 << 62) + 1],
  [1 << 31, (1 << 62) - 1, 1 << 62, (1 << 62) + 1],
]

// Tables of about one size and width, so that the best weights are often awkward fractions, and
// only just better than the next best.
pub fn tangled_description(edit rng: Rng, table_count: Int) -> Text {
  candidates = close_sizes[rng.below(close_sizes.size)]
  width = 2 + rng.below(3)
  key_chance = [0.0, 0.3, 0.8][rng.below(3)]
  var text = ""
  for id in 0..table_count {
    columns = rng.sample(tangled_columns, width + Int(rng.chance(0.2)))
    rows = candidates[rng.below(candidates.size)]
    text.add("table t{id} {rows} rows ({columns.join(", ")}) distinct")
    for _ in 0..2 {
      if not rng.chance(key_chance) { continue }
      text.add(" key ({rng.sample(columns, columns.size - 1).join(", ")})")
    }

    text.add("\n")
  }

  text
}

// Fact tables and their dimensions, which are small enough that cross products often pay. Some
// tables only look like dimensions, since they lack the key or share a second column.
pub fn warehouse_description(edit rng: Rng, table_count: Int) -> Text {
  fact_count = 2 + rng.below(2)
  var text = ""
  for id in 0..table_count {
    if id < fact_count {
      columns = rng.sample(column_names, 2 + rng.below(3))
      text.add("table t{id} {100 + rng.below(2_000)} rows ({columns.join(", ")}) distinct")
      for _ in 0..rng.below(3) {
        text.add(" key ({rng.sample(columns, min(columns.size, 2 + rng.below(2))).join(", ")})")
      }
    } else {
      column = column_names[if rng.chance(0.8) { id % 6 } else { rng.below(6) }]
      extra = if rng.chance(0.15) { ", region" } else { "" }
      key = if rng.chance(0.9) { " key ({column})" } else { "" }
      text.add("table t{id} {1 + rng.below(20)} rows ({column}{extra}){key}")
    }

    text.add("\n")
  }

  text
}

// A warehouse whose dimensions may have a second key, or one of two columns. The other tables refer
// to one by either key or by both, or now and then by only part of one. Some are twins.
pub fn keyed_warehouse_description(edit rng: Rng, table_count: Int) -> Text {
  fact_count = 1 + rng.below(3)
  dimension_count = min(table_count - fact_count, 3 + rng.below(3))
  var text = "", references = List<List<Text>>()
  for id in 0..dimension_count {
    first = if rng.chance(0.2) { "k{id}, v{id}" } else { "k{id}" }
    keys: List<Text> = if rng.chance(0.6) { [first, "code{id}"] } else { [first] }
    columns = keys.join(", ")
    text.add("table t{id} {1 + rng.below(12)} rows ({columns}) key ({keys.join(") key (")})\n")
    references.push(keys + keys + [columns, "k{id}"])
  }

  for id in dimension_count..table_count {
    is_fact = id < dimension_count + fact_count
    used = rng.sample(references, if is_fact { min(dimension_count, 2 + rng.below(3)) } else { 1 })
    key = used.map(ways => ways[rng.below(ways.size)]).join(", ")
    rows = if is_fact { 50 + rng.below(5_000) } else { 1 + rng.below(12) }
    text.add("table t{id} {rows} rows ({key}) key ({key})\n")
  }

  text
}

// Adds two lookups to a description that has a line for each table. Any table may have their
// columns, which are seldom in its key.
pub fn with_shared_lookups(edit rng: Rng, text: Str) -> Text {
  var lines = text.lines().map(line => Text(line))
  for column in ["country", "region"] {
    for edit line in lines {
      if not rng.chance(0.4) { continue }
      (listed, some(keys)) = line.cut(')') else panic("a table lists its columns")
      ending = ", {column})"
      line = if rng.chance(0.1) { line.replace(")", ending) } else { "{listed}{ending}{keys}" }
    }

    key = if rng.chance(0.8) { " distinct" } else { "" }
    lines.push("table by_{column} {1 + rng.below(12)} rows ({column}){key}")
  }

  lines.join("\n")
}

// A random description or a tangled one.
pub fn any_description(edit rng: Rng, table_count: Int) -> Text {
  if rng.chance(0.5) { return tangled_description(edit rng, table_count) }
  random_description(edit rng, table_count)
}

// Adds up to `count` limits to a description that has a line for each table.
pub fn with_limits(edit rng: Rng, text: Str, count: Int) -> Text {
  var lines = text.lines().map(line => Text(line))
  for _ in 0..count {
    edit line = lines[rng.below(lines.size)]
    listed = line.cut(')').0.cut('(').1 else panic("a table lists its columns")
    own = listed.split_text(", ").map(name => Text(name))
    columns = rng.sample(own, min(own.size, 1 + rng.below(2) + Int(rng.chance(0.1))))
    ending = "rows per ({columns.sorted().join(", ")})"

    // A limit near the root of its table's size competes with fractional weights.
    size = line.words().list()[2].to_int() else panic("a table has a size")
    rows = if rng.chance(0.3) { sizes[1 + rng.below(11)] } else { 2 + size.isqrt() + rng.below(4) }
    if not line.contains(ending) { line.add(" at most {rows} {ending}") }
  }

  lines.map(line => "{line}\n").join("")
}

// Each table refers to one or two earlier ones, and has a limit on each of those columns.
pub fn schema_description(edit rng: Rng, table_count: Int) -> Text {
  var text = "", ids = List<Text>()
  for id in 0..table_count {
    parents = rng.sample(ids, min(ids.size, 1 + rng.below(2)))
    text.add("table t{id} {sizes[rng.below(sizes.size)] * (1 + rng.below(5))} rows ")
    if parents.size == 2 and rng.chance(0.6) {
      text.add("({parents.join(", ")}) distinct")
    } else {
      ids.push("id{id}")
      text.add("({(parents + ids.last_items(1)).join(", ")}) key (id{id})")
    }

    for parent in parents { text.add(" at most {2 + rng.below(20)} rows per ({parent})") }
    text.add("\n")
  }

  text
}

// Puts the columns in every table, key and limit.
pub fn with_columns(text: Str, columns: Str) -> Text { text.replace("(", "({columns}, ") }

pub fn tables_in(text: Str) -> List<Table> { description.parse(text).join.tables }

// The tables' names, in the order that the report would recommend.
pub fn recommended_names(text: Str) -> List<Text> {
  found = analysis.analyze(description.parse(text))
  found.recommended.order.map(id => found.join.tables[id].name)
}
