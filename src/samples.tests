// Random joins for the tests. They have few columns, so that tables and keys overlap in every way.
import random { Rng }
import ./description
import ./join { Table }

const column_names: List<Text> = ["a", "b", "c", "d", "e", "f"]

// Small sizes make ties common.
const sizes: List<Int> = [1, 2, 3, 4, 4, 6, 8, 8, 9, 16, 27, 64, 100, 1_000]

pub fn random_description(edit rng: Rng, table_count: Int) -> Text {
  var text = ""
  for id in 0..table_count {
    rows = if rng.below(60) == 0 { 0 } else { sizes[rng.below(sizes.size)] }
    columns = rng.sample(column_names, 1 + rng.below(4))
    text.add("table t{id} {rows} rows ({columns.join(", ")})")
    if rng.below(5) > 0 { text.add(" distinct") }
    for _ in 0..rng.below(3) {
      key = rng.sample(columns, min(columns.size, 1 + rng.below(3)))
      text.add(" key ({key.join(", ")})")
    }

    text.add("\n")
  }

  text
}

pub fn tables_in(text: Str) -> List<Table> { description.parse(text).join.tables }
