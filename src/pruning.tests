import random
import ./model
import ./samples { any_description, tables_in, with_limits }

test "the keys that the search leaves out change no ceiling" (seed: u32) {
  var rng = random.new(seed)
  text = any_description(edit rng, 4)
  tables = tables_in(with_limits(edit rng, text, rng.below(2)))
  fewer = model.step_values(tables.map(each => Table { ..each, keys: useful_keys(tables, each) }))
  for joined, value in model.step_values(tables) {
    expect model.compare(model.value_after(fewer, joined), value) == 0
  }
}
