// Checks, for the tests, that no order has a lower peak than a recommended one. An order's peak is
// its largest ceiling.
import ./join { Table, TableId }
import ./model { StepValues }
import ./root { Root }
import ./subjoin

// The ceiling on every set of a join's tables, which is what an order is judged by.
pub type Ceilings { table_count: Size, values: StepValues }

// With these, a ceiling that the program gets too high can't excuse an order.
pub fn model_ceilings(tables: [Table]) -> Ceilings {
  values = model.step_values(tables)
  found = program_ceilings(tables).values
  for joined, value in values {
    expect model.compare(model.value_after(found, joined), value) == 0
  }

  Ceilings { table_count: tables.size, values }
}

// These are for joins where the model is too slow. They put only the search for an order on trial.
pub fn program_ceilings(tables: [Table]) -> Ceilings {
  ceilings_by(tables.size, joined => subjoin.ceiling_after(tables, joined).value)
}

pub fn ceilings_by<E>(table_count: Size, value_of: fn([TableId]) -> Root fails E) -> Ceilings {
  var values = Map<List<TableId>, model.Value>()
  for bits in 1..1 << table_count {
    joined = all_ids(table_count).filter(id => ((bits >> id) & 1) == 1)
    values[joined] = model.value_of(value_of(joined))
  }

  Ceilings { table_count, values }
}

// Each of the recommended orders has every table once, and no other order has a lower peak.
pub fn expect_lowest_peak(recommended: [List<TableId>], ceilings: Ceilings) {
  for order in recommended {
    expect order.sorted() == all_ids(ceilings.table_count)
    peak = model.peak_of(ceilings.values, order)
    expect not model.can_stay_below(ceilings.values, ceilings.table_count, peak)
  }
}

fn all_ids(table_count: Size) -> List<TableId> { List.filled_by(table_count, id => TableId(id)) }
