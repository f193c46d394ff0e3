// Works out everything that the report says about a join.
import ./ceiling { Ceiling }
import ./covers
import ./description { Description }
import ./join { Join, Table, TableId }
import ./orders

pub data Step {
  joined: List<TableId>,  // the order so far, ending with the table that this step adds
  ceiling: Ceiling,
}

pub data Plan { order: List<TableId>, steps: List<Step> }

pub data Analysis {
  join: Join,
  whole: Ceiling,
  recommended: Plan,
  asked: List<Plan>,  // for the description's `order` lines
}

pub fn analyze(described: Description) -> Analysis {
  claim if succeeds { result.whole.tables == described.join.tables }

  tables = described.join.tables
  whole = covers.lowest_ceiling(tables)
  recommended = plan_for(tables, orders.recommend(tables, whole.value))
  asked = described.orders.map(order => plan_for(tables, order))
  Analysis { join: described.join, whole, recommended, asked }
}

fn plan_for(tables: [Table], order: [TableId]) -> Plan {
  var steps = List<Step>()
  for count in 2..=order.size { steps.push(step_for(tables, order[..count])) }
  Plan { order: copy order, steps }
}

fn step_for(tables: [Table], joined: [TableId]) -> Step {
  Step { joined: copy joined, ceiling: orders.ceiling_after(tables, joined) }
}

// The first step with the largest ceiling.
pub fn Plan.peak(self) -> read Step {
  require not @steps.is_empty()

  var highest: Size = 0
  for at, step in @steps {
    if step.ceiling.value.compare(@steps[highest].ceiling.value) > 0 { highest = at }
  }

  @steps[highest]
}
