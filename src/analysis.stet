// Works out everything that the report says about a join.
import big { Nat }
import ./ceiling { Ceiling }
import ./covers
import ./description { Description }
import ./join { Join, Table, TableId, is_order }
import ./root { is_at_most }
import ./strategy
import ./subjoin

pub data Step {
  joined: List<TableId>,  // the order so far, ending with the table that this step adds
  ceiling: Ceiling,
}

pub data Plan { order: List<TableId>, steps: List<Step> }

pub type Analysis {
  pub readonly join: Join,
  pub readonly whole: Ceiling,
  pub readonly recommended: Plan,
  pub readonly asked: List<Plan>,           // for the description's `order` lines
  pub readonly as_listed: Plan?,            // if there are none, and it isn't the recommended order
  pub readonly risky_openings: List<Step>,  // worst first
}
  claim @whole.tables == @join.tables
  claim is_plan(@recommended, @join.tables)
  claim every plan in @asked { is_plan(plan, @join.tables) }
  claim if @as_listed is some(plan) { is_plan(plan, @join.tables) }
  claim every step in @risky_openings { is_risky_opening(step, @join.tables, @whole) }
  claim misses_no_risk(@risky_openings, @join.tables, @whole, @join.tables.size)

// It names every table once, and each step's ceiling is for the tables that are joined so far.
pub spec fn is_plan(plan: Plan, tables: [Table]) -> Bool {
  is_order(plan.order, tables.size)
    and plan.steps.size == max(plan.order.size - 1, 0)
    and every at, step in plan.steps {
      step.joined == plan.order[..at + 2] and subjoin.is_about(step.ceiling, tables, step.joined)
    }
}

// A first step that could balloon, and isn't a cross product.
pub spec fn is_risky_opening(step: Step, tables: [Table], whole: Ceiling) -> Bool {
  step.joined.size == 2
    and is_opening(tables, step.joined[0], step.joined[1])
    and subjoin.is_about(step.ceiling, tables, step.joined)
    and balloons(step.ceiling, whole)
}

pub spec fn is_opening(tables: [Table], first: TableId, second: TableId) -> Bool {
  first < second < tables.size
    and tables[first].columns.any(column => tables[second].columns.has(column))
}

// The steps include every risky opening that begins with one of the first `count` tables.
pub spec fn misses_no_risk(steps: [Step], tables: [Table], whole: Ceiling, count: Size) -> Bool {
  every first in 0..count {
    every second in 0..tables.size { is_listed_if_risky(steps, tables, whole, first, second) }
  }
}

pub spec fn is_listed_if_risky(
  steps: [Step],
  tables: [Table],
  whole: Ceiling,
  first: TableId,
  second: TableId,
) -> Bool {
  if is_opening(tables, first, second)
      and subjoin.ceiling_after(tables, [first, second]) returns bound
      and balloons(bound, whole) {
    any step in steps { step.joined == [first, second] }
  } else {
    true
  }
}

// A step could balloon if it may have more rows than any table has, and than the whole join can.
pub spec fn balloons(step: Ceiling, whole: Ceiling) -> Bool {
  rows = step.value.floor.value()
  rows > whole.value.floor.value() and every each in whole.tables { rows > each.rows }
}

pub fn analyze(described: Description) -> Analysis {
  claim if succeeds {
    result.join == described.join and result.whole.tables == described.join.tables
  }

  claim if succeeds { result.asked.map(plan => plan.order) == described.orders }

  // With no `order` line, the order of the description is always checked.
  claim if succeeds and described.orders.is_empty() {
    every at, id in (result.as_listed else result.recommended).order { id == at }
  }

  tables = described.join.tables
  whole = covers.lowest_ceiling(tables)
  recommended = plan_for(tables, strategy.recommend(described.join, whole.value))
  asked = described.orders.map(order => plan_for(tables, order))
  listed = join.as_listed(tables)
  Analysis {
    join: described.join,
    whole,
    recommended,
    asked,
    as_listed: if asked.is_empty() and listed != recommended.order {
      plan_for(tables, listed)
    } else {
      none
    },
    risky_openings: risky_openings(tables, whole),
  }
}

pub fn could_balloon(step: Ceiling, whole: Ceiling) -> Bool {
  claim result == balloons(step, whole)

  step.value.floor.compare(balloon_threshold(whole)) > 0
}

// The most rows that a step can have without ballooning.
pub fn balloon_threshold(whole: Ceiling) -> Nat {
  claim result.value() >= whole.value.floor.value()
  claim every each in whole.tables { result.value() >= each.rows }
  claim result == whole.value.floor or any each in whole.tables { result.value() == each.rows }

  largest = whole.tables.max_by(each => each.rows) else return whole.value.floor
  rows = Nat.from_u64(u64(largest.rows))
  if rows.compare(whole.value.floor) > 0 { rows } else { whole.value.floor }
}

fn risky_openings(tables: [Table], whole: Ceiling) -> List<Step> {
  claim if succeeds {
    every step in result { is_risky_opening(step, tables, whole) }
  }

  claim if succeeds { misses_no_risk(result, tables, whole, tables.size) }

  var risky = List<Step>()
  for first in 0..tables.size {
    for second in first + 1..tables.size {
      invariant every step in risky { is_risky_opening(step, tables, whole) }
      invariant misses_no_risk(risky, tables, whole, first)
      invariant every other in 0..second { is_listed_if_risky(risky, tables, whole, first, other) }

      if subjoin.is_cross_product(tables, [first], second) { continue }
      step = step_for(tables, [first, second])
      if could_balloon(step.ceiling, whole) { risky.push(step) }
    }
  }

  risky.sort_with((a, b) => a.ceiling.value.compare(b.ceiling.value) > 0)
  risky
}

fn plan_for(tables: [Table], order: [TableId]) -> Plan {
  proved require is_order(order, tables.size)
  claim if succeeds { result.order == order and is_plan(result, tables) }

  var steps = List<Step>()
  for count in 2..=order.size { steps.push(step_for(tables, order[..count])) }
  Plan { order: copy order, steps }
}

fn step_for(tables: [Table], joined: [TableId]) -> Step {
  claim if succeeds {
    result.joined == joined and subjoin.is_about(result.ceiling, tables, joined)
  }

  Step { joined: copy joined, ceiling: subjoin.ceiling_after(tables, joined) }
}

// The first step with the largest ceiling.
pub fn Plan.peak(self) -> read Step {
  require not @steps.is_empty()
  claim @steps.has(result)
  claim every step in @steps { is_at_most(step.ceiling.value, result.ceiling.value) }

  // No step shows a larger number than the one that the report calls the largest.
  claim every step in @steps {
    step.ceiling.value.floor.value() <= result.ceiling.value.floor.value()
  }

  var highest: Size = 0
  for at, step in @steps {
    invariant every earlier in @steps[..at] {
      is_at_most(earlier.ceiling.value, @steps[highest].ceiling.value)
    }

    if step.ceiling.value.compare(@steps[highest].ceiling.value) > 0 {
      prove every earlier in @steps[..at] {
        is_at_most(earlier.ceiling.value, step.ceiling.value)
      } by {
        root.order_is_transitive(
          earlier.ceiling.value,
          @steps[highest].ceiling.value,
          step.ceiling.value,
        )
      }

      highest = at
    }
  }

  prove every step in @steps {
    step.ceiling.value.floor.value() <= @steps[highest].ceiling.value.floor.value()
  } by {
    root.floors_decide(@steps[highest].ceiling.value, step.ceiling.value)
  }

  @steps[highest]
}
