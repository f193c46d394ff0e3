import random
import ./covers
import ./description
import ./join { Table }
import ./model { StepValues, Value }
import ./printed { Account, Bound, Report, Section, pieces, read_fraction }
import ./samples

fn report_on(text: Str) -> Text {
  join = description.parse(text).join
  whole_join(join, covers.lowest_ceiling(join.tables), :full)
}

test "shows the weights, and how they cover each column" {
  expect report_on("""
    table r 1,000 rows (a, b) distinct
    table s 1,000 rows (b, c) distinct
    table t 1,000 rows (a, c) distinct
    """)
    == """
      The join has at most 31,622 rows: 1,000^(1/2) × 1,000^(1/2) × 1,000^(1/2), rounded down.

        Table   Rows  Weight
        r      1,000  1/2
        s      1,000  1/2
        t      1,000  1/2

        Column  In    Accounted for
        a       r, t  covered: r 1/2 + t 1/2
        b       r, s  covered: r 1/2 + s 1/2
        c       s, t  covered: s 1/2 + t 1/2

      """
}

test "names the key that determines a column, and the tables that may repeat rows" {
  expect report_on("table sales 1 row (shop) table shops 30 rows (shop, city) key (shop)") == """
    The join has at most 1 row.

      Table  Rows  Weight
      sales     1  1
      shops    30  0

      Column        In            Accounted for
      shop          sales, shops  covered: sales 1
      (row number)  sales         covered: sales 1
      city          shops         determined by the key (shop) of shops

      With no key, rows may repeat in sales. A `key` or `distinct` may lower the ceilings.

    """
}

test "marks a weight that reaches a column through keys" {
  expect report_on("""
    table r 100 rows (a, id) distinct
    table users 1,000,000 rows (id, email) key (id) key (email)
    table s 100 rows (email, c) distinct
    table t 100 rows (a, c) distinct
    """)
    .contains("covered: r 1/2 + s 1/2 (through keys)\n")
}

fn full_report(text: Str) -> Text {
  render(analysis.analyze(description.parse(text)), false, :full)
}

test "shows each step of the recommended order and of hers" {
  expect full_report("""
    table r 1,000 rows (a, b) distinct
    table s 30 rows (b, c) distinct
    table t 30 rows (a, c) distinct
    order r, s, t
    """)
    .ends_with("""
      Recommended order: s, t, r
      Its largest ceiling is 900 rows, and no order's is lower.

        Step   Ceiling    Weights
        s + t      900    s 1, t 1
        + r        900    s 1, t 1

      Your order: r, s, t
      Its largest ceiling is 30,000 rows, where the recommended order's is 900.
      It could balloon at !, though the tables and the final result stay within 1,000 rows.

        Step   Ceiling     Weights
        r + s   30,000  !  r 1, s 1
        + t        900     s 1, t 1

      Any order that starts with one of these could balloon.

        Step   Ceiling     Weights
        r + s   30,000  !  r 1, s 1
        r + t   30,000  !  r 1, t 1

      """)
}

fn triangle(r: Int, s: Int, t: Int) -> Text {
  """
    table r {r} rows (a, b) distinct
    table s {s} rows (b, c) distinct
    table t {t} rows (a, c) distinct
    """
}

test "says when every order could balloon" {
  expect full_report(triangle(100, 100, 100)).contains("Like every order, it could balloon")
}

test "a step balloons only above the largest table, and above the whole join" {
  expect full_report(triangle(900, 30, 30)).contains("s + t      900    s 1, t 1")
  expect full_report(triangle(899, 30, 30)).contains("s + t      900  !  s 1, t 1")
  expect not full_report("table r 9 rows (a) table s 9 rows (a) table t 1 row (a)")
    .contains("balloon")
}

test "an order that's worse by less than a row is told so" {
  // Her third step's ceiling is 3^(5/2), which is about 15.6, and the whole join's is exactly 15.
  report = full_report("""
    table r 3 rows (a, b) distinct
    table s 3 rows (b, c) distinct
    table t 3 rows (a, c) distinct
    table u 3 rows (d) distinct
    table v 5 rows (c, d) distinct
    order r, s, t, u, v
    order r, s, u, t, v
    """)
  expect report.lines().filter(line => line.starts_with("Its largest")) == [
    "Its largest ceiling is 15 rows, and no order's is lower.",
    "Its largest ceiling is 15 rows, where the recommended order's is lower by less than a row.",
    "Its largest ceiling is 27 rows, where the recommended order's is 15.",
  ]
}

test "with no order to check, it checks the order of the description, unless that's recommended" {
  expect full_report(triangle(1_000, 30, 30)).contains("The order as listed: r, s, t\n")
  expect not full_report(triangle(30, 30, 1_000)).contains("as listed")
}

test "the worst opening comes first" {
  expect full_report(triangle(1_000, 20, 30))
    .ends_with("r + t   30,000  !  r 1, t 1\n  r + s   20,000  !  r 1, s 1\n")
}

test "points out a cross product" {
  expect full_report("table r 2 rows (a) table s 3 rows (b)").contains("r + s (cross product)")
}

test "a single table has no order" {
  expect not full_report("table r 2 rows (a) order r").contains("order")
}

fn short_report(text: Str) -> Text {
  render(analysis.analyze(description.parse(text)), false, :short)
}

test "no short form is below a size that real rows reach" {
  // Any two tables of these sizes give 1,234,000 rows, so "1.23 million" would be false.
  expect short_report("table r 1,234 rows (a) table s 1,000 rows (b)")
    .starts_with("The join has at most 1.24 million rows: 1,234 × 1,000.\n")
  expect short_report(triangle(1_234_000, 30, 30)).contains("stay within 1.24 million rows.\n")
}

test "an order that's worse by less than a row keeps its ceiling in full" {
  // Her third step's ceiling is just above 1,073,280, and the whole join's is exactly that.
  report = short_report(
    triangle(260, 226, 290) + """

      table u 260 rows (d) distinct
      table v 4,128 rows (c, d) distinct
      order r, s, t, u, v
      """
  )
  expect report.lines().filter(line => line.starts_with("Its largest")) == [
    "Its largest ceiling is 1.08 million rows, and no order's is lower.",
    "Its largest ceiling is 1,073,280 rows, where the recommended order's is lower by less than a row.",
  ]
}

fn read_back(text: Str) -> Report {
  printed.read_report(render(analysis.analyze(description.parse(text)), true, :full))
}

test "every printed reason holds up" (seed: u32) {
  var rng = random.new(seed)
  _ = checked_reasons(samples.any_description(edit rng, 1 + Int(seed % 6)))
}

test "the samples reach every kind of reason" {
  var rng = random.new(1), reasons = List<Text>()
  for _ in 0..100 {
    reasons.append(checked_reasons(samples.any_description(edit rng, 6)))
  }

  for kind in ["/2 + ", "/3 + ", "/2 (through keys)", "1 (through keys)", "determined by"] {
    expect reasons.count(reason => reason.contains(kind)) >= 3
  }
}

test "every printed reason holds up with limits" (seed: u32) {
  var rng = random.new(seed)
  text = samples.any_description(edit rng, 1 + Int(seed % 6))
  _ = checked_reasons(samples.with_limits(edit rng, text, 1 + rng.below(8)))
}

test "the samples reach every kind of reason that a limit gives" {
  set_time_limit(120s)
  var rng = random.new(1), reasons = List<Text>()
  for _ in 0..300 {
    text = samples.tangled_description(edit rng, 5).replace(" distinct", "")
    reasons.append(checked_reasons(samples.with_limits(edit rng, text, 8)))
  }

  for kind in ["and the place in", ") 1", ") 1/2", "(through keys)"] {
    expect reasons.count(reason => reason.contains(kind)) >= 3
  }
}

// Goes through the report as a doubtful client would, with the description beside it.
fn checked_reasons(text: Str) -> List<Text> {
  join = description.parse(text).join
  report = read_back(text)
  listed = with_places(join, join.tables, _ => true).tables
  expect report.whole.joined == listed.map(each => each.name)
  expect report.sizes == listed.map(each => each.rows.with_commas())
  expect_formula(report)

  keyless = text.lines().filter(line => not line.contains("key") and not line.contains("distinct"))
  expect (report.repeats_note is none) == keyless.is_empty()
  if report.repeats_note is some(note) {
    expect note.contains(" in {keyless.map(line => pieces(line, " ")[1]).join(", ")}. ")
  }

  var reasons = List<Text>()
  for bound in [report.whole] + report.sections.flat_map(section => section.steps) {
    // An order's last step is the whole join, which is explained only once.
    tables = join.tables.filter(each => bound.joined.has(each.name))
    is_whole = tables.size == join.tables.size
    if is_whole { expect bound.weights == report.whole.weights }
    accounts = if is_whole { report.whole.accounts } else { bound.accounts }
    placed = with_places(join, tables, name => bound.weights.has(name))
    expect_product(placed.tables, bound)
    expect_accounted_for(placed.column_names, placed.tables, bound.weights, accounts)
    reasons.append(accounts.map(account => account.reason))
  }

  reasons
}

// Each table is followed by its limits, as tables with no key that have only their place.
type Placed { tables: List<Table>, column_names: List<Text> }

fn with_places(join: Join, given: [Table], is_used: fn(Str) -> Bool) -> Placed {
  var tables = List<Table>()
  var column_names = List.filled_by(join.columns.size, column => written(join, column))
  for each in given {
    owner = tables.size
    tables.push(each)
    for limit in each.limits {
      columns = limit.columns.map(column => written(join, column)).join(", ")
      name = "{each.name} per ({columns})"
      if not is_used(name) { continue }
      place: ColumnId = column_names.size
      column_names.push("(place per {columns})")
      tables[owner].columns.push(place)
      tables[owner].keys.push(limit.columns + [place])
      tables.push(Table { name, rows: limit.rows, columns: [place], keys: [] })
    }
  }

  Placed { tables, column_names }
}

fn expect_formula(report: Report) {
  var powers = List<Text>()
  for id, name in report.whole.joined {
    weight = report.whole.weights.get(name) else continue
    powers.push(report.sizes[id] + if weight == "1" { "" } else { "^({weight})" })
  }

  rounding = if powers.any(power => power.contains("/")) { ", rounded down" } else { "" }
  formula = powers.join(" × ") + rounding
  if report.headline.cut_text(": ").1 is some(shown) {
    expect shown == "{formula}."
  } else {
    expect formula == report.whole.ceiling
  }
}

fn common_denominator(weights: [Text]) -> Size {
  var common: Size = 1
  for weight in weights {
    denominator = read_fraction(weight).denominator
    common = common / common.gcd(denominator) * denominator
  }

  common
}

fn numerator_over(denominator: Size, weight: Str) -> Size {
  fraction = read_fraction(weight)
  fraction.numerator * denominator / fraction.denominator
}

fn expect_product(tables: [Table], bound: Bound) {
  expect bound.weights.keys()
    == tables.map(each => each.name).filter(name => bound.weights.has(name))
  degree = common_denominator(bound.weights.values())
  var product = Nat.from_u64(1)
  for each in tables {
    weight = bound.weights.get(each.name) else continue
    product = product.mul(Nat.from_u64(u64(each.rows)).pow(numerator_over(degree, weight)))
  }

  rows = Nat.parse_decimal(bound.ceiling.replace(",", "")) else panic("a ceiling is a number")
  expect rows.pow(degree).compare(product) <= 0
  expect rows.add(Nat.from_u64(1)).pow(degree).compare(product) > 0
}

fn expect_accounted_for(
  column_names: [Text],
  tables: [Table],
  weights: Map<Text, Text>,
  accounts: [Account],
) {
  columns = Set.of(tables.flat_map(each => each.columns)).keys().sorted()
  expect accounts.size == columns.size

  // For each column, the columns that its reason relies on.
  var relies_on = Map<ColumnId, List<ColumnId>>()
  for at, column in columns {
    account = accounts[at]
    holders = tables.filter(each => each.columns.has(column))
    expect account.column == column_names[column]
    expect account.holders
      == holders.filter(each => not each.keys.is_empty()).map(each => each.name)
    if account.reason.strip_prefix("covered: ") is some(terms) {
      expect_covered(tables, weights, column, pieces(terms, " + "))
      relies_on[column] = []
    }

    for each in holders {
      for key in each.keys {
        if account.reason == reason_from(key.map(part => column_names[part]), each.name) {
          relies_on[column] = key
        }
      }
    }
  }

  // Each has a true reason, and following the reasons never goes in a circle.
  var settled = Set<ColumnId>()
  for _ in columns {
    for column, needed in relies_on {
      if needed.all(each => settled.has(each)) { _ = settled.add(column) }
    }
  }

  expect settled == Set.of(columns)
}

fn reason_from(key: [Text], owner: Str) -> Text {
  if key[key.size - 1].starts_with("(place") {
    "determined by ({key[..key.size - 1].join(", ")}) and the place in {owner}"
  } else {
    "determined by the key ({key.join(", ")}) of {owner}"
  }
}

fn written(join: Join, column: ColumnId) -> Text {
  if join.columns[column] is :named(name) { name } else { "(row number)" }
}

fn expect_covered(tables: [Table], weights: Map<Text, Text>, column: ColumnId, terms: [Text]) {
  var counted = List<Text>()
  for each in tables {
    weight = weights.get(each.name) else continue
    if not model.determined(tables, Set.of(each.columns)).has(column) { continue }
    remark = if each.columns.has(column) { "" } else { " (through keys)" }
    if terms.has("{each.name} {weight}{remark}") { counted.push(weight) }
  }

  expect counted.size == terms.size
  whole = common_denominator(counted)
  expect counted.sum(weight => numerator_over(whole, weight)) >= whole
}

// What the model says about a join.
type Facts { tables: List<Table>, values: StepValues, balloon_threshold: Nat }

test "the flags, the verdicts and the risky first steps are the model's" (seed: u32) {
  var rng = random.new(seed)
  text = samples.any_description(edit rng, 2 + Int(seed % 5))
  listed = samples.tables_in(text).map(each => each.name)
  _ = checked_orders(text, List.filled_by(rng.below(3), _ => rng.sample(listed, listed.size)))
}

test "the flags and verdicts are the model's with limits, even one above every size" (seed: u32) {
  var rng = random.new(seed)
  text = samples.any_description(edit rng, 1 + Int(seed % 4))
  last = "table last 9 rows (a, b) distinct at most 1,000,000,000 rows per (a)\n"
  _ = checked_orders(samples.with_limits(edit rng, text, 3) + last, [])
}

// Such orders need fractional weights and tiny tables, so ordinary samples seldom have one.
test "the verdicts on orders that are within a row of the best are the model's" {
  var rng = random.new(1), close_calls = 0
  listed: List<Text> = ["r", "s", "t", "u", "v"]
  for _ in 0..150 {
    text = triangle(2 + rng.below(2), 2 + rng.below(2), 2 + rng.below(2))
      + "\ntable u {2 + rng.below(2)} rows (d) distinct"
      + "\ntable v {2 + rng.below(4)} rows (c, d) distinct\n"
    report = checked_orders(text, [listed, rng.sample(listed, listed.size)])
    close_calls += report.sections.count(each => each.heading.any(line => line.contains("than a")))
  }

  expect close_calls >= 10
}

fn checked_orders(text: Str, asked: [List<Text>]) -> Report {
  tables = samples.tables_in(text)
  listed = tables.map(each => each.name)
  report = read_back(text + asked.map(order => "order {order.join(", ")}\n").join(""))

  whole = model.lowest_value(tables).floor()
  expect report.headline.starts_with("The join has at most {counted_rows(whole)}")
  var threshold = whole
  for each in tables {
    rows = Nat.from_u64(u64(each.rows))
    if rows.compare(threshold) > 0 { threshold = rows }
  }

  facts = Facts { tables, values: model.step_values(tables), balloon_threshold: threshold }
  best = pieces(report.sections[0].heading[0].trim_prefix("Recommended order: "), ", ")
  expect best.sorted() == listed.sorted()
  expect not model.can_stay_below(facts.values, tables.size, facts.peak_of(best))

  var plans: List<(Text, List<Text>)> = [("Recommended order", best)]
  for order in asked { plans.push(("Your order", order)) }
  if asked.is_empty() and best != listed { plans.push(("The order as listed", listed)) }
  for at, (title, order) in plans { facts.expect_plan(report.sections[at], title, order, best) }
  facts.expect_openings(report.sections[plans.size..])
  report
}

fn Facts.expect_plan(self, section: Section, title: Str, order: [Text], best: [Text]) {
  expect section.steps.size == order.size - 1
  for at, step in section.steps { @expect_step(step, order[..at + 2]) }

  peak = @peak_of(order)
  lowest = @peak_of(best)
  verdict = if model.compare(peak, lowest) == 0 {
    "and no order's is lower"
  } else if counted_rows(peak.floor()) == counted_rows(lowest.floor()) {
    "where the recommended order's is lower by less than a row"
  } else {
    "where the recommended order's is {lowest.floor().decimal().with_commas()}"
  }

  var heading: List<Text> = [
    "{title}: {order.join(", ")}",
    "Its largest ceiling is {counted_rows(peak.floor())}, {verdict}.",
  ]

  if section.steps.any(step => step.is_flagged) {
    subject = if @balloons(lowest) { "Like every order, it" } else { "It" }
    heading.push(
      "{subject} could balloon at !, though the tables and the final result stay within "
        + "{counted_rows(@balloon_threshold)}."
    )
  }

  expect section.heading == heading
}

fn Facts.expect_openings(self, sections: [Section]) {
  var risky = List<List<Text>>()
  for at, first in @tables {
    for second in @tables[at + 1..] {
      pair: List<Text> = [first.name, second.name]
      if @shares_a_column(pair) and @balloons(@value_after(pair)) { risky.push(pair) }
    }
  }

  risky.sort_with((a, b) => model.compare(@value_after(a), @value_after(b)) > 0)
  expect sections.size == Int(not risky.is_empty())
  for section in sections {
    expect section.heading == ["Any order that starts with one of these could balloon."]
    expect section.steps.size == risky.size
    for at, step in section.steps { @expect_step(step, risky[at]) }
  }
}

fn Facts.expect_step(self, step: Bound, joined: [Text]) {
  expect step.joined == joined
  expect step.ceiling == @value_after(joined).floor().decimal().with_commas()
  expect step.is_flagged == @balloons(@value_after(joined))
  expect step.is_cross_product == not @shares_a_column(joined)
}

fn Facts.ids_of(self, names: [Text]) -> List<TableId> {
  names.map(name => @tables.find_where(each => each.name == name) else panic("no such table"))
}

fn Facts.value_after(self, joined: [Text]) -> Value { model.value_after(@values, @ids_of(joined)) }

fn Facts.peak_of(self, order: [Text]) -> Value { model.peak_of(@values, @ids_of(order)) }

fn Facts.balloons(self, value: Value) -> Bool { value.floor().compare(@balloon_threshold) > 0 }

// Whether the last table has a column of an earlier one.
fn Facts.shares_a_column(self, joined: [Text]) -> Bool {
  columns = @ids_of(joined).map(id => Set.of(@tables[id].columns))
  columns[..joined.size - 1].any(earlier => earlier.has_any(columns[joined.size - 1]))
}

fn counted_rows(count: Nat) -> Text {
  count.decimal().with_commas() + if count == Nat.from_u64(1) { " row" } else { " rows" }
}
