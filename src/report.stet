// Writes the report. Every ceiling, weight and reason in it is read from a checked Ceiling.
import big { Nat }
import unicode
import ./analysis { Analysis, Plan, Step }
import ./ceiling { Ceiling }
import ./join { ColumnId, Join, Limit, Table, TableId }
import ./places { Place }
import ./reasons
import ./root { Root }
import ./short
import ./subjoin { is_cross_product }

// How big ceilings are written. Sizes and limits are always in full.
pub type Notation = full | short

// With `explains`, it accounts for the columns of every step, and not only of the whole join.
pub fn render(found: Analysis, explains: Bool, notation: Notation) -> Text {
  var sections: List<Text> = [whole_join(found.join, found.whole, notation)]
  if found.join.tables.size >= 2 {
    sections.push(plan_section(found, "Recommended order", found.recommended, explains, notation))
    for plan in found.asked {
      sections.push(plan_section(found, "Your order", plan, explains, notation))
    }

    if found.as_listed is some(plan) {
      sections.push(plan_section(found, "The order as listed", plan, explains, notation))
    }
  }

  if not found.risky_openings.is_empty() {
    steps = step_table(found, found.risky_openings, explains, notation)
    sections.push("Any order that starts with one of these could balloon.\n\n{steps}")
  }

  sections.join("\n")
}

// The ceiling on the whole join, and why it holds.
fn whole_join(join: Join, bound: Ceiling, notation: Notation) -> Text {
  var powers = List<Text>()
  for id in weighted_factors(bound) {
    weight = weight_text(bound, id)
    powers.push(
      bound.factors[id].rows.with_commas() + if weight == "1" { "" } else { "^({weight})" }
    )
  }

  rows = bound.value.floor
  in_full = count_text(rows, :full)
  is_shortened = count_text(rows, notation) != in_full
  rounding = if bound.value.degree == 1 or is_shortened { "" } else { ", rounded down" }
  formula = if powers == [in_full] { "" } else { ": {powers.join(" × ")}{rounding}" }
  [
    "The join has at most {rows_text(rows, notation)}{formula}.\n",
    weight_table(join, bound),
    column_table(join, bound),
  ].join("\n") + repeats_note(join)
}

// Lists every table and every limit.
fn weight_table(join: Join, bound: Ceiling) -> Text {
  var rows: List<List<Text>> = [["Table", "Rows", "Weight"]]
  for id, each in bound.tables {
    rows.push([each.name, each.rows.with_commas(), weight_text(bound, id)])
    for limit in each.limits {
      used = bound.places.find_where(place => place.owner == id and place.limit == limit)
      weight = if used is some(at) { weight_text(bound, bound.tables.size + at) } else { "0" }
      rows.push([limit_name(join, each, limit), limit.rows.with_commas(), weight])
    }
  }

  indented_table(rows, [:left, :right])
}

fn plan_section(
  found: Analysis,
  title: Str,
  plan: Plan,
  explains: Bool,
  notation: Notation,
) -> Text {
  peak = plan.peak().ceiling
  lowest = found.recommended.peak().ceiling
  "{title}: {names_of(found.join, plan.order).join(", ")}\n"
    + "Its largest ceiling is {verdict(peak.value, lowest.value, notation)}.\n"
    + "{balloon_warning(found, peak, notation)}\n"
    + step_table(found, plan.steps, explains, notation)
}

// Gives an order's largest ceiling, and says how it compares with the recommended order's.
fn verdict(peak: Root, lowest: Root, notation: Notation) -> Text {
  if peak.compare(lowest) == 0 {
    return "{rows_text(peak.floor, notation)}, and no order's is lower"
  }

  look_alike = count_text(peak.floor, notation) == count_text(lowest.floor, notation)
  compared_in: Notation = if look_alike { :full } else { notation }
  other = if peak.floor == lowest.floor {
    "lower by less than a row"
  } else {
    count_text(lowest.floor, compared_in)
  }

  "{rows_text(peak.floor, compared_in)}, where the recommended order's is {other}"
}

fn balloon_warning(found: Analysis, peak: Ceiling, notation: Notation) -> Text {
  if not analysis.could_balloon(peak, found.whole) { return "" }
  is_unavoidable = analysis.could_balloon(found.recommended.peak().ceiling, found.whole)
  subject = if is_unavoidable { "Like every order, it" } else { "It" }
  threshold = rows_text(analysis.balloon_threshold(found.whole), notation)
  "{subject} could balloon at !, though the tables and the final result stay within {threshold}.\n"
}

fn step_table(found: Analysis, steps: [Step], explains: Bool, notation: Notation) -> Text {
  var rows: List<List<Text>> = [["Step", "Ceiling", "", "Weights"]]
  for step in steps {
    flag = if analysis.could_balloon(step.ceiling, found.whole) { "!" } else { "" }
    rows.push([
      step_name(found.join, step),
      count_text(step.ceiling.value.floor, notation),
      flag,
      weights_text(found.join, step.ceiling),
    ])
  }

  var text = indented_table(rows, [:left, :right])
  for step in steps {
    if explains and step.joined.size < found.join.tables.size {
      text.add("\n  After {names_of(found.join, step.joined).join(" + ")}:\n")
      text.add(column_table(found.join, step.ceiling))
    }
  }

  text
}

fn step_name(join: Join, step: Step) -> Text {
  before = step.joined[..step.joined.size - 1]
  added = step.joined[before.size]
  start = if before.size == 1 { "{join.tables[before[0]].name} " } else { "" }
  remark = if is_cross_product(join.tables, before, added) { " (cross product)" } else { "" }
  "{start}+ {join.tables[added].name}{remark}"
}

fn names_of(join: Join, ids: [TableId]) -> List<Text> { ids.map(id => join.tables[id].name) }

fn column_list(join: Join, columns: [ColumnId]) -> Text {
  columns.map(column => join.column_name(column)).join(", ")
}

fn limit_name(join: Join, owner: Table, limit: Limit) -> Text {
  "{owner.name} per ({column_list(join, limit.columns)})"
}

// The factors whose weights aren't 0, with each table's limits after it.
fn weighted_factors(bound: Ceiling) -> List<TableId> {
  join.as_listed(bound.factors)
    .filter(id => bound.cover.weights[id].numerator > 0)
    .sorted_by(id => place_for(bound, id)?.owner else id)
}

// Returns none if the factor is a table.
fn place_for(bound: Ceiling, id: TableId) -> read Place? {
  bound.places.get(id - bound.tables.size)
}

fn weights_text(join: Join, bound: Ceiling) -> Text {
  weighted_factors(bound).map(id => named_weight(join, bound, id)).join(", ")
}

fn named_weight(join: Join, bound: Ceiling, id: TableId) -> Text {
  name = if place_for(bound, id) is some(place) {
    limit_name(join, bound.tables[place.owner], place.limit)
  } else {
    bound.tables[id].name
  }

  "{name} {weight_text(bound, id)}"
}

fn count_text(rows: Nat, notation: Notation) -> Text {
  if notation is :short and short.form_of(rows) is some(text) { return text }
  rows.decimal().with_commas()
}

fn rows_text(rows: Nat, notation: Notation) -> Text {
  count = count_text(rows, notation)
  if count == "1" { "1 row" } else { "{count} rows" }
}

fn weight_text(bound: Ceiling, id: TableId) -> Text {
  numerator = bound.cover.weights[id].numerator
  divisor = numerator.gcd(bound.cover.denominator)
  denominator = bound.cover.denominator / divisor
  if denominator == 1 { "{numerator / divisor}" } else { "{numerator / divisor}/{denominator}" }
}

// Says which tables have each column, and how the weights account for it.
fn column_table(join: Join, bound: Ceiling) -> Text {
  var rows: List<List<Text>> = [["Column", "In", "Accounted for"]]
  for column in 0..join.columns.size {
    holders =
      bound.tables.filter_map(each => if each.columns.has(column) { each.name } else { none })
    if holders.is_empty() { continue }
    rows.push([join.column_name(column), holders.join(", "), reason_text(join, bound, column)])
  }

  for place in bound.places {
    rows.push([
      "(place per {column_list(join, place.limit.columns)})",
      bound.tables[place.owner].name,
      reason_text(join, bound, place.column),
    ])
  }

  indented_table(rows, [])
}

fn reason_text(join: Join, bound: Ceiling, column: ColumnId) -> Text {
  match reasons.reason_for(bound, column) {
    :covered(coverage) => {
      terms = coverage.holders.map(id => named_weight(join, bound, id))
        + coverage.through_keys.map(id => "{named_weight(join, bound, id)} (through keys)")
      "covered: {terms.join(" + ")}"
    }
    :determined(lookup) => {
      found = bound.tables[lookup.table_id]
      key = bound.factors[lookup.table_id].keys[lookup.key_index]
      if found.keys.has(key) {
        "determined by the key ({column_list(join, key)}) of {found.name}"
      } else {
        "determined by ({column_list(join, key[..key.size - 1])}) and the place in {found.name}"
      }
    }
  }
}

fn repeats_note(join: Join) -> Text {
  keyless = join.described.filter(each => each.keys.is_empty())
  if keyless.is_empty() { return "" }
  names = keyless.map(each => each.name).join(", ")
  "\n  With no key, rows may repeat in {names}. A `key` or `distinct` may lower the ceilings.\n"
}

fn indented_table(rows: [List<Text>], alignments: [unicode.Align]) -> Text {
  unicode.format_table(rows, alignments).lines().map(line => "  {line}\n").join("")
}
