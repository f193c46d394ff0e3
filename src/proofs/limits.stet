// Why a ceiling may use limits. Write each row's place into its column, and give each limit's table
// a row for every place. That data respects the factors' sizes and keys, and its join is just as
// large. Places count from 0 here, so that each is also a position in its limit's table.
part of guarantee

spec fn place_of(rows: [Row], at: Int, limit: Limit) -> Int {
  claim result >= 0

  row = rows.get(at) else return 0
  agreeing(rows, row, limit.columns, at)
}

// A place counts the earlier rows that agree, and the limit counts the row itself too.
proof fn place_is_within_limit(rows: [Row], at: Int, limit: Limit) {
  require 0 <= at < rows.size, stays_within(rows, limit)
  claim place_of(rows, at, limit) < limit.rows
}

// Of two rows that agree, the later one counts the earlier, and all that the earlier one counts.
proof fn places_differ(rows: [Row], i: Int, j: Int, limit: Limit) {
  require 0 <= i < rows.size, 0 <= j < rows.size
  claim if i != j and agree(rows[i], rows[j], limit.columns) {
    place_of(rows, i, limit) != place_of(rows, j, limit)
  }
}

// A row has a value for every place, but only those of its own table's limits matter.
spec fn placed_value(rows: [Row], at: Int, places: [Place], column: Int) -> Int {
  row = rows.get(at) else return 0
  index = places.find_where(place => place.column == column) else return code_at(row, column)
  place_of(rows, at, places[index].limit)
}

spec fn placed_row(rows: [Row], at: Int, places: [Place], width: Int) -> Row {
  claim every column in 0..width {
    result.values.get(column) == placed_value(rows, at, places, column)
  }

  Row { values: range_list(0, width).map(column => placed_value(rows, at, places, column)) }
}

spec fn placed_rows(rows: [Row], places: [Place], width: Int) -> [Row] {
  claim result.size == rows.size
  claim every at, row in result { row == placed_row(rows, at, places, width) }

  range_list(0, rows.size).map(at => placed_row(rows, at, places, width))
}

spec fn row_of(value: Int, width: Int) -> Row {
  claim every column in 0..width { result.values.get(column) == value }

  Row { values: range_list(0, width).map(_ => value) }
}

spec fn possible_places(limit: Limit, width: Int) -> [Row] {
  claim result.size == limit.rows and every at, row in result { row == row_of(at, width) }

  range_list(0, limit.rows).map(at => row_of(at, width))
}

spec fn placed_database(database: Database, places: [Place], width: Int) -> Database {
  claim result.tables.size == database.tables.size + places.size
  claim every id, rows in result.tables {
    rows
      == if id < database.tables.size {
        placed_rows(database.tables[id], places, width)
      } else {
        possible_places(places[id - database.tables.size].limit, width)
      }
  }

  Database {
    tables: database.tables.map(rows => placed_rows(rows, places, width))
      + places.map(place => possible_places(place.limit, width)),
  }
}

// The place of the row that a result takes from the limit's owner.
spec fn place_in(joined: Joined, database: Database, place: Place) -> Int {
  rows = database.tables.get(place.owner) else return 0
  place_of(rows, joined.sources.get(place.owner) else 0, place.limit)
}

spec fn placed_result_value(
  joined: Joined,
  database: Database,
  places: [Place],
  column: Int,
) -> Int {
  index = places.find_where(place => place.column == column) else return code_at(joined.row, column)
  place_in(joined, database, places[index])
}

spec fn placed_result(joined: Joined, database: Database, places: [Place], width: Int) -> Joined {
  claim result.sources == joined.sources + places.map(place => place_in(joined, database, place))
  claim every column in 0..width {
    result.row.values.get(column) == placed_result_value(joined, database, places, column)
  }

  values = range_list(0, width).map(column => placed_result_value(joined, database, places, column))
  sources = joined.sources + places.map(place => place_in(joined, database, place))
  Joined { row: Row { values }, sources }
}

proof fn limits_are_allowed_for(bound: Ceiling, database: Database, rows: [Joined]) {
  require respects(database, bound.tables), respects_limits(database, bound.tables)
  require is_result(rows, database, bound.tables)
  claim rows.size <= bound.value.floor.value()

  width = full_width
  placed = placed_database(database, bound.places, width)
  results = rows.map(joined => placed_result(joined, database, bound.places, width))
  placing_respects_keys(bound, database, width)
  prove every joined in rows {
    is_in_join(placed_result(joined, database, bound.places, width), placed, bound.factors)
  } by {
    placing_keeps_result(bound, database, joined, width)
  }

  no_data_exceeds_the_factors(bound, placed, results)
}

proof fn placing_respects_keys(bound: Ceiling, database: Database, width: Int) {
  require respects(database, bound.tables), width >= full_width
  claim respects(placed_database(database, bound.places, width), bound.factors)

  prove every id, rows in placed_database(database, bound.places, width).tables {
    every key in bound.factors[id].keys {
      every i, a in rows {
        every j, b in rows { i == j or not agree(a, b, key) }
      }
    }
  } by {
    if id < bound.tables.size { placed_rows_differ(bound, database, id, key, i, j, width) }
  }
}

proof fn placed_rows_differ(
  bound: Ceiling,
  database: Database,
  id: Int,
  key: [ColumnId],
  i: Int,
  j: Int,
  width: Int,
) {
  require respects(database, bound.tables), width >= full_width
  require 0 <= id < bound.tables.size, bound.factors[id].keys.any(each => each == key)
  require 0 <= i < database.tables[id].size, 0 <= j < database.tables[id].size

  spec rows = database.tables[id]
  spec a = placed_row(rows, i, bound.places, width)
  spec b = placed_row(rows, j, bound.places, width)
  claim i == j or not agree(a, b, key)

  if bound.places.first_where(
    each => each.owner == id and key == each.limit.columns + [each.column]
  ) is some(place) {
    places_differ(rows, i, j, place.limit)
    placing_keeps_agreement(rows, i, j, bound.places, place.limit.columns, width)
    agreement_splits(a, b, place.limit.columns, place.column)
  } else {
    placing_keeps_agreement(rows, i, j, bound.places, key, width)
  }
}

proof fn agreement_splits(a: Row, b: Row, columns: [ColumnId], last: ColumnId) {
  claim if agree(a, b, columns + [last]) {
    agree(a, b, columns) and a.values.get(last) == b.values.get(last)
  }
}

proof fn placing_keeps_agreement(
  rows: [Row],
  i: Int,
  j: Int,
  places: [Place],
  columns: [ColumnId],
  width: Int,
) {
  require 0 <= i < rows.size, 0 <= j < rows.size, width >= full_width
  require every place in places { not columns.any(column => column == place.column) }
  claim if agree(placed_row(rows, i, places, width), placed_row(rows, j, places, width), columns) {
    agree(rows[i], rows[j], columns)
  }
}

proof fn placing_keeps_result(bound: Ceiling, database: Database, joined: Joined, width: Int) {
  require respects_limits(database, bound.tables), is_in_join(joined, database, bound.tables)
  require width >= full_width

  claim is_in_join(
    placed_result(joined, database, bound.places, width),
    placed_database(database, bound.places, width),
    bound.factors,
  )

  prove every place in bound.places { place_in(joined, database, place) < place.limit.rows } by {
    place_is_within_limit(database.tables[place.owner], joined.sources[place.owner], place.limit)
  }
}
