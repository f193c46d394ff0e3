// Turns limits into keys, so that a ceiling only has to know about sizes and keys.
//
// Number the rows that agree on a limit's columns, and call that a row's place. It's one more
// column of the table, and makes a key together with the limit's columns. The limit itself becomes
// a table of the possible places, and joining that changes nothing. These tables and the real ones
// are a ceiling's factors.
import ./join { ColumnId, Limit, Table, TableId }

// A limit, the table that has it, and the column for its place.
pub data Place { owner: TableId, limit: Limit, column: ColumnId }

// A place for each limit, in the order of the description.
pub fn all_places(tables: [Table]) -> List<Place> {
  first = join.column_count(tables)
  var places = List<Place>()
  for owner, each in tables {
    for limit in each.limits {
      places.push(Place { owner, limit, column: first + places.size })
    }
  }

  places
}

// Whether each is for a real limit, and has a column that nothing else uses.
pub fn are_places(tables: [Table], places: [Place]) -> Bool {
  every at, place in places {
    place.owner < tables.size
      and tables[place.owner].limits.has(place.limit)
      and not tables.any(each => mentions(each, place.column))
      and places.find_where(other => other.column == place.column) == at
  }
}

fn mentions(each: Table, column: ColumnId) -> Bool {
  each.columns.has(column)
    or each.keys.any(key => key.has(column))
    or each.limits.any(limit => limit.columns.has(column))
}

// The tables with their places, and then a table for each place.
pub fn factors_of(tables: [Table], places: [Place]) -> List<Table> {
  claim are_factors(result, tables, places)

  var factors = copy tables
  for place in places {
    edit owner = factors[..tables.size][place.owner]
    owner.columns.push(place.column)
    owner.keys.push(place.limit.columns + [place.column])
    factors.push(Table {
      name: "",
      rows: place.limit.rows,
      columns: [place.column],
      keys: [[place.column]],
    })
  }

  factors
}

pub spec fn are_factors(factors: [Table], tables: [Table], places: [Place]) -> Bool {
  factors.size == tables.size + places.size
    and (every id, each in tables { adds_only_places(factors[id], each, id, places) })
    and every at, place in places {
      factor = factors[tables.size + at]
      factor.rows == place.limit.rows
        and factor.columns == [place.column]
        and factor.keys == [[place.column]]
    }
}

pub spec fn adds_only_places(factor: Table, owner: Table, id: Int, places: [Place]) -> Bool {
  factor.rows == owner.rows
    and (every column in factor.columns {
      owner.columns.has(column) or places.any(place => place.owner == id and place.column == column)
    })
    and every key in factor.keys {
      owner.keys.has(key)
        or places.any(place => place.owner == id and key == place.limit.columns + [place.column])
    }
}
