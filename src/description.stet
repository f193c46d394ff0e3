// Reads the description of a join:
//
//     table orders 1,500,000 rows (order_id, customer_id) key (order_id)
//     table visits 80,000 rows (customer_id, day) distinct at most 400 rows per (day)
//     order visits, orders
import scan { ParseError, Scanner }
import unicode
import ./join { ColumnId, Join, Limit, Refusal, RowCount, Table, TableId, are_named, is_order }

pub type Description { pub readonly join: Join, pub readonly orders: List<List<TableId>> }
  claim every order in @orders { is_order(order, @join.tables.size) }

// A name, and where it was written, for errors.
data Name { text: Text, offset: Size }

const size_bytes = ascii_set("0123456789,_")
const comments = scan.Comments { line: "#" }

pub fn parse(input: [u8]) -> Description {
  // The scanner only knows LF, so a comment that ends with a lone CR would hide the next lines.
  lines = (input.strip_prefix("\u{feff}") else input).replace("\r\n", "\n").replace("\r", "\n")
  text = as_text(lines)
  check_comments(text)
  (join, orders) = read_statements(text) catch e { fail on_unfinished_line(text, e) }

  scanner = scan.new(text)
  if join.tables.is_empty() {
    fail scanner.error_at(text.size, "expected at least one table")
  }

  resolved = orders.map(names => resolve_order(scanner, join.tables, names))
  Description { join, orders: resolved }
}

fn read_statements(text: Str) -> (Join, List<List<Name>>) {
  claim if succeeds {
    every names in result.1 { names.all_distinct(name => name.text) }
  }

  var scanner = scan.new(text, comments)
  var join = Join(), orders = List<List<Name>>()
  while scanner.skip_to_token() is not none {
    if eat_keyword(edit scanner, "table") {
      read_table(edit scanner, edit join)
    } else if eat_keyword(edit scanner, "order") {
      orders.push(read_names(edit scanner, "table"))
    } else if join.tables.is_empty() {
      fail scanner.error("expected `table`, as in: table users 500 rows (id, city) key (id)")
    } else {
      fail scanner.error(
        "expected `table` or `order`, or a table's `key` or `distinct`, or `at most`"
      )
    }
  }

  (join, orders)
}

// A line that stops short is only noticed on a later one, or at the end of the text. This moves
// such an error back to where the line stops.
fn on_unfinished_line(text: Str, error: ParseError) -> ParseError {
  at = if error.offset == text.size { end_of_last_word(text) } else { error.offset }
  line_start = text[..at].find_last('\n') else 0
  if begins_afresh(text[line_start..]) {
    _ = read_statements(text[..end_of_last_word(text[..line_start])]) catch e { return e }
  }

  scan.new(text).error_at(at, error.message)
}

// Whether the text begins with a keyword, and not with a name that's spelled like one.
fn begins_afresh(text: Str) -> Bool {
  var scanner = scan.new(text, comments)
  if eat_keyword(edit scanner, "key") { return scanner.eat_token("(") }
  if eat_keyword(edit scanner, "at") { return eat_keyword(edit scanner, "most") }
  for keyword in ["table", "order", "distinct"] {
    if eat_keyword(edit scanner, keyword) {
      return scanner.skip_to_token() is none or (scanner.peek() is some(c) and is_name_char(c))
    }
  }

  false
}

fn end_of_last_word(text: Str) -> Size {
  var end: Size = 0, line_start: Size = 0
  for line in text.split('\n') {
    words = line.cut('#').0.trim_end()
    if not words.is_empty() { end = line_start + words.size }
    line_start += line.size + 1
  }

  end
}

// Fails at the first byte that isn't UTF-8, even if it's in a comment.
fn as_text(input: [u8]) -> Str {
  if input.utf8() is some(text) { return text }

  var valid_size: Size = 0
  while input.decode_char(valid_size) is some((_, size)) { valid_size += size }
  valid = input[..valid_size].utf8_lossy()
  fail scan.new(valid).error_at(valid_size, "this isn't UTF-8 text")
}

// Some editors show these as the end of a line and others don't, so it's unclear whether what
// follows one is still a comment.
fn is_rare_line_break(c: Char) -> Bool {
  c is '\u{b}' | '\u{c}' | '\u{85}' | '\u{2028}' | '\u{2029}'
}

fn check_comments(text: Str) {
  var scanner = scan.new(text)
  while not scanner.is_at_end() {
    _ = scanner.eat_until('#')
    _ = scanner.eat_chars_while(c => c != '\n' and not is_rare_line_break(c))
    if scanner.peek() is some(c) and c != '\n' {
      fail scanner.error("a line has to end with LF, CR LF or CR")
    }
  }
}

fn read_table(edit scanner: Scanner, edit join: Join) {
  name = read_name(edit scanner, "table")
  if join.tables.any(other => other.name == name.text) {
    fail scanner.error_at(name.offset, "there's already a table called {name.text}")
  }

  rows = read_size(edit scanner)
  listed = read_column_list(edit scanner)
  var added = Table { name: name.text, rows, columns: [], keys: [] }
  {
    for column in listed { added.columns.push(join.add_column(column.text)) }
    read_keys_and_limits(edit scanner, join, edit added)
  } catch Refusal(refusal) {
    refused = listed.first_where(each => each.text == refusal.column) else panic("it was listed")
    fail scanner.error_at(refused.offset, refusal_message(join, name.text, refusal))
  }

  join.add_table(added)
}

// `owner` names the table that's being read.
fn refusal_message(join: Join, owner: Str, refusal: Refusal) -> Text {
  match refusal.clash {
    :case_of(earlier) => {
      // If no earlier table has the column, it's in the one that's being read.
      holder = join.tables.first_where(each => each.columns.has(earlier))?.name else owner
      "{refusal.column} differs only in case from {join.column_name(earlier)} in {holder}; "
        + "spell them alike to join them, or rename one"
    }
    :id_of(earlier) => {
      "{refusal.column} is a key of both {join.tables[earlier].name} and {owner}; "
        + "rename one to keep them apart, or both to join them"
    }
  }
}

fn read_keys_and_limits(edit scanner: Scanner, join: Join, edit owner: Table) {
  proved require are_named(owner.columns, join.columns)
  claim owner.columns == old owner.columns
  claim if succeeds { join.has_no_id_clash(owner) }

  var limited = Set<List<ColumnId>>()
  loop {
    // This is checked after each key, so that a later mistake can't hide it.
    join.check_ids(owner)

    _ = scanner.skip_to_token()
    start = scanner.offset()
    if eat_keyword(edit scanner, "distinct") {
      owner.keys.push(owner.columns)
    } else if eat_keyword(edit scanner, "key") {
      owner.keys.push(read_own_columns(edit scanner, join, owner))
    } else if eat_keyword(edit scanner, "at") {
      rows = read_limit_size(edit scanner)
      columns = read_own_columns(edit scanner, join, owner)
      if not limited.add(columns.sorted()) {
        fail scanner.error_at(start, "{owner.name} already has a limit on these columns")
      }

      if rows == 1 { owner.keys.push(columns) } else { owner.limits.push(Limit { rows, columns }) }
    } else {
      return
    }
  }
}

fn read_own_columns(edit scanner: Scanner, join: Join, owner: Table) -> List<ColumnId> {
  names = read_column_list(edit scanner)
  names.map(name => {
    if join.find_column(name.text) is some(column) and owner.columns.has(column) { return column }
    fail scanner.error_at(name.offset, "{owner.name} has no column called {name.text}")
  })
}

// Reads what comes between a limit's `at` and its columns.
fn read_limit_size(edit scanner: Scanner) -> RowCount {
  expect_limit_word(edit scanner, "most")
  _ = scanner.skip_to_token()
  start = scanner.offset()
  rows = read_size(edit scanner)
  if rows == 0 { fail scanner.error_at(start, "a limit has to be at least 1") }
  expect_limit_word(edit scanner, "per")
  rows
}

fn expect_limit_word(edit scanner: Scanner, word: Str) {
  if not eat_keyword(edit scanner, word) {
    fail scanner.error("expected `{word}`, as in: at most 5 rows per (order_id)")
  }
}

fn read_size(edit scanner: Scanner) -> RowCount {
  _ = scanner.skip_to_token()
  start = scanner.offset()
  groups = scanner.eat_while(size_bytes).replace("_", ",").split(',').map(group => Text(group))

  // "1,5" might mean one and a half million, and reading it as 15 would make a ceiling too low.
  is_grouped = 1 <= groups[0].size
    and (groups.size == 1 or groups[0].size <= 3)
    and groups[1..].all(group => group.size == 3)
  if not is_grouped or not (eat_keyword(edit scanner, "rows") or eat_keyword(edit scanner, "row")) {
    fail scanner.error_at(start, "expected a size, such as 1500 rows or 1,500 rows")
  }

  groups.join("").to_int()
    else fail scanner.error_at(start, "a size can't be above {Int.max_value().with_commas()}")
}

fn read_column_list(edit scanner: Scanner) -> List<Name> {
  scanner.expect_token("(")
  names = read_names(edit scanner, "column")
  if not scanner.eat_token(")") { fail scanner.error("expected a comma or `)`") }
  names
}

// Reads one or more different names, with commas between them.
fn read_names(edit scanner: Scanner, kind: Str) -> List<Name> {
  claim if succeeds { result.all_distinct(name => name.text) }

  var names = List<Name>()
  loop {
    name = read_name(edit scanner, kind)
    if names.any(other => other.text == name.text) {
      fail scanner.error_at(name.offset, "{name.text} is listed twice")
    }

    names.push(name)
    if not scanner.eat_token(",") { return names }
  }
}

fn read_name(edit scanner: Scanner, kind: Str) -> Name {
  _ = scanner.skip_to_token()
  offset = scanner.offset()
  text = scanner.eat_chars_while(is_name_char)
  if text.is_empty() { fail scanner.error("expected the name of a {kind}") }

  // Oracle allows a name such as line#, and reading it as a comment would shorten a key.
  if scanner.peek() == '#' {
    fail scanner.error("a name can't contain #, so put a space before a comment")
  }

  Name { text: unicode.nfc(text), offset }
}

fn is_name_char(c: Char) -> Bool {
  unicode.is_letter(c)
    or unicode.is_digit(c)
    or unicode.category(c) is :nonspacing_mark | :spacing_mark | :enclosing_mark
    or c is '_' | '.' | '$'
}

fn eat_keyword(edit scanner: Scanner, keyword: Str) -> Bool {
  _ = scanner.skip_to_token()
  var ahead = scanner
  if ahead.eat_chars_while(is_name_char) != keyword { return false }
  scanner = ahead
  true
}

fn resolve_order(scanner: Scanner, tables: [Table], names: [Name]) -> List<TableId> {
  proved require names.all_distinct(name => name.text)
  claim if succeeds { is_order(result, tables.size) }

  order: List<TableId> = names.map(name => {
    tables.find_where(each => each.name == name.text)
      else fail scanner.error_at(name.offset, "there's no table called {name.text}")
  })

  for id, each in tables {
    if not order.has(id) {
      fail scanner.error_at(names[0].offset, "this order leaves out {each.name}")
    }
  }

  proof join.full_selection_is_order(order, tables.size)
  order
}
