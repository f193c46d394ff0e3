import random
import tasks
import unicode
import ./samples

const sample = """
  # Orders may come before their tables.
  order visits, orders
  table orders 1,500,000 rows (order_id, customer_id)
    key (order_id)
  table visits 80_000 rows (customer_id, day) distinct  # one a day
  """

fn error_in(input: [u8]) -> Text {
  _ = parse(input) catch e { return "{e.line}:{e.column}: {e.message}" }
  "no error"
}

test "reads tables, keys and orders" {
  Description { join, orders } = parse(sample)
  expect join.described == [
    Table { name: "orders", rows: 1_500_000, columns: [0, 1], keys: [[0]] },
    Table { name: "visits", rows: 80_000, columns: [1, 2], keys: [[1, 2]] },
  ]
  expect join.tables == join.described
  expect join.columns == [:named("order_id"), :named("customer_id"), :named("day")]
  expect orders == [[1, 0]]
}

test "each table with no key gets its own row number" {
  join = parse("table r 1 row (a) table s 0 rows (a)").join
  expect join.columns == [:named("a"), :row_number, :row_number]
  expect join.tables.map(each => each.keys) == [[[1]], [[2]]]
  expect join.described.all(each => each.columns == [0] and each.keys.is_empty())
}

test "reads limits among the keys, and keeps a limit of 1 as a key" {
  join = parse("""
    table r 9 rows (a, b, c) at most 1,500 rows per (b, a) key (a)
      at most 1 row per (c) distinct at most 2 rows per (a)
    table s 9 rows (a) at most 3 rows per (a)
    """).join
  expect join.tables[0].keys == [[0], [2], [0, 1, 2]]
  expect join.tables[0].limits
    == [Limit { rows: 1_500, columns: [1, 0] }, Limit { rows: 2, columns: [0] }]
  expect join.described[1].keys.is_empty()
  expect join.tables[1].limits == [Limit { rows: 3, columns: [0] }]
}

test "a limit's words may be names" {
  name = each("at", "most", "per")
  text = "table\n{name} 5 rows (\n{name}) at\nmost\n2\nrows\nper\n({name}) order\n{name}"
  expect parse(text).join.tables[0].limits == [Limit { rows: 2, columns: [0] }]
}

test "each mistake in a limit is named, with its place" {
  (rest, error) = each(
    ("at most 0 rows per (a)", "2:9: a limit has to be at least 1"),
    ("at most 1,5 rows per (a)", "2:9: expected a size, such as 1500 rows or 1,500 rows"),
    ("at most 2 per (a)", "2:9: expected a size, such as 1500 rows or 1,500 rows"),
    ("at most 9223372036854775808 rows", "2:9: a size can't be above 9,223,372,036,854,775,807"),
    ("at least 2 rows per (a)", "2:4: expected `most`, as in: at most 5 rows per (order_id)"),
    ("at most 2 rows (a)", "2:16: expected `per`, as in: at most 5 rows per (order_id)"),
    ("at most 2 rows per ()", "2:21: expected the name of a column"),
    ("at most 2 rows per (a, a)", "2:24: a is listed twice"),
    ("at most 2 rows\nper (c)", "3:6: r has no column called c"),
  )

  expect error_in("table r 5 rows (a, b)\n{rest}") == error
}

test "a table's second limit on the same columns is refused, even if one of them is a key" {
  text = "table r 50 rows (a, b, c) at most {each(1, 3)} rows per (a, b) key (c)\n"
    + "  at most {each(1, 3)} rows per ({each("a, b", "b, a")})"
  expect error_in(text) == "2:3: r already has a limit on these columns"
}

test "names may be keywords or use any letters, and keep their case" {
  join = parse(
    "\u{feff}table order 5 rows (key, Table, größe)\r\nkey (key) key (Table) order order"
  ).join
  expect join.columns == [:named("key"), :named("Table"), :named("größe")]
  expect join.tables[0].keys == [[0], [1]]
}

test "a letter in a name may have marks" {
  // "Customer" in Hindi and in Thai.
  name = each("ग्राहक", "ลูกค้า")
  expect parse("table {name} 5 rows ({name})").join.columns[0] == :named(name)

  // The accent is part of the letter in one, and follows it in the other.
  tables = parse("table r 5 rows (caf\u{e9}) table s 5 rows (cafe\u{301})").join.described
  expect tables[0].columns == tables[1].columns
}

test "a name takes any script's letters, marks and digits, however they're composed" {
  for code in 0..0x2000 {
    c = Char.of(u32(code)) else continue
    label = unicode.category(c).label
    if not label.starts_with("L") and not label.starts_with("M") and label != "Nd" { continue }
    name = "a{c}"
    join = parse("table r 5 rows ({name}) table s 5 rows ({unicode.nfd(name)})").join
    expect join.described[0].columns == join.described[1].columns
  }
}

fn error_for_columns(first: Str, second: Str) -> Text {
  error_in("table r 5 rows ({first})\ntable s 5 rows ({second})")
}

fn case_error(line: Int, column: Int, later: Str, earlier: Str, holder: Str) -> Text {
  "{line}:{column}: {unicode.nfc(later)} differs only in case from {unicode.nfc(earlier)} in "
    + "{holder}; spell them alike to join them, or rename one"
}

test "every letter clashes with its other case, in any script" {
  var pair_count = 0
  for code in 0..0x20000 {
    c = Char.of(u32(code)) else continue
    for other in [unicode.upper_char(c), unicode.lower_char(c)] {
      if other == c or not unicode.is_letter(c) { continue }
      (first, second) = ("x{c}_1", "x{other}_1")
      expect error_for_columns(first, second) == case_error(2, 17, second, first, "r")
      pair_count += 1
    }
  }

  expect pair_count > 2_800
}

test "names clash letter for letter, however their accents are written" {
  (a, b) = each(
    ("E\u{301}TAT", "\u{e9}tat"),
    ("J\u{30c}", "\u{1f0}"),  // Only the small letter has a form with the accent built in.
    ("I\u{307}", "i\u{307}"),
    ("ΟΔΟΣ", "οδος"),
    ("STRAẞE", "straße"),
    ("MÜŞTERİ_ID", "müşteri_id"),  // The first i is Turkish, and the second is English.
    ("KAPI_ID", "kapı_id"),
  )

  expect error_for_columns(a, b) == case_error(2, 17, b, a, "r")
  expect error_for_columns(b, a) == case_error(2, 17, a, b, "r")
}

test "names that differ in anything else don't clash" {
  (a, b) = each(
    ("é", "e"),
    ("É", "e"),
    ("ß", "ss"),
    ("ß", "SS"),
    ("ﬁ", "FI"),
    ("ᾳ", "αι"),
    ("Α", "a"),  // Greek and Latin
    ("kır", "kir"),
    ("KİR", "KIR"),
    ("KİR", "kır"),
    ("id", "ID2"),
  )

  expect error_for_columns(a, b) == "no error" and error_for_columns(b, a) == "no error"
}

// Each list has the spellings of one word.
const spellings: List<List<Text>> = [
  ["id", "ID", "Id"],
  ["état", "État"],
  ["etat", "ETAT"],
  ["straße", "Straße"],
  ["strasse", "STRASSE"],
  ["ключ", "Ключ"],
]

test "the first slip of case is blamed, wherever it is, and nothing else is" (seed: u32) {
  var rng = random.new(seed)
  for _ in 0..20 {
    // For each word, the spelling that came first and its table.
    var text = "", firsts = Map<Int, (Text, Text)>(), expected: Text? = none
    for id in 0..1 + rng.below(4) {
      var line = "table t{id} 5 rows (own{id}", used = Set<Text>()
      for _ in 0..3 {
        word = rng.below(spellings.size)
        name = spellings[word][if rng.chance(0.8) { 0 } else { rng.below(spellings[word].size) }]
        if not used.add(name) { continue }
        (earlier, holder) = firsts.get_or_insert(word, (name, "t{id}"))
        if name != earlier and expected is none {
          expected = case_error(id + 1, line.char_count() + 3, name, earlier, holder)
        }

        line.add(", {name}")
      }

      text.add("{line}){if rng.chance(0.5) { " distinct" } else { "" }}\n")
    }

    expect error_in(text) == (expected else "no error")
  }
}

// Ways to describe a table that has a column X, and whether X is a key of it by itself.
const key_forms: List<(Text, Bool)> = [
  ("(X) key (X)", true),
  ("(X) distinct", true),
  ("(a, X) key (a) key (X)", true),
  ("(a, X, b) at most 1 row per (X)", true),
  ("(X) distinct key (X) at most 1 row per (X)", true),
  ("(X)", false),
  ("(X, a) distinct", false),
  ("(a, X) key (a)", false),
  ("(X, a, b) key (X, a) at most 1 row per (X, b)", false),
  ("(X) at most 2 rows per (X)", false),
]

test "the second table that id keys by itself is blamed, and nothing else is" (seed: u32) {
  var rng = random.new(seed)
  bare: List<Text> = ["id", "ID", "Id", "iD"]
  for name in bare + ["orders.id", "id2", "_id", "uuid", "İD", "ıd", "íd"] {
    var text = "", keyed = List<Int>(), expected: Text = "no error"
    for id in 0..1 + rng.below(5) {
      (form, is_key) = key_forms[rng.below(key_forms.size)]
      line = "table t{id} 5 rows {form}"
      text.add("{line.replace("X", name)}\n")
      if not is_key { continue }
      if bare.has(name) and keyed is [first] {
        expected = "{id + 1}:{line.find_or_end('X') + 1}: {name} is a key of both t{first} and "
          + "t{id}; rename one to keep them apart, or both to join them"
      }

      keyed.push(id)
    }

    expect error_in(text) == expected
  }
}

test "such an id is blamed ahead of a later mistake, and after a slip of case" {
  first = "table r 5 rows (id) distinct\n"
  expect error_in(first + "table s 5 rows (id) key (id){each(" ", "\n")}key (b)")
    .starts_with("2:17: id is a key of both r and s;")
  expect error_in(first + "table s 5 rows (ID) key (ID)") == case_error(2, 17, "ID", "id", "r")
}

test "a line may end with LF, CR LF or CR" {
  line_end = each("\n", "\r\n", "\r")
  expect parse(sample.replace("\n", line_end)) == parse(sample)

  // The second table was once read as part of the comment, which made the ceiling 5 and not 35.
  lines: List<Text> = ["table r 5 rows (a) # first", "table s 7 rows (b)"]
  expect parse(lines.join(line_end)).join.tables.size == 2
  expect error_in((lines + ["order r"]).join(line_end)) == "3:7: this order leaves out s"
}

test "a name can't run into a comment" {
  // Read as a comment, this would make `order` a key by itself.
  expect error_in("""
    table lines 100 rows (
      order#, line#
    ) key (
      order#, line#
    )
    """)
    == "2:8: a name can't contain #, so put a space before a comment"
  expect error_in("table r 5 rows (a)# fine\ntable s 5 rows (a) distinct# fine") == "no error"
}

test "a comment can't hold another kind of line break" {
  expect error_in("table r 5 rows (a) # first\u{2028}table s 7 rows (b)")
    == "1:27: a line has to end with LF, CR LF or CR"
}

// Writes each word on a line of its own, with a comment, which lets a misread word hide the most.
fn spread_out(tables: [Table], name_of: fn(ColumnId) -> Text, line_end: Str) -> Text {
  var words = List<Text>()
  for each in tables {
    words.append(["table", each.name, "{each.rows}", "rows"])
    for at, columns in [each.columns] + each.keys {
      if at > 0 { words.push("key") }
      words.append(["(", columns.map(column => name_of(column)).join(", "), ")"])
    }
  }

  words.map(word => "{word} # note{line_end}").join("")
}

test "whatever is in a name, it's read as written or refused" (seed: u32) {
  var rng = random.new(seed)
  tables = parse(samples.random_description(edit rng, 3)).join.described
  for byte in u8('!')..=u8('~') {
    name_of_first = "c0{Char(byte)}"
    text = spread_out(tables, id => if id == 0 { name_of_first } else { "c{id}" }, "\n")
    join = parse(text).join catch _ {
      expect not byte.is_letter() and not byte.is_digit() and not "_.$".has(byte)
      continue
    }

    expect join.columns[0] == :named(name_of_first) and join.described == tables
  }
}

test "whatever ends a line, no comment hides the next one" (seed: u32) {
  var rng = random.new(seed)
  tables = parse(samples.random_description(edit rng, 3)).join.described

  // All that Unicode counts as a line break.
  for line_end in ["\n", "\r\n", "\r", "\u{b}", "\u{c}", "\u{85}", "\u{2028}", "\u{2029}"] {
    text = spread_out(tables[..1], id => "c{id}", "\n")
      + "# note{line_end}"
      + spread_out(tables[1..], id => "c{id}", line_end)
    join = parse(text).join catch _ {
      expect not line_end.has('\n') and not line_end.has('\r')
      continue
    }

    expect join.described == tables
  }
}

test "any size reads back" (rows: RowCount) {
  expect parse("table r {each("{rows}", rows.with_commas())} rows (a)").join.tables[0].rows == rows
}

test "a size that could be misread is refused" {
  size = each("", "-5", "1,5", "1.5", "1.500", "1234,567", ",500", "500,", "1e6", "5k", "1 500")
  expect error_in("table r {size} rows (a)").ends_with("such as 1500 rows or 1,500 rows")
}

test "each mistake is named, with its place" {
  expect error_in("# nothing\n") == "2:1: expected at least one table"
  expect error_in("tables r").starts_with("1:1: expected `table`, as in")
  expect error_in("table (a)") == "1:7: expected the name of a table"
  expect error_in("table r 9223372036854775808 rows (a)")
    == "1:9: a size can't be above 9,223,372,036,854,775,807"
  expect error_in("table r 5 rows ()") == "1:17: expected the name of a column"
  expect error_in("table r 5 rows (a b)") == "1:19: expected a comma or `)`"
  expect error_in("table r 5 rows (a, a)") == "1:20: a is listed twice"
  expect error_in("table r 5 rows (a) unique (a)")
    == "1:20: expected `table` or `order`, or a table's `key` or `distinct`, or `at most`"

  r = "table r 5 rows (a)\n"
  expect error_in(r + r) == "2:7: there's already a table called r"
  expect error_in(r + "table s 5 rows (b) key (a)") == "2:25: s has no column called a"
  expect error_in(r + "order r, s") == "2:10: there's no table called s"
  expect error_in(r + "order r, r") == "2:10: r is listed twice"
  expect error_in(r + "table s 5 rows (b)\norder s") == "3:7: this order leaves out r"
}

test "an unfinished line is blamed, and not the one after it" {
  rest = "  # note\n\n# more\ntable s 5 rows (a)\n"
  expect error_in("table r 5 rows (a, b" + rest) == "1:21: expected a comma or `)`"
  expect error_in("table r 5 rows (a,\n  key (a)") == "1:19: expected the name of a column"
  expect error_in("table r 5 rows (a)\norder r," + rest) == "2:9: expected the name of a table"
  expect error_in("table r 5 rows (a\n\n") == "1:18: expected a comma or `)`"
}

test "the first byte that isn't UTF-8 is named, with its place" {
  // Latin-1, a stray continuation, a character that's cut off, an overlong one, and a surrogate.
  malformed: List<List<u8>> = [[0xe9], [0x80], [0xe2, 0x82], [0xc0, 0xaf], [0xed, 0xa0, 0x80]]
  bad = malformed[each(0..malformed.size)]
  (before, place) = each(
    ("", "1:1"),
    ("\u{feff}table ", "1:7"),
    ("table r 5 rows (a)\r\n\r\ntable s 5 rows (größe, ", "3:24"),
    ("table r 5 rows (a)\n# \u{fffd}", "2:4"),
  )

  expect error_in(concat([before, bad])) == "{place}: this isn't UTF-8 text"
  expect error_in(concat([before, bad, ")\n", bad])) == "{place}: this isn't UTF-8 text"
}

const mistakes: List<Text> = [
  "table t0 5 rows (a)",
  "table x 1,5 rows (a)",
  "table x 5 (a)",
  "table x 99999999999999999999 rows (a)",
  "table x 5 rows a",
  "table x 5 rows (a; b)",
  "table x 5 rows (a, b, a)",
  "table x 5 rows (a) key (b)",
  "table x 5 rows (a) key ()",
  "table x 5 rows (a) primary key (a)",
  "table x 5 rows (a) at most 0 rows per (a)",
  "table x 5 rows (a) at most 2 rows per (b)",
  "table x 5 rows (a) at most 2 rows per (a) at most 3 rows per (a)",
  "tabel x 5 rows (a)",
  "order t0",
  "order t0, t1, t1",
  "order t0, t1, x",
]

test "a mistake is reported on its own line, wherever that is" (seed: u32) {
  var rng = random.new(seed)
  for mistake in mistakes {
    var lines = samples.random_description(edit rng, 2).lines().map(line => Text(line))
    for filler in ["", "  # table größe", "order t1, t0"] {
      lines.insert(1 + rng.below(lines.size), filler)
    }

    at = 1 + rng.below(lines.size)
    lines.insert(at, mistake)
    expect error_in(lines.join("\n")).starts_with("{at + 1}:")
  }
}

test "a line that's cut off anywhere is whole, or is blamed, whatever follows it" {
  line = each("table x 1,500 rows (a, b) key (a, b) at most 20 rows per (b) distinct", "order r, s")
  statements: List<Text> = ["", "table t 5 rows (a)", "order s, r"]
  followers = if line.starts_with("table") {
    statements + ["key (a)", "distinct", "at most 2 rows per (a)"]
  } else {
    statements
  }

  cut = line[..each(1..line.size)]
  gap = each("\n", " # note\n\n  # table\n  ")
  next = followers[each(0..followers.size)]
  start = "table r 5 rows (a)\ntable s 5 rows (a)\n{cut}"

  // Line breaks don't matter, so the next line may complete this one, as its name.
  error = error_in(start + gap + next)
  if error_in(start) != "no error" and error != "no error" { expect error.starts_with("3:") }
}

test "a mistake inside a list of several lines stays on its own line" {
  name = each("a", "table", "order", "key", "distinct")
  expect error_in("table r 5 rows (\n  {name},\n  {name}\n)") == "3:3: {name} is listed twice"
  expect error_in("table r 5 rows (\n  {name};\n  b\n)").starts_with("2:")
}

test "damaged input doesn't hang or panic" (position: u16, new_byte: u8?) {
  var input = copy sample.bytes
  index = Int(position) % input.size
  if new_byte is some(byte) { input[index] = byte } else { input.truncate(index) }
  _ = tasks.isolated(limits: tasks.Limits { cpu: :total(1s) }, () => error_in(input))
}
