import ./covers
import ./description

fn report_on(text: Str) -> Text {
  join = description.parse(text).join
  whole_join(join, covers.lowest_ceiling(join.tables))
}

test "shows the weights, and how they cover each column" {
  expect report_on("""
    table r 1,000 rows (a, b) distinct
    table s 1,000 rows (b, c) distinct
    table t 1,000 rows (a, c) distinct
    """)
    == """
      The join has at most 31,622 rows: 1,000^(1/2) × 1,000^(1/2) × 1,000^(1/2), rounded down.

        Table   Rows  Weight
        r      1,000  1/2
        s      1,000  1/2
        t      1,000  1/2

        Column  In    Accounted for
        a       r, t  covered: r 1/2 + t 1/2
        b       r, s  covered: r 1/2 + s 1/2
        c       s, t  covered: s 1/2 + t 1/2

      """
}

test "names the key that determines a column, and the tables that may repeat rows" {
  expect report_on("table sales 1 row (shop) table shops 30 rows (shop, city) key (shop)") == """
    The join has at most 1 row.

      Table  Rows  Weight
      sales     1  1
      shops    30  0

      Column        In            Accounted for
      shop          sales, shops  covered: sales 1
      (row number)  sales         covered: sales 1
      city          shops         determined by the key (shop) of shops

      With no key, rows may repeat in sales. A `key` or `distinct` may lower the ceilings.

    """
}

test "marks a weight that reaches a column through keys" {
  expect report_on("""
    table r 100 rows (a, id) distinct
    table users 1,000,000 rows (id, email) key (id) key (email)
    table s 100 rows (email, c) distinct
    table t 100 rows (a, c) distinct
    """)
    .contains("covered: r 1/2 + s 1/2 (through keys)\n")
}

fn full_report(text: Str) -> Text { render(analysis.analyze(description.parse(text)), false) }

test "shows each step of the recommended order and of hers" {
  expect full_report("""
    table r 1,000 rows (a, b) distinct
    table s 30 rows (b, c) distinct
    table t 30 rows (a, c) distinct
    order r, s, t
    """)
    .ends_with("""
      Recommended order: s, t, r
      Its largest ceiling is 900 rows, and no order's is lower.

        Step   Ceiling    Weights
        s + t      900    s 1, t 1
        + r        900    s 1, t 1

      Your order: r, s, t
      Its largest ceiling is 30,000 rows, where the recommended order's is 900.
      It could balloon at !, though the tables and the final result stay within 1,000 rows.

        Step   Ceiling     Weights
        r + s   30,000  !  r 1, s 1
        + t        900     s 1, t 1

      Any order that starts with one of these could balloon.

        Step   Ceiling     Weights
        r + s   30,000  !  r 1, s 1
        r + t   30,000  !  r 1, t 1

      """)
}

fn triangle(r: Int, s: Int, t: Int) -> Text {
  """
    table r {r} rows (a, b) distinct
    table s {s} rows (b, c) distinct
    table t {t} rows (a, c) distinct
    """
}

test "says when every order could balloon" {
  expect full_report(triangle(100, 100, 100)).contains("Like every order, it could balloon")
}

test "a step balloons only above the largest table, and above the whole join" {
  expect full_report(triangle(900, 30, 30)).contains("s + t      900    s 1, t 1")
  expect full_report(triangle(899, 30, 30)).contains("s + t      900  !  s 1, t 1")
  expect not full_report("table r 9 rows (a) table s 9 rows (a) table t 1 row (a)")
    .contains("balloon")
}

test "with no order to check, it checks the order of the description, unless that's recommended" {
  expect full_report(triangle(1_000, 30, 30)).contains("The order as listed: r, s, t\n")
  expect not full_report(triangle(30, 30, 1_000)).contains("as listed")
}

test "the worst opening comes first" {
  expect full_report(triangle(1_000, 20, 30))
    .ends_with("r + t   30,000  !  r 1, t 1\n  r + s   20,000  !  r 1, s 1\n")
}

test "points out a cross product" {
  expect full_report("table r 2 rows (a) table s 3 rows (b)").contains("r + s (cross product)")
}

test "a single table has no order" {
  expect not full_report("table r 2 rows (a) order r").contains("order")
}
