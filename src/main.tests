// These tests run the real main on a simulated machine.
import server/scenarios { CommandResult, run_command, start_command, write_file }

const triangle = """
  table r 1,000 rows (a, b) distinct
  table s 1,000 rows (b, c) distinct
  table t 1,000 rows (a, c) distinct
  """

fn with_tool(scene: fn()) {
  latin1 = concat([triangle, "\n# caf", [u8(0xe9)]])
  scenarios.run(main, autostart: false, files: [("triangle", triangle), ("latin1", latin1)], scene)
}

fn expect_report(arguments: Str, input: Str, output: Str) {
  with_tool(() => {
    expect run_command(arguments, input: input) == CommandResult { exit_code: 0, stdout: output }
  })
}

fn expect_error(arguments: Str, input: Str, exit_code: u8, message: Str) {
  with_tool(() => {
    expect run_command(arguments, input: input)
      == CommandResult { exit_code, stderr: "joinbound: {message}\n" }
  })
}

fn expect_mistake(input: Str, message: Str) { expect_error("", input, 1, message) }

test "reads a file or standard input" with scenarios {
  with_tool(() => {
    expected = run_command("triangle")
    expect expected.exit_code == 0 and expected.stderr == ""
    expect expected.stdout.starts_with("The join has at most 31,622 rows")
    expect run_command("", input: triangle) == expected
    expect run_command("-", input: triangle) == expected
  })
}

const readme: [u8] = embed "../README.md"
const follows: [u8] = embed "../examples/follows.join"
const shops: [u8] = embed "../examples/triangle.join"
const payments: [u8] = embed "../examples/payments.join"

test "the README's examples" with scenarios {
  with_tool(() => {
    write_file("follows", follows)
    printed = run_command("follows").stdout
    expect readme.contains(concat(["```\n", follows, "```"]))
    expect readme.contains("```\n{printed}```")
    expect printed.contains("Recommended order: likes, posts, follows\n")
    expect printed.contains("follows + likes  10,000,000,000,000  !  follows 1, likes 1\n")

    write_file("shops", shops)
    expect run_command("shops").stdout.starts_with("The join has at most 94,868,329 rows")

    write_file("payments", payments)
    expect run_command("payments").stdout
      .starts_with("The join has at most 20,000,000 rows: 4,000,000 × 5.\n")
  })
}

test "--explain accounts for the columns of an intermediate step" with scenarios {
  with_tool(() => {
    expect not run_command("triangle").stdout.contains("After")
    expect run_command("--explain triangle").stdout.contains("""
        After r + s:
        Column  In    Accounted for
        a       r     covered: r 1
        b       r, s  covered: r 1 + s 1
        c       s     covered: s 1

      """)
  })
}

test "a mistake gets an error and no report" with scenarios {
  expect_mistake(triangle + "\norder r, s", "line 4, column 7: this order leaves out t")
}

test "an unfinished line gets the error, though a comment and a table follow it" with scenarios {
  input = "table r 5 rows (a, b  # unfinished\n\ntable s 5 rows (a)\n"
  expect_error("-", input, 1, "line 1, column 21: expected a comma or `)`")
}

test "a file that isn't UTF-8 gets an error and no report" with scenarios {
  expect_error("latin1", "", 1, "line 4, column 6: this isn't UTF-8 text")
}

test "a missing file gets exit code 2" with scenarios {
  expect_error("missing.join", "", 2, "\"missing.join\": no such file or folder")
}

test "a wrong option gets exit code 2" with scenarios {
  with_tool(() => { expect run_command("--nonsense").exit_code == 2 })
}

test "columns that differ only in case get an error and no report" with scenarios {
  (input, message) = each(
    (
      """
        table orders 1,000,000 rows (order_id, Customer_ID) key (order_id)
        table customers 200,000 rows (customer_id) key (customer_id)
        """,
      "line 2, column 31: customer_id differs only in case from Customer_ID in orders",
    ),
    ("table r 5 rows (a, x, X) distinct", "line 1, column 23: X differs only in case from x in r"),
    (
      """
        table a 5 rows (état) distinct
        table b 6 rows (état) distinct
        table c 7 rows (État) distinct
        """,
      "line 3, column 17: État differs only in case from état in a",
    ),
  )

  expect_mistake(input, "{message}; spell them alike to join them, or rename one")
}

test "an id that keys two tables gets an error and no report" with scenarios {
  (input, message) = each(
    (
      """
        table orders 1,000 rows (id, customer_id) key (id)
        table items 50,000 rows (id, order_id) key (id)
        """,
      "line 2, column 26: id is a key of both orders and items",
    ),
    (
      """
        table log 900 rows (ID, day) key (ID, day)
        table staff 30 rows (ID) distinct
        table users 500 rows (email, ID) key (email)
          at most 1 row per (ID)
        table cards 40 rows (ID, pin) key (ID)
        """,
      "line 3, column 30: ID is a key of both staff and users",
    ),
    (
      "table r 5 rows (id) distinct\ntable s 5 rows (b, id) key (id) key (c)\n",
      "line 2, column 20: id is a key of both r and s",
    ),
  )

  expect_mistake(input, "{message}; rename one to keep them apart, or both to join them")
}

test "a mistake in a limit gets an error and no report" with scenarios {
  (input, message) = each(
    (
      "table r 5 rows (a, b) at most 0 rows per (a)\n",
      "line 1, column 31: a limit has to be at least 1",
    ),
    (
      "table r 50 rows (a, b, c) at most 1 row per (a, b)\n  at most 3 rows per (b, a)\n",
      "line 2, column 3: r already has a limit on these columns",
    ),
  )

  expect_mistake(input, message)
}

// One table more than `denominator`, and as many columns. Each table lacks one of the columns, and
// so gets a weight of 1 / `denominator`.
fn tables_weighted(denominator: Int) -> Text {
  columns = List.filled_by(denominator + 1, at => "c{denominator}_{at}")
  columns
    .map(lacking => {
      others = columns.filter(column => column != lacking)
      "table no_{lacking} 1,000 rows ({others.join(", ")}) distinct\n"
    })
    .join("")
}

test "weights with a small denominator are worked out" with scenarios {
  with_tool(() => {
    expect run_command("", input: tables_weighted(7)).stdout.contains("1,000^(1/7)")
  })
}

test "weights with a denominator above 2^31 get exit code 4 and no report" with scenarios {
  // Together, these need a denominator of 6,692,786,100.
  input = [4, 7, 9, 11, 13, 17, 19, 23, 25].map(tables_weighted).join("")
  expect_error(
    "",
    input,
    4,
    "this join needs exponents above 2^31, which are too large to work out",
  )
}

test "a reader that goes away ends the tool with 141" with scenarios {
  with_tool(() => {
    process = start_command("triangle")
    process.close_output()
    expect process.wait_for_exit(1m) == 141
  })
}

test "tables may differ only in case, and columns by an accent or a spelling" with scenarios {
  input = """
    table R 10 rows (r, état, straße) key (r)
    table r 20 rows (etat, strasse, r) key (etat)
    """
  output = """
    The join has at most 20 rows.

      Table  Rows  Weight
      R        10  0
      r        20  1

      Column   In    Accounted for
      r        R, r  covered: r 1
      état     R     determined by the key (r) of R
      straße   R     determined by the key (r) of R
      etat     r     covered: r 1
      strasse  r     covered: r 1

    Recommended order: R, r
    Its largest ceiling is 20 rows, and no order's is lower.

      Step   Ceiling    Weights
      R + r       20    r 1

    """
  expect_report("", input, output)
}

test "a name that only ends in id is like any other" with scenarios {
  input = """
    table orders 1,000 rows (orders.id, customer_id) key (orders.id)
    table items 50,000 rows (id, orders.id) key (id)
    """
  output = """
    The join has at most 50,000 rows.

      Table     Rows  Weight
      orders   1,000  0
      items   50,000  1

      Column       In             Accounted for
      orders.id    orders, items  covered: items 1
      customer_id  orders         determined by the key (orders.id) of orders
      id           items          covered: items 1

    Recommended order: orders, items
    Its largest ceiling is 50,000 rows, and no order's is lower.

      Step            Ceiling    Weights
      orders + items   50,000    items 1

    """
  expect_report("", input, output)
}

test "an id that keys only one table by itself is joined on" with scenarios {
  input = """
    table orders 1,000 rows (id, customer_id) key (id)
    table items 50,000 rows (id, line) key (id, line)
    """
  output = """
    The join has at most 50,000 rows.

      Table     Rows  Weight
      orders   1,000  0
      items   50,000  1

      Column       In             Accounted for
      id           orders, items  covered: items 1
      customer_id  orders         determined by the key (id) of orders
      line         items          covered: items 1

    Recommended order: orders, items
    Its largest ceiling is 50,000 rows, and no order's is lower.

      Step            Ceiling    Weights
      orders + items   50,000    items 1

    """
  expect_report("", input, output)
}

test "a limit bounds two one-to-many joins" with scenarios {
  input = """
    table orders 1,000,000 rows (order_id, customer_id) key (order_id)
    table items 4,000,000 rows (item_id, order_id) key (item_id) at most 50 rows per (order_id)
    table payments 1,200,000 rows (payment_id, order_id) key (payment_id)
      at most 5 rows per (order_id)
    table customers 200,000 rows (customer_id) key (customer_id)
    """
  output = """
    The join has at most 20,000,000 rows: 4,000,000 × 5.

      Table                         Rows  Weight
      orders                   1,000,000  0
      items                    4,000,000  1
      items per (order_id)            50  0
      payments                 1,200,000  0
      payments per (order_id)          5  1
      customers                  200,000  0

      Column                In                       Accounted for
      order_id              orders, items, payments  covered: items 1
      customer_id           orders, customers        determined by the key (order_id) of orders
      item_id               items                    covered: items 1
      payment_id            payments                 determined by (order_id) and the place in payments
      (place per order_id)  payments                 covered: payments per (order_id) 1

    Recommended order: orders, customers, payments, items
    Its largest ceiling is 20,000,000 rows, and no order's is lower.

      Step                   Ceiling    Weights
      orders + customers   1,000,000    orders 1
      + payments           1,200,000    payments 1
      + items             20,000,000    items 1, payments per (order_id) 1

    The order as listed: orders, items, payments, customers
    Its largest ceiling is 20,000,000 rows, and no order's is lower.

      Step               Ceiling    Weights
      orders + items   4,000,000    items 1
      + payments      20,000,000    items 1, payments per (order_id) 1
      + customers     20,000,000    items 1, payments per (order_id) 1

    """
  expect_report("", input, output)
}

test "--explain shows a limit's place in just the steps that use it" with scenarios {
  input = """
    table follows 2,000,000 rows (reader, author) at most 200 rows per (reader) distinct
    table likes 5,000,000 rows (reader, post) distinct
    table posts 800,000 rows (post, author) key (post)
    order follows, likes, posts
    """
  output = """
    The join has at most 5,000,000 rows.

      Table                      Rows  Weight
      follows               2,000,000  0
      follows per (reader)        200  0
      likes                 5,000,000  1
      posts                   800,000  0

      Column  In              Accounted for
      reader  follows, likes  covered: likes 1
      author  follows, posts  determined by the key (post) of posts
      post    likes, posts    covered: likes 1

    Recommended order: likes, posts, follows
    Its largest ceiling is 5,000,000 rows, and no order's is lower.

      Step             Ceiling    Weights
      likes + posts  5,000,000    likes 1
      + follows      5,000,000    likes 1

      After likes + posts:
      Column  In            Accounted for
      reader  likes         covered: likes 1
      author  posts         determined by the key (post) of posts
      post    likes, posts  covered: likes 1

    Your order: follows, likes, posts
    Its largest ceiling is 1,000,000,000 rows, where the recommended order's is 5,000,000.
    It could balloon at !, though the tables and the final result stay within 5,000,000 rows.

      Step                   Ceiling     Weights
      follows + likes  1,000,000,000  !  follows per (reader) 1, likes 1
      + posts              5,000,000     likes 1

      After follows + likes:
      Column              In              Accounted for
      reader              follows, likes  covered: likes 1
      author              follows         determined by (reader) and the place in follows
      post                likes           covered: likes 1
      (place per reader)  follows         covered: follows per (reader) 1

    Any order that starts with one of these could balloon.

      Step                       Ceiling     Weights
      follows + posts  1,600,000,000,000  !  follows 1, posts 1
      follows + likes      1,000,000,000  !  follows per (reader) 1, likes 1

      After follows + posts:
      Column  In              Accounted for
      reader  follows         covered: follows 1
      author  follows, posts  covered: follows 1 + posts 1
      post    posts           covered: posts 1

      After follows + likes:
      Column              In              Accounted for
      reader              follows, likes  covered: likes 1
      author              follows         determined by (reader) and the place in follows
      post                likes           covered: likes 1
      (place per reader)  follows         covered: follows per (reader) 1

    """
  expect_report("--explain", input, output)
}

test "a limit lets a table with no key have a weight below 1" with scenarios {
  input = """
    table r 10,000 rows (a, b) at most 3 rows per (a, b)
    table s 40,000 rows (b, c) distinct
    table t 90,000 rows (a, c) distinct at most 1,000,000,000 rows per (c)
    """
  output = """
    The join has at most 10,392,304 rows: 10,000^(1/2) × 3^(1/2) × 40,000^(1/2) × 90,000^(1/2), rounded down.

      Table                  Rows  Weight
      r                    10,000  1/2
      r per (a, b)              3  1/2
      s                    40,000  1/2
      t                    90,000  1/2
      t per (c)     1,000,000,000  0

      Column            In    Accounted for
      a                 r, t  covered: r 1/2 + t 1/2
      b                 r, s  covered: r 1/2 + s 1/2
      (row number)      r     determined by (a, b) and the place in r
      c                 s, t  covered: s 1/2 + t 1/2
      (place per a, b)  r     covered: r 1/2 + r per (a, b) 1/2

      With no key, rows may repeat in r. A `key` or `distinct` may lower the ceilings.

    Recommended order: r, s, t
    Its largest ceiling is 400,000,000 rows, and no order's is lower.
    Like every order, it could balloon at !, though the tables and the final result stay within 10,392,304 rows.

      Step       Ceiling     Weights
      r + s  400,000,000  !  r 1, s 1
      + t     10,392,304     r 1/2, r per (a, b) 1/2, s 1/2, t 1/2

    Any order that starts with one of these could balloon.

      Step         Ceiling     Weights
      s + t  3,600,000,000  !  s 1, t 1
      r + t    900,000,000  !  r 1, t 1
      r + s    400,000,000  !  r 1, s 1

    """
  expect_report("", input, output)
}

test "a limit that gains nothing isn't used, and a limit of 1 is a key" with scenarios {
  input = """
    table logins 20 rows (user_id, at) distinct at most 20 rows per (user_id)
    table carts 30 rows (cart_id, user_id, item) key (cart_id)
    table per 5 rows (item, most) at most 1 row per (item)
    """
  output = """
    The join has at most 600 rows: 20 × 30.

      Table                 Rows  Weight
      logins                  20  1
      logins per (user_id)    20  0
      carts                   30  1
      per                      5  0

      Column   In             Accounted for
      user_id  logins, carts  covered: logins 1 + carts 1
      at       logins         covered: logins 1
      cart_id  carts          covered: carts 1
      item     carts, per     covered: carts 1
      most     per            determined by the key (item) of per

    Recommended order: carts, per, logins
    Its largest ceiling is 600 rows, and no order's is lower.

      Step         Ceiling    Weights
      carts + per       30    carts 1
      + logins         600    logins 1, carts 1

    The order as listed: logins, carts, per
    Its largest ceiling is 600 rows, and no order's is lower.

      Step            Ceiling    Weights
      logins + carts      600    logins 1, carts 1
      + per               600    logins 1, carts 1

    """
  expect_report("", input, output)
}

test "a cross product that completes a limit's columns may come first" with scenarios {
  input = """
    table sales 1,000,000 rows (sale_id, day, shop) key (sale_id) at most 40 rows per (day, shop)
    table days 7 rows (day) key (day)
    table shops 10 rows (shop) key (shop)
    """
  output = """
    The join has at most 2,800 rows: 40 × 7 × 10.

      Table                       Rows  Weight
      sales                  1,000,000  0
      sales per (day, shop)         40  1
      days                           7  1
      shops                         10  1

      Column                 In            Accounted for
      sale_id                sales         determined by (day, shop) and the place in sales
      day                    sales, days   covered: days 1
      shop                   sales, shops  covered: shops 1
      (place per day, shop)  sales         covered: sales per (day, shop) 1

    Recommended order: days, shops, sales
    Its largest ceiling is 2,800 rows, and no order's is lower.

      Step                          Ceiling    Weights
      days + shops (cross product)       70    days 1, shops 1
      + sales                         2,800    sales per (day, shop) 1, days 1, shops 1

    The order as listed: sales, days, shops
    Its largest ceiling is 1,000,000 rows, where the recommended order's is 2,800.

      Step            Ceiling    Weights
      sales + days  1,000,000    sales 1
      + shops           2,800    sales per (day, shop) 1, days 1, shops 1

    """
  expect_report("", input, output)
}

test "an empty table gives every table a weight of 1, and every limit 0" with scenarios {
  input = """
    table orders 900 rows (order_id, customer_id) key (order_id) at most 4 rows per (customer_id)
    table refunds 0 rows (refund_id, order_id) key (refund_id)
    table customers 30 rows (customer_id) distinct
    """
  output = """
    The join has at most 0 rows: 900 × 0 × 30.

      Table                     Rows  Weight
      orders                     900  1
      orders per (customer_id)     4  0
      refunds                      0  1
      customers                   30  1

      Column       In                 Accounted for
      order_id     orders, refunds    covered: orders 1 + refunds 1
      customer_id  orders, customers  covered: orders 1 + customers 1
      refund_id    refunds            covered: refunds 1

    Recommended order: orders, refunds, customers
    Its largest ceiling is 0 rows, and no order's is lower.

      Step              Ceiling    Weights
      orders + refunds        0    orders 1, refunds 1
      + customers             0    orders 1, refunds 1, customers 1

    """
  expect_report("", input, output)
}

test "a weight may reach a column through either of a table's keys" with scenarios {
  input = """
    table r 100 rows (a, user_id) distinct
    table users 1000000 rows (user_id, email) key (user_id) key (email)
    table s 200 rows (email, c) distinct
    table t 300 rows (a, c) distinct
    """
  output = """
    The join has at most 2,449 rows: 100^(1/2) × 200^(1/2) × 300^(1/2), rounded down.

      Table       Rows  Weight
      r            100  1/2
      users  1,000,000  0
      s            200  1/2
      t            300  1/2

      Column   In        Accounted for
      a        r, t      covered: r 1/2 + t 1/2
      user_id  r, users  covered: r 1/2 + s 1/2 (through keys)
      email    users, s  covered: s 1/2 + r 1/2 (through keys)
      c        s, t      covered: s 1/2 + t 1/2

    Recommended order: r, users, s, t
    Its largest ceiling is 20,000 rows, and no order's is lower.

      Step       Ceiling    Weights
      r + users      100    r 1
      + s         20,000    r 1, s 1
      + t          2,449    r 1/2, s 1/2, t 1/2

    """
  expect_report("", input, output)
}

test "a table of tenants is looked up in the first step" with scenarios {
  input = """
    table sales 1000 rows (tenant, day, shop, total) key (tenant, day, shop)
    table days 7 rows (tenant, day) distinct
    table shops 10 rows (tenant, shop) distinct
    table tenants 3 rows (tenant) distinct
    """
  output = """
    The join has at most 70 rows: 7 × 10.

      Table     Rows  Weight
      sales    1,000  0
      days         7  1
      shops       10  1
      tenants      3  0

      Column  In                           Accounted for
      tenant  sales, days, shops, tenants  covered: days 1 + shops 1
      day     sales, days                  covered: days 1
      shop    sales, shops                 covered: shops 1
      total   sales                        determined by the key (tenant, day, shop) of sales

    Recommended order: days, tenants, shops, sales
    Its largest ceiling is 70 rows, and no order's is lower.

      Step            Ceiling    Weights
      days + tenants        7    days 1
      + shops              70    days 1, shops 1
      + sales              70    days 1, shops 1

    The order as listed: sales, days, shops, tenants
    Its largest ceiling is 1,000 rows, where the recommended order's is 70.

      Step          Ceiling    Weights
      sales + days    1,000    sales 1
      + shops            70    days 1, shops 1
      + tenants          70    days 1, shops 1

    """
  expect_report("", input, output)
}

test "limits per tenant are multiplied by the number of tenants" with scenarios {
  input = """
    table users 5000 rows (tenant, user_id) distinct at most 40 rows per (tenant)
    table projects 9000 rows (tenant, project_id) distinct at most 25 rows per (tenant)
    table tenants 20 rows (tenant) distinct
    """
  output = """
    The join has at most 20,000 rows: 40 × 25 × 20.

      Table                   Rows  Weight
      users                  5,000  0
      users per (tenant)        40  1
      projects               9,000  0
      projects per (tenant)     25  1
      tenants                   20  1

      Column              In                        Accounted for
      tenant              users, projects, tenants  covered: tenants 1
      user_id             users                     determined by (tenant) and the place in users
      project_id          projects                  determined by (tenant) and the place in projects
      (place per tenant)  users                     covered: users per (tenant) 1
      (place per tenant)  projects                  covered: projects per (tenant) 1

    Recommended order: users, tenants, projects
    Its largest ceiling is 20,000 rows, and no order's is lower.

      Step             Ceiling    Weights
      users + tenants      800    users per (tenant) 1, tenants 1
      + projects        20,000    users per (tenant) 1, projects per (tenant) 1, tenants 1

    The order as listed: users, projects, tenants
    Its largest ceiling is 125,000 rows, where the recommended order's is 20,000.
    It could balloon at !, though the tables and the final result stay within 20,000 rows.

      Step              Ceiling     Weights
      users + projects  125,000  !  users 1, projects per (tenant) 1
      + tenants          20,000     users per (tenant) 1, projects per (tenant) 1, tenants 1

    Any order that starts with one of these could balloon.

      Step              Ceiling     Weights
      users + projects  125,000  !  users 1, projects per (tenant) 1

    """
  expect_report("", input, output)
}

test "a file of one table, with CR LF and an order, gets a report with no orders" with scenarios {
  lines: List<Text> = [
    "# One table has no steps.",
    "table visits 80_000 rows (customer_id, day)",
    "order visits",
  ]
  output = """
    The join has at most 80,000 rows.

      Table     Rows  Weight
      visits  80,000  1

      Column        In      Accounted for
      customer_id   visits  covered: visits 1
      day           visits  covered: visits 1
      (row number)  visits  covered: visits 1

      With no key, rows may repeat in visits. A `key` or `distinct` may lower the ceilings.

    """
  with_tool(() => {
    write_file("one.join", lines.join("\r\n") + "\r\n")
    expect run_command("one.join") == CommandResult { exit_code: 0, stdout: output }
  })
}

test "--short writes every ceiling in short form, and leaves out \"rounded down\"" with scenarios {
  input = """
    table r 40,000 rows (a, b) distinct
    table s 900,000 rows (b, c) distinct
    table t 250,000 rows (a, c) distinct
    """
  output = """
    The join has at most 94.9 million rows: 40,000^(1/2) × 900,000^(1/2) × 250,000^(1/2).

      Table     Rows  Weight
      r       40,000  1/2
      s      900,000  1/2
      t      250,000  1/2

      Column  In    Accounted for
      a       r, t  covered: r 1/2 + t 1/2
      b       r, s  covered: r 1/2 + s 1/2
      c       s, t  covered: s 1/2 + t 1/2

    Recommended order: r, t, s
    Its largest ceiling is 10 billion rows, and no order's is lower.
    Like every order, it could balloon at !, though the tables and the final result stay within 94.9 million rows.

      Step        Ceiling     Weights
      r + t    10 billion  !  r 1, t 1
      + s    94.9 million     r 1/2, s 1/2, t 1/2

    The order as listed: r, s, t
    Its largest ceiling is 36 billion rows, where the recommended order's is 10 billion.
    Like every order, it could balloon at !, though the tables and the final result stay within 94.9 million rows.

      Step        Ceiling     Weights
      r + s    36 billion  !  r 1, s 1
      + t    94.9 million     r 1/2, s 1/2, t 1/2

    Any order that starts with one of these could balloon.

      Step       Ceiling     Weights
      s + t  225 billion  !  s 1, t 1
      r + s   36 billion  !  r 1, s 1
      r + t   10 billion  !  r 1, t 1

    """
  expect_report("--short", input, output)
}

test "--short works with --explain, and adds no formula to the first line" with scenarios {
  input = """
    table follows 2,000,000 rows (reader, author) distinct
    table likes 5,000,000 rows (reader, post) distinct
    table posts 800,000 rows (post, author) key (post)
    order follows, likes, posts
    """
  output = """
    The join has at most 5 million rows.

      Table         Rows  Weight
      follows  2,000,000  0
      likes    5,000,000  1
      posts      800,000  0

      Column  In              Accounted for
      reader  follows, likes  covered: likes 1
      author  follows, posts  determined by the key (post) of posts
      post    likes, posts    covered: likes 1

    Recommended order: likes, posts, follows
    Its largest ceiling is 5 million rows, and no order's is lower.

      Step             Ceiling    Weights
      likes + posts  5 million    likes 1
      + follows      5 million    likes 1

      After likes + posts:
      Column  In            Accounted for
      reader  likes         covered: likes 1
      author  posts         determined by the key (post) of posts
      post    likes, posts  covered: likes 1

    Your order: follows, likes, posts
    Its largest ceiling is 10 trillion rows, where the recommended order's is 5 million.
    It could balloon at !, though the tables and the final result stay within 5 million rows.

      Step                 Ceiling     Weights
      follows + likes  10 trillion  !  follows 1, likes 1
      + posts            5 million     likes 1

      After follows + likes:
      Column  In              Accounted for
      reader  follows, likes  covered: follows 1 + likes 1
      author  follows         covered: follows 1
      post    likes           covered: likes 1

    Any order that starts with one of these could balloon.

      Step                  Ceiling     Weights
      follows + likes   10 trillion  !  follows 1, likes 1
      follows + posts  1.6 trillion  !  follows 1, posts 1

      After follows + likes:
      Column  In              Accounted for
      reader  follows, likes  covered: follows 1 + likes 1
      author  follows         covered: follows 1
      post    likes           covered: likes 1

      After follows + posts:
      Column  In              Accounted for
      reader  follows         covered: follows 1
      author  follows, posts  covered: follows 1 + posts 1
      post    posts           covered: posts 1

    """
  expect_report("--short --explain", input, output)
}

test "--short leaves sizes and limits in full" with scenarios {
  input = """
    table items 4,000,000 rows (item_id, order_id) key (item_id)
    table payments 1,200,000 rows (payment_id, order_id) key (payment_id)
      at most 5 rows per (order_id)
    """
  output = """
    The join has at most 20 million rows: 4,000,000 × 5.

      Table                         Rows  Weight
      items                    4,000,000  1
      payments                 1,200,000  0
      payments per (order_id)          5  1

      Column                In               Accounted for
      item_id               items            covered: items 1
      order_id              items, payments  covered: items 1
      payment_id            payments         determined by (order_id) and the place in payments
      (place per order_id)  payments         covered: payments per (order_id) 1

    Recommended order: items, payments
    Its largest ceiling is 20 million rows, and no order's is lower.

      Step                 Ceiling    Weights
      items + payments  20 million    items 1, payments per (order_id) 1

    """
  expect_report("--short", input, output)
}

test "--short begins at a million" with scenarios {
  input = """
    table a 999,999 rows (x) distinct
    table b 1,000,000 rows (y) distinct
    table c 1 row (z) distinct
    order b, c, a
    """
  output = """
    The join has at most 1 trillion rows: 999,999 × 1,000,000 × 1.

      Table       Rows  Weight
      a        999,999  1
      b      1,000,000  1
      c              1  1

      Column  In  Accounted for
      x       a   covered: a 1
      y       b   covered: b 1
      z       c   covered: c 1

    Recommended order: a, c, b
    Its largest ceiling is 1 trillion rows, and no order's is lower.

      Step                      Ceiling    Weights
      a + c (cross product)     999,999    a 1, c 1
      + b (cross product)    1 trillion    a 1, b 1, c 1

    Your order: b, c, a
    Its largest ceiling is 1 trillion rows, and no order's is lower.

      Step                      Ceiling    Weights
      b + c (cross product)   1 million    b 1, c 1
      + a (cross product)    1 trillion    a 1, b 1, c 1

    """
  expect_report("--short", input, output)
}

test "--short gives a power of ten from 1,000 trillion on" with scenarios {
  input = """
    table a 999,600,000 rows (x) distinct
    table b 1,000,000 rows (y) distinct
    table c 1 row (z) distinct
    table d 12,480 rows (w) distinct
    order a, c, b, d
    """
  output = """
    The join has at most 1.25e19 rows: 999,600,000 × 1,000,000 × 1 × 12,480.

      Table         Rows  Weight
      a      999,600,000  1
      b        1,000,000  1
      c                1  1
      d           12,480  1

      Column  In  Accounted for
      x       a   covered: a 1
      y       b   covered: b 1
      z       c   covered: c 1
      w       d   covered: d 1

    Recommended order: c, d, b, a
    Its largest ceiling is 1.25e19 rows, and no order's is lower.

      Step                        Ceiling    Weights
      c + d (cross product)        12,480    c 1, d 1
      + b (cross product)    12.5 billion    b 1, c 1, d 1
      + a (cross product)         1.25e19    a 1, b 1, c 1, d 1

    Your order: a, c, b, d
    Its largest ceiling is 1.25e19 rows, and no order's is lower.

      Step                     Ceiling    Weights
      a + c (cross product)  1 billion    a 1, c 1
      + b (cross product)         1e15    a 1, b 1, c 1
      + d (cross product)      1.25e19    a 1, b 1, c 1, d 1

    """
  expect_report("--short", input, output)
}

test "--short compares two ceilings in full where their short forms are the same" with scenarios {
  input = """
    table sales 4,996,000 rows (sale_id, day, shop) key (sale_id)
    table days 2,000 rows (day) key (day)
    table shops 2,500 rows (shop) key (shop)
    order days, shops, sales
    """
  output = """
    The join has at most 5 million rows.

      Table       Rows  Weight
      sales  4,996,000  1
      days       2,000  0
      shops      2,500  0

      Column   In            Accounted for
      sale_id  sales         covered: sales 1
      day      sales, days   covered: sales 1
      shop     sales, shops  covered: sales 1

    Recommended order: sales, days, shops
    Its largest ceiling is 5 million rows, and no order's is lower.

      Step            Ceiling    Weights
      sales + days  5 million    sales 1
      + shops       5 million    sales 1

    Your order: days, shops, sales
    Its largest ceiling is 5,000,000 rows, where the recommended order's is 4,996,000.
    It could balloon at !, though the tables and the final result stay within 5 million rows.

      Step                            Ceiling     Weights
      days + shops (cross product)  5 million  !  days 1, shops 1
      + sales                       5 million     sales 1

    """
  expect_report("--short", input, output)
}

test "--short leaves a report with small ceilings as it is" with scenarios {
  input = """
    table r 10 rows (a, b) distinct
    table s 20 rows (b, c) distinct
    table t 30 rows (a, c) distinct
    """
  output = """
    The join has at most 77 rows: 10^(1/2) × 20^(1/2) × 30^(1/2), rounded down.

      Table  Rows  Weight
      r        10  1/2
      s        20  1/2
      t        30  1/2

      Column  In    Accounted for
      a       r, t  covered: r 1/2 + t 1/2
      b       r, s  covered: r 1/2 + s 1/2
      c       s, t  covered: s 1/2 + t 1/2

    Recommended order: r, s, t
    Its largest ceiling is 200 rows, and no order's is lower.
    Like every order, it could balloon at !, though the tables and the final result stay within 77 rows.

      Step   Ceiling     Weights
      r + s      200  !  r 1, s 1
      + t         77     r 1/2, s 1/2, t 1/2

    Any order that starts with one of these could balloon.

      Step   Ceiling     Weights
      s + t      600  !  s 1, t 1
      r + t      300  !  r 1, t 1
      r + s      200  !  r 1, s 1

    """
  expect_report("--short", input, output)
}
