// These tests run the real main on a simulated machine.
import server/scenarios { CommandResult, run_command, start_command, write_file }

const triangle = """
  table r 1,000 rows (a, b) distinct
  table s 1,000 rows (b, c) distinct
  table t 1,000 rows (a, c) distinct
  """

fn with_tool(scene: fn()) {
  scenarios.run(main, autostart: false, files: [("triangle", triangle)], scene)
}

test "reads a file or standard input" with scenarios {
  with_tool(() => {
    expected = run_command("triangle")
    expect expected.exit_code == 0 and expected.stderr == ""
    expect expected.stdout.starts_with("The join has at most 31,622 rows")
    expect run_command("", input: triangle) == expected
    expect run_command("-", input: triangle) == expected
  })
}

const follows: [u8] = embed "../examples/follows.join"
const shops: [u8] = embed "../examples/triangle.join"

test "the README's examples" with scenarios {
  with_tool(() => {
    write_file("follows", follows)
    printed = run_command("follows").stdout
    expect printed.contains("Recommended order: likes, posts, follows\n")
    expect printed.contains("follows + likes  10,000,000,000,000  !  follows 1, likes 1\n")

    write_file("shops", shops)
    expect run_command("shops").stdout.starts_with("The join has at most 94,868,329 rows")
  })
}

test "--explain accounts for the columns of an intermediate step" with scenarios {
  with_tool(() => {
    expect not run_command("triangle").stdout.contains("After")
    expect run_command("--explain triangle").stdout.contains("""
        After r + s:
        Column  In    Accounted for
        a       r     covered: r 1
        b       r, s  covered: r 1 + s 1
        c       s     covered: s 1

      """)
  })
}

test "a mistake gets an error and no report" with scenarios {
  with_tool(() => {
    expect run_command("", input: triangle + "\norder r, s") == CommandResult {
      exit_code: 1,
      stderr: "joinbound: line 4, column 7: this order leaves out t\n",
    }

    write_file("latin1", concat([triangle, "\n# caf", [u8(0xe9)]]))
    expect run_command("latin1") == CommandResult {
      exit_code: 1,
      stderr: "joinbound: line 4, column 6: this isn't UTF-8 text\n",
    }

    expect run_command("x")
      == CommandResult { exit_code: 2, stderr: "joinbound: \"x\": no such file or folder\n" }
    expect run_command("--nonsense").exit_code == 2
  })
}

test "columns that differ only in case get an error and no report" with scenarios {
  with_tool(() => {
    (input, message) = each(
      (
        """
          table orders 1,000,000 rows (order_id, Customer_ID) key (order_id)
          table customers 200,000 rows (customer_id) key (customer_id)
          """,
        "line 2, column 31: customer_id differs only in case from Customer_ID in orders",
      ),
      (
        "table r 5 rows (a, x, X) distinct",
        "line 1, column 23: X differs only in case from x in r",
      ),
      (
        """
          table a 5 rows (état) distinct
          table b 6 rows (état) distinct
          table c 7 rows (État) distinct
          """,
        "line 3, column 17: État differs only in case from état in a",
      ),
    )

    expect run_command("", input: input) == CommandResult {
      exit_code: 1,
      stderr: "joinbound: {message}; spell them alike to join them, or rename one\n",
    }
  })
}

test "tables may differ only in case, and columns by an accent or a spelling" with scenarios {
  with_tool(() => {
    input = """
      table R 10 rows (r, état, straße) key (r)
      table r 20 rows (etat, strasse, r) key (etat)
      """
    expect run_command("", input: input).stdout == """
      The join has at most 20 rows.

        Table  Rows  Weight
        R        10  0
        r        20  1

        Column   In    Accounted for
        r        R, r  covered: r 1
        état     R     determined by the key (r) of R
        straße   R     determined by the key (r) of R
        etat     r     covered: r 1
        strasse  r     covered: r 1

      Recommended order: R, r
      Its largest ceiling is 20 rows, and no order's is lower.

        Step   Ceiling    Weights
        R + r       20    r 1

      """
  })
}

// One table more than `denominator`, and as many columns. Each table lacks one of the columns, and
// so gets a weight of 1 / `denominator`.
fn tables_weighted(denominator: Int) -> Text {
  columns = List.filled_by(denominator + 1, at => "c{denominator}_{at}")
  columns
    .map(lacking => {
      others = columns.filter(column => column != lacking)
      "table no_{lacking} 1,000 rows ({others.join(", ")}) distinct\n"
    })
    .join("")
}

test "weights with a denominator above 2^31 get exit code 4 and no report" with scenarios {
  with_tool(() => {
    expect run_command("", input: tables_weighted(7)).stdout.contains("1,000^(1/7)")

    // Together, these need a denominator of 6,692,786,100.
    input = [4, 7, 9, 11, 13, 17, 19, 23, 25].map(tables_weighted).join("")
    expect run_command("", input: input) == CommandResult {
      exit_code: 4,
      stderr: "joinbound: this join needs exponents above 2^31, which are too large to work out\n",
    }
  })
}

test "a reader that goes away ends the tool with 141" with scenarios {
  with_tool(() => {
    process = start_command("triangle")
    process.close_output()
    expect process.wait_for_exit(1m) == 141
  })
}
