// These tests run the real main on a simulated machine.
import server/scenarios { CommandResult, run_command, start_command, write_file }

const triangle = """
  table r 1,000 rows (a, b) distinct
  table s 1,000 rows (b, c) distinct
  table t 1,000 rows (a, c) distinct
  """

fn with_tool(scene: fn()) {
  scenarios.run(main, autostart: false, files: [("triangle", triangle)], scene)
}

test "reads a file or standard input" with scenarios {
  with_tool(() => {
    expected = run_command("triangle")
    expect expected.exit_code == 0 and expected.stderr == ""
    expect expected.stdout.starts_with("The join has at most 31,622 rows")
    expect run_command("", input: triangle) == expected
    expect run_command("-", input: triangle) == expected
  })
}

const follows: [u8] = embed "../examples/follows.join"
const shops: [u8] = embed "../examples/triangle.join"

test "the README's examples" with scenarios {
  with_tool(() => {
    write_file("follows", follows)
    printed = run_command("follows").stdout
    expect printed.contains("Recommended order: likes, posts, follows\n")
    expect printed.contains("follows + likes  10,000,000,000,000  !  follows 1, likes 1\n")

    write_file("shops", shops)
    expect run_command("shops").stdout.starts_with("The join has at most 94,868,329 rows")
  })
}

test "--explain accounts for the columns of an intermediate step" with scenarios {
  with_tool(() => {
    expect not run_command("triangle").stdout.contains("After")
    expect run_command("--explain triangle").stdout.contains("""
        After r + s:
        Column  In    Accounted for
        a       r     covered: r 1
        b       r, s  covered: r 1 + s 1
        c       s     covered: s 1

      """)
  })
}

test "a mistake gets an error and no report" with scenarios {
  with_tool(() => {
    expect run_command("", input: triangle + "\norder r, s") == CommandResult {
      exit_code: 1,
      stderr: "joinbound: line 4, column 7: this order leaves out t\n",
    }

    write_file("latin1", concat([triangle, "\n# caf", [u8(0xe9)]]))
    expect run_command("latin1") == CommandResult {
      exit_code: 1,
      stderr: "joinbound: line 4, column 6: this isn't UTF-8 text\n",
    }

    expect run_command("x")
      == CommandResult { exit_code: 2, stderr: "joinbound: \"x\": no such file or folder\n" }
    expect run_command("--nonsense").exit_code == 2
  })
}

test "a reader that goes away ends the tool with 141" with scenarios {
  with_tool(() => {
    process = start_command("triangle")
    process.close_output()
    expect process.wait_for_exit(1m) == 141
  })
}
