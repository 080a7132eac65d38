// Tests of the command line and the process. Each command's tests are with the module that does its
// work: byte_map.tests, comparison.tests and savings.tests, billing.tests, and sample.tests. Those
// of refusals and warnings are in release.tests.
import server/scenarios { run_command, start_command }
import ./fixtures { small_release }
import ./scenes { printed, run_on, with_tool, write_release }

test "compare and bill have the same options, apart from --overhead" with scenarios {
  compare_help = """
    usage: accountant compare [options] OLD-RELEASE NEW-RELEASE
    explain the growth
      --top N  list each team's N largest changes (at least 0) (10 by default)
      --all    list every change
      -h, --help
    """
  bill_help = """
    usage: accountant bill [options] OLD-RELEASE NEW-RELEASE
    bill for what came or went
      --top N       list each team's N largest changes (at least 0) (10 by default)
      --all         list every change
      --overhead N  give the overhead a budget of N bytes (at least 0)
      -h, --help
    """
  with_tool(() => {
    expect run_command("compare --help") == printed(compare_help)
    expect run_command("bill --help") == printed(bill_help)

    outcome = run_on(small_release(), small_release(), "compare old new --overhead 5")
    expect outcome.exit_code == 2 and outcome.stdout.is_empty()
    expect outcome.stderr.contains("--overhead")
  })
}

test "a reader that goes away ends the tool with 141" with scenarios {
  with_tool(() => {
    write_release("r", small_release())
    process = start_command("map r")
    process.close_output()
    expect process.wait_for_exit(1m) == 141
  })
}
