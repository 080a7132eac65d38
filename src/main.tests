// Tests of the process itself. Each command's tests are with the module that does its work:
// byte_map.tests, comparison.tests and savings.tests, billing.tests, and sample.tests. Those of
// refusals and warnings are in release.tests.
import server/scenarios { start_command }
import ./fixtures { small_release }
import ./scenes { with_tool, write_release }

test "a reader that goes away ends the tool with 141" with scenarios {
  with_tool(() => {
    write_release("r", small_release())
    process = start_command("map r")
    process.close_output()
    expect process.wait_for_exit(1m) == 141
  })
}
