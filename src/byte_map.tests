import server/scenarios { CommandResult, run_command }
import ./fixtures { small_release, spelled_out }
import ./model
import ./plans { EntryValue }
import ./scenes { printed_map, with_tool, write_release }

test "map lists every byte and who pays for it" with scenarios {
  with_tool(() => {
    write_release("r", small_release())
    expected = """
      offset size kind share team feature resource
      0 24 header 24 (overhead) - -
      24 8 padding 8 (overhead) - -
      32 21 payload 11 art brand logo
      32 21 payload 10 ui tabs icon
      53 11 padding 11 (overhead) - -
      64 6 string 6 (unowned) (unowned) ok
      70 12 entry 6 art brand logo
      70 12 entry 6 ui tabs icon
      82 12 entry 12 art brand logo
      94 12 entry 12 (unowned) (unowned) ok
      """
    expect run_command("map r") == printed_map(expected)
  })
}

test "odd bytes and the lines of a byte range go by team, and then by feature" with scenarios {
  font = EntryValue.payload(0)
  files = spelled_out(
    3,
    [("v", font), ("w", font), ("x", :alias("v")), ("y", font), ("z", font)],
    """
      team desktop 0
      team media 0
      feature audio media v
      feature tabs desktop w
      feature menus desktop x
      feature zoom desktop y
      """,
    ["0123456789"],
  )

  with_tool(() => {
    write_release("r", files)
    expected = """
      offset size kind share team feature resource
      0 24 header 24 (overhead) - -
      24 14 payload 3 (unowned) (unowned) z
      24 14 payload 3 desktop menus x
      24 14 payload 3 desktop tabs w
      24 14 payload 3 desktop zoom y
      24 14 payload 2 media audio v
      38 12 entry 6 desktop menus x
      38 12 entry 6 media audio v
      50 12 entry 12 desktop tabs w
      62 12 entry 12 desktop menus x
      74 12 entry 12 desktop zoom y
      86 12 entry 12 (unowned) (unowned) z
      """
    expect run_command("map r") == printed_map(expected)
  })
}

test "map prints what the model does, for any release" (seed: u64) with scenarios {
  plan = plans.draw(seed)
  with_tool(() => {
    write_release("r", plan.files())
    expect run_command("map r")
      == CommandResult { stdout: model.byte_map(plan), stderr: model.warnings(plan, "r") }
  })
}
