import server/scenarios {
  CommandResult, check_all_or_nothing, check_concurrent, read_file, run_command,
}
import ./fixtures { small_release }
import ./scenes { with_tool, write_release }

test "sample creates two releases" with scenarios {
  with_tool(() => {
    expect run_command("sample demo --seed 5 --extra 20") == CommandResult {}
    expect run_command("map demo/old").stdout.contains("coupons/finder.js")
    expect run_command("map demo/new").stdout.contains("media/captions/model.bin")
  })
}

test "sample never replaces a real release" with scenarios {
  with_tool(() => {
    write_release("real/old", small_release())
    expect run_command("sample real").exit_code == 3
    expect read_file("real/old/names.txt") == small_release().names
    expect read_file("real/new/names.txt") is none
  })
}

test "whatever fails, a sample is whole or missing" with scenarios {
  set_time_limit(120s)
  with_tool(() => check_all_or_nothing("sample demo", reads: ["map demo/old", "map demo/new"]))
}

test "two commands at once act as if one ran after the other" with scenarios {
  other = each("sample demo --seed 1", "compare demo/old demo/new")
  with_tool(() => check_concurrent("sample demo", other, busy: ["it's busy"]))
}
