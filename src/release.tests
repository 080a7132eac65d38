// Which releases the commands refuse or warn about, and how they read the two lists.
import random
import server/scenarios { CommandResult, read_file, run_command, write_file }
import ./fixtures { small_release, spelled_out, two_teams }
import ./plans { EntryValue }
import ./scenes { printed, printed_map, refusal, run_on, with_tool, write_release }

test "bad input is refused, with its file and its place" with scenarios {
  with_tool(() => {
    good = small_release()
    expect run_command("map r") == refusal("r/bundle.rsb: no such file or folder")

    write_release("r", Files { ..good, bundle: good.bundle[..40] })
    expect run_command("map r") == refusal("r/bundle.rsb: byte 32: the file ends too soon")

    write_release("r", Files { ..good, names: "build 1\nicon" })
    expect run_command("map r") == refusal("r/names.txt: line 2: expected `ID NAME`")

    write_release("r", Files { ..good, names: good.names.replace("build 1", "build 2") })
    expect run_command("map r")
      == refusal("r/names.txt: it's for build 2, but the bundle is build 1")

    write_release("r", Files { ..good, names: good.names.replace("logo", "icon") })
    expect run_command("map r") == refusal("r/names.txt: two ids have the path icon")

    write_release("r", Files { ..good, owners: "feature tabs ui" })
    expect run_command("map r")
      == refusal("r/owners.txt: line 1: team ui hasn't been declared: no team is declared above it")

    write_release("r", Files { ..good, owners: "team art 0\nfeature tabs ui" })
    expect run_command("map r") == refusal("r/owners.txt: line 2: team ui hasn't been declared")
  })
}

test "compare prints nothing if either release is bad" with scenarios {
  with_tool(() => {
    good = small_release()
    write_release("good", good)
    write_release("bad", Files { ..good, names: "build 1" })
    outcome = run_command(each("compare good bad", "compare bad good"))
    expect outcome.exit_code == 2 and outcome.stdout.is_empty()
    expect outcome.stderr.starts_with("accountant: bad/names.txt: id ")
    expect outcome.stderr.ends_with(" has no name\n")
  })
}

test "a path, team or feature may have 1,024 bytes, and no more" with scenarios {
  with_tool(() => {
    top = "t".repeat(1022)
    longest = "{top}/a"
    owners = "team {longest} 0\nfeature {longest} {longest} {longest}"
    write_release("r", spelled_out(1, [(top, :nested_table), (longest, :payload(0))], owners, [""]))
    expect run_command("map r").stdout.ends_with("\t{longest}\t{longest}\t{longest}\n")

    for line in ["team {longest}b 0", "feature {longest}b ui"] {
      write_file("r/owners.txt", "team ui 0\n{line}")
      expect run_command("map r")
        == refusal("r/owners.txt: line 2: a name is longer than 1,024 bytes")
    }

    too_long = spelled_out(1, [(top, :nested_table), (longest + "b", :payload(0))], two_teams, [""])
    write_release("r", too_long)
    outcome = run_command("map r")
    expect outcome.exit_code == 2 and outcome.stdout.is_empty()
    expect outcome.stderr.starts_with("accountant: r/names.txt: the path of id ")
    expect outcome.stderr.ends_with(" is longer than 1,024 bytes\n")
  })
}

// Name lists with ids that their bundles don't have.

// Its bundle has the ids 1, 2 and 3.
fn release_named_by(build: u32, names: Str, payloads: [Text] = ["abcdef"]) -> Files {
  files = spelled_out(
    build,
    [("tabs", :nested_table), ("tabs/strip.js", :payload(0)), ("play", :string(0))],
    "team desktop 0\nteam media 0\nfeature tabs desktop tabs\nfeature player media play\n",
    payloads,
    ["Play"],
  )

  Files { ..files, names: "build {build}\n{names}" }
}

const right_names = "1 tabs\n2 strip.js\n3 play\n"

test "another sample's name list is refused, though it has the same build number" with scenarios {
  with_tool(() => {
    _ = run_command("sample plain")
    _ = run_command("sample larger --extra 100")
    write_file("plain/new/names.txt", read_file("larger/new/names.txt") else panic("it was made"))
    outcome = run_command("compare plain/old plain/new")
    expect outcome.exit_code == 2 and outcome.stdout.is_empty()
    expect outcome.stderr.starts_with("accountant: plain/new/names.txt: id ")
    expect outcome.stderr.ends_with(" isn't in the bundle\n")
  })
}

test "a name list is refused for the lowest id that its bundle doesn't have" with scenarios {
  with_tool(() => {
    write_release("old", release_named_by(7, right_names))
    write_release("new", release_named_by(8, "100 pause\n1 tabs\n3 strip.js\n2 play\n40 stop\n"))
    for command in ["compare old new", "bill old new"] {
      expect run_command(command) == refusal("new/names.txt: id 40 isn't in the bundle")
    }

    write_release("old", release_named_by(7, right_names + "0 gone\n"))
    expect run_command(each("map old", "compare old new", "bill old new"))
      == refusal("old/names.txt: id 0 isn't in the bundle")
  })
}

test "an extra id doesn't hide another fault, even in the other release" with scenarios {
  with_tool(() => {
    write_release("extra", release_named_by(7, right_names + "0 gone\n"))
    write_release("unnamed", release_named_by(6, "0 gone\n1 tabs\n2 strip.js\n"))
    write_release("twice", release_named_by(6, "0 gone\n1 tabs\n2 strip.js\n3 tabs\n"))
    write_release("teamless", Files { ..release_named_by(7, right_names), owners: "" })
    write_release("good", release_named_by(7, right_names))
    (bad, message) = each(
      ("unnamed", "unnamed/names.txt: id 3 has no name"),
      ("twice", "twice/names.txt: two ids have the path tabs"),
      ("teamless", "teamless/owners.txt: no team is declared"),
      ("missing", "missing/bundle.rsb: no such file or folder"),
    )

    for folders in ["{bad} good", "{bad} extra", "extra {bad}"] {
      expect run_command("compare {folders}") == refusal(message)
      expect run_command("bill {folders}") == refusal(message)
    }
  })
}

test "an extra id in the old release waits for the new one's faults and warnings" with scenarios {
  entries: List<(Str, EntryValue)> = [
    ("tabs", :nested_table),
    ("tabs/a", :payload(0)),
    ("video", :nested_table),
    ("video/v", :payload(1)),
  ]
  owners = two_teams + " typo"
  first = spelled_out(1, entries, owners, ["t", "v"])
  before = Files { ..first, names: first.names + "90 gone\n" }
  after = spelled_out(2, entries, owners, ["t", "v"])
  cut_short = Files { ..after, bundle: after.bundle[..after.bundle.size - 1] }
  also_extra = Files { ..after, names: after.names + "40 stop\n" }
  extra_id = refusal("old/names.txt: id 90 isn't in the bundle")
  warning = "accountant: new/owners.txt: warning: typo isn't in the bundle\n"
  command = each("compare old new", "bill old new")
  with_tool(() => {
    expect run_on(before, cut_short, command)
      == refusal("new/bundle.rsb: byte 70: the file ends too soon")
    expect run_on(before, also_extra, command) == extra_id
    expect run_on(before, after, command)
      == CommandResult { ..extra_id, stderr: warning + extra_id.stderr }
  })
}

test "a comment, an unused payload or a stale path isn't an extra id" with scenarios {
  with_tool(() => {
    files = release_named_by(7, right_names + "# 40 stop\n", ["abcdef", "zz"])
    write_release("r", Files { ..files, owners: files.owners + "feature player media pause" })

    expected = """
      offset size kind share team feature resource
      0 24 header 24 (overhead) - -
      24 10 payload 10 desktop tabs tabs/strip.js
      34 6 payload 6 (overhead) - -
      40 8 string 8 media player play
      48 12 table 12 (overhead) - -
      60 12 entry 12 desktop tabs tabs/strip.js
      72 12 entry 12 media player play
      """
    expect run_command("map r") == CommandResult {
      ..printed_map(expected),
      stderr: "accountant: r/owners.txt: warning: pause isn't in the bundle\n",
    }
  })
}

test "only a list of exactly the bundle's ids gives a report or a map" (
  seed: u64,
  dropped: List<u8>,
  added: List<u32>,
) with scenarios {
  plan = plans.draw(seed)
  ids = plan.entries.map(entry => entry.id)
  unnamed = ids.filter(id => dropped.any(each => each == id))
  extra = Set.of(added).keys().filter(id => not ids.has(id))

  var names = "build {plan.build}\n"
  for id in extra + ids {
    if not unnamed.has(id) { names.add("{id} name{id}\n") }
  }

  with_tool(() => {
    write_release("good", plan.files())
    write_release("r", Files { ..plan.files(), names })
    for command in ["map r", "compare good r", "compare r good", "bill good r", "bill r good"] {
      outcome = run_command(command)
      is_refused = not unnamed.is_empty() or not extra.is_empty()
      expect (outcome.exit_code == 2) == is_refused and outcome.stdout.is_empty() == is_refused
      if not unnamed.is_empty() {
        expect unnamed.any(id => outcome.stderr.ends_with(" r/names.txt: id {id} has no name\n"))
      } else if extra.min() is some(id) {
        expect outcome.stderr.ends_with(" r/names.txt: id {id} isn't in the bundle\n")
      }
    }
  })
}

// Ownership lists.

test "a list with no team never gives an answer" with scenarios {
  owners = each("", "\n \t\r\n", "# Who owns what\n\n", "# team ui 0", "feature tabs ui icon")
  with_tool(() => {
    write_release("good", small_release())
    write_release("r", Files { ..small_release(), owners })
    for command in ["map r", "compare good r", "compare r good", "bill good r", "bill r good"] {
      outcome = run_command(command)
      expect outcome.exit_code == 2 and outcome.stdout.is_empty()
      expect outcome.stderr.starts_with("accountant: r/owners.txt: ")
      expect outcome.stderr.contains("no team is declared")
    }
  })
}

test "an empty ownership list doesn't pass the gate" with scenarios {
  entries: List<(Str, EntryValue)> = [
    ("tabs", :nested_table),
    ("tabs/a", :payload(0)),
    ("video", :nested_table),
    ("video/b", :payload(1)),
  ]
  size = each(300, 50_000)
  before = spelled_out(1, entries, two_teams, ["a".repeat(size), "b"])
  after = spelled_out(2, entries, "", ["a", "b".repeat(size)])
  with_tool(() => {
    expect run_on(before, after, "bill old new") == refusal("new/owners.txt: no team is declared")
  })
}

test "a team has to be declared above its features" with scenarios {
  with_tool(() => {
    owners = "feature tabs desktop tabs\nteam desktop 100\n"
    write_release("r", Files { ..small_release(), owners })
    message = "line 1: team desktop hasn't been declared: no team is declared above it"
    expect run_command("map r") == refusal("r/owners.txt: {message}")
  })
}

test "an owned path that isn't in the bundle gets a warning" with scenarios {
  with_tool(() => {
    write_release("r", Files { ..small_release(), owners: "team a 0\nfeature b a icno" })
    outcome = run_command("map r")
    expect outcome.exit_code == 0
    expect outcome.stderr == "accountant: r/owners.txt: warning: icno isn't in the bundle\n"
  })
}

// Comments.

test "a list whose lines end in CR alone isn't taken for one long comment" with scenarios {
  with_tool(() => {
    good = small_release()
    owners = "# Who owns what\n{good.owners}".replace("\n", "\r")
    write_release("r", Files { ..good, owners })
    expect run_command("compare r r")
      == refusal("r/owners.txt: line 1: there's a control character")
  })
}

test "a comment doesn't give a path away" with scenarios {
  entries: List<(Str, EntryValue)> = [
    ("tabs", :nested_table),
    ("video", :nested_table),
    ("video/v", :payload(0)),
  ]
  owners = two_teams.replace("desktop tabs", "desktop tabs # not video/v")
  before = spelled_out(1, entries, owners, ["v"])
  after = spelled_out(2, entries, owners, ["v".repeat(50_000)])
  expected = """
    From build 1 to build 2: +49,999 bytes

    Team         Growth   Billed  Budget  Verdict
    media       +49,999  +49,999     100  OVER by 49,899
    desktop           0        0     100  ok
    (overhead)        0        0
    Total       +49,999  +49,999

    media: +49,999
      +49,999  edited  video/v
    """
  with_tool(() => {
    expect run_on(before, after, "bill old new") == printed(expected, exit_code: 1)
  })
}

test "any word of an ownership list may begin a comment, but a name may begin with #"
    with scenarios {
  files = spelled_out(
    1,
    [
      ("tabs", :nested_table),
      ("tabs/a", :payload(0)),
      ("tabs/#1", :payload(1)),
      ("video", :nested_table),
      ("video/v", :payload(2)),
    ],
    """
      team desktop 100 # raised in May
      team media 100\t#5
      feature tabs desktop tabs # not video/v
      feature video media video tabs/#1 #tabs/a
      """,
    ["a", "bb", "ccc"],
  )

  with_tool(() => {
    write_release("r", files)
    expected = """
      offset size kind share team feature resource
      0 24 header 24 (overhead) - -
      24 5 payload 5 desktop tabs tabs/a
      29 6 payload 6 media video tabs/#1
      35 7 payload 7 media video video/v
      42 12 table 12 (overhead) - -
      54 12 entry 12 desktop tabs tabs/a
      66 12 entry 12 media video tabs/#1
      78 12 table 12 (overhead) - -
      90 12 entry 12 media video video/v
      """
    expect run_command("map r") == printed_map(expected)
  })
}

// Words that would mean something outside a comment.
const comment_words: List<Text> = ["#", "team", "feature", "media", "7", "ui/b", "ui2", "(", "é"]

// Ends some of the lines with a comment, and puts others between them.
fn with_comments(list: Str, seed: u64) -> Text {
  var rng = random.new(seed), commented = ""
  for line in list.lines() {
    commented.add(line)
    for _ in 0..rng.below(3) {
      commented.add([" #", "\t#", " # ", "\n#", "\r\n #"][rng.below(5)])
      for _ in 0..rng.below(4) {
        commented.add("{comment_words[rng.below(comment_words.size)]} ")
      }
    }

    commented.add("\n")
  }

  commented
}

test "comments in the ownership lists change no answer" (first: u64, second: u64, seed: u64)
    with scenarios {
  (before, after) = (plans.draw(first).files(), plans.draw(second).files())
  commands = ["map new", "compare old new --all", "bill old new --all"]
  with_tool(() => {
    write_release("old", before)
    write_release("new", after)
    plain = commands.map(command => run_command(command))
    write_file("old/owners.txt", with_comments(before.owners, seed))
    write_file("new/owners.txt", with_comments(after.owners, ~seed))
    expect commands.map(command => run_command(command)) == plain
  })
}
