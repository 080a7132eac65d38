// These tests run the real main on a simulated machine.
import random
import server/scenarios {
  CommandResult, check_all_or_nothing, check_concurrent, read_file, run_command, start_command,
  write_file,
}
import ./fixtures { small_release, spelled_out, two_teams }
import ./model
import ./plans { EntryValue }
import ./scenes { printed, printed_map, refusal, run_on, tables_in, with_tool, write_release }

test "map lists every byte and who pays for it" with scenarios {
  with_tool(() => {
    write_release("r", small_release())
    expected = """
      offset size kind share team feature resource
      0 24 header 24 (overhead) - -
      24 8 padding 8 (overhead) - -
      32 21 payload 11 art brand logo
      32 21 payload 10 ui tabs icon
      53 11 padding 11 (overhead) - -
      64 6 string 6 (unowned) (unowned) ok
      70 12 entry 6 art brand logo
      70 12 entry 6 ui tabs icon
      82 12 entry 12 art brand logo
      94 12 entry 12 (unowned) (unowned) ok
      """
    expect run_command("map r") == printed_map(expected)
  })
}

test "map prints what the model does, for any release" (seed: u64) with scenarios {
  plan = plans.draw(seed)
  with_tool(() => {
    write_release("r", plan.files())
    expect run_command("map r")
      == CommandResult { stdout: model.byte_map(plan), stderr: model.warnings(plan, "r") }
  })
}

test "bad input is refused, with its file and its place" with scenarios {
  with_tool(() => {
    good = small_release()
    expect run_command("map r") == refusal("r/bundle.rsb: no such file or folder")

    write_release("r", release.Files { ..good, bundle: good.bundle[..40] })
    expect run_command("map r") == refusal("r/bundle.rsb: byte 32: the file ends too soon")

    write_release("r", release.Files { ..good, names: "build 1\nicon" })
    expect run_command("map r") == refusal("r/names.txt: line 2: expected `ID NAME`")

    write_release("r", release.Files { ..good, names: good.names.replace("build 1", "build 2") })
    expect run_command("map r")
      == refusal("r/names.txt: it's for build 2, but the bundle is build 1")

    write_release("r", release.Files { ..good, names: good.names.replace("logo", "icon") })
    expect run_command("map r") == refusal("r/names.txt: two ids have the path icon")

    write_release("r", release.Files { ..good, owners: "feature tabs ui" })
    expect run_command("map r")
      == refusal("r/owners.txt: line 1: team ui hasn't been declared: no team is declared above it")

    write_release("r", release.Files { ..good, owners: "team art 0\nfeature tabs ui" })
    expect run_command("map r") == refusal("r/owners.txt: line 2: team ui hasn't been declared")
  })
}

test "compare prints nothing if either release is bad" with scenarios {
  with_tool(() => {
    good = small_release()
    write_release("good", good)
    write_release("bad", release.Files { ..good, names: "build 1" })
    outcome = run_command(each("compare good bad", "compare bad good"))
    expect outcome.exit_code == 2 and outcome.stdout.is_empty()
    expect outcome.stderr.starts_with("accountant: bad/names.txt: id ")
    expect outcome.stderr.ends_with(" has no name\n")
  })
}

test "a list with no team never gives an answer" with scenarios {
  owners = each("", "\n \t\r\n", "# Who owns what\n\n", "# team ui 0", "feature tabs ui icon")
  with_tool(() => {
    write_release("good", small_release())
    write_release("r", release.Files { ..small_release(), owners })
    for command in ["map r", "compare good r", "compare r good", "bill good r", "bill r good"] {
      outcome = run_command(command)
      expect outcome.exit_code == 2 and outcome.stdout.is_empty()
      expect outcome.stderr.starts_with("accountant: r/owners.txt: ")
      expect outcome.stderr.contains("no team is declared")
    }
  })
}

test "an owned path that isn't in the bundle gets a warning" with scenarios {
  with_tool(() => {
    write_release("r", release.Files { ..small_release(), owners: "team a 0\nfeature b a icno" })
    outcome = run_command("map r")
    expect outcome.exit_code == 0
    expect outcome.stderr == "accountant: r/owners.txt: warning: icno isn't in the bundle\n"
  })
}

test "a reader that goes away ends the tool with 141" with scenarios {
  with_tool(() => {
    write_release("r", small_release())
    process = start_command("map r")
    process.close_output()
    expect process.wait_for_exit(1m) == 141
  })
}

test "sample creates two releases" with scenarios {
  with_tool(() => {
    expect run_command("sample demo --seed 5 --extra 20") == CommandResult {}
    expect run_command("map demo/old").stdout.contains("coupons/finder.js")
    expect run_command("map demo/new").stdout.contains("media/captions/model.bin")
  })
}

test "sample never replaces a real release" with scenarios {
  with_tool(() => {
    write_release("real/old", small_release())
    expect run_command("sample real").exit_code == 3
    expect read_file("real/old/names.txt") == small_release().names
    expect read_file("real/new/names.txt") is none
  })
}

test "whatever fails, a sample is whole or missing" with scenarios {
  set_time_limit(120s)
  with_tool(() => check_all_or_nothing("sample demo", reads: ["map demo/old", "map demo/new"]))
}

test "two commands at once act as if one ran after the other" with scenarios {
  other = each("sample demo --seed 1", "compare demo/old demo/new")
  with_tool(() => check_concurrent("sample demo", other, busy: ["it's busy"]))
}

const sample_report: [u8] = embed "../test/sample-report.txt"

test "compare explains the sample's growth, and exits with 1 as a team is over" with scenarios {
  with_tool(() => {
    _ = run_command("sample demo")
    expect run_command("compare demo/old demo/new")
      == CommandResult { exit_code: 1, stdout: sample_report.utf8_lossy() }
  })
}

test "other ids give the same report, apart from the build numbers" with scenarios {
  with_tool(() => {
    _ = run_command("sample demo --seed {each(1, 2, 65535)}")
    expect run_command("compare demo/old demo/new").stdout.cut('\n').1
      == sample_report.utf8_lossy().cut('\n').1
  })
}

test "the changes that --top leaves out still count" with scenarios {
  with_tool(() => {
    _ = run_command("sample demo")
    expected = """
      media: +224,712
        +120,016  added  media/captions/model.bin (120,000 bytes)
        +104,696  other  4 changes that --all would list
      """
    expect run_command("compare demo/old demo/new --top 1").stdout.contains(expected)
    expect run_command("compare demo/old demo/new --top 1 --all").stdout.bytes == sample_report
  })
}

test "the new release's budgets decide the exit code" with scenarios {
  entries: List<(Str, EntryValue)> = [("tabs", :nested_table), ("tabs/icon", :payload(0))]
  before = spelled_out(1, entries, "team ui 9\nfeature tabs ui tabs", ["x".repeat(46)], [], 16)
  after = spelled_out(1, entries, "team ui 10\nfeature tabs ui tabs", ["x".repeat(56)], [], 16)
  with_tool(() => {
    expect run_on(before, after, "compare old new").exit_code == 0

    write_file("old/owners.txt", "team ui 10\nfeature tabs ui tabs")
    write_file("new/owners.txt", "team ui 9\nfeature tabs ui tabs")
    expect run_command("compare old new").exit_code == 1
    expect run_command("compare old gone") == refusal("gone/bundle.rsb: no such file or folder")
  })
}

fn expect_the_models_report(before: plans.Plan, after: plans.Plan, top: Size) {
  outcome = run_on(before.files(), after.files(), "compare old new --top {top}")
  expect tables_in(outcome.stdout) == model.report(before, after, top)
  expect outcome.exit_code == model.exit_code(before, after)
  expect outcome.stderr == model.warnings(before, "old") + model.warnings(after, "new")
}

test "compare prints what the model does" (first: u64, second: u64, top: u8) with scenarios {
  with_tool(() => expect_the_models_report(plans.draw(first), plans.draw(second), top))
}

test "compare follows a change of owners" (first: u64, second: u64) with scenarios {
  before = plans.draw(first)
  after = before.with_owners_of(plans.draw(second))
  with_tool(() => expect_the_models_report(before, after, 100))
}

test "a list whose lines end in CR alone isn't taken for one long comment" with scenarios {
  with_tool(() => {
    good = small_release()
    owners = "# Who owns what\n{good.owners}".replace("\n", "\r")
    write_release("r", release.Files { ..good, owners })
    expect run_command("compare r r")
      == refusal("r/owners.txt: line 1: there's a control character")
  })
}

test "a path, team or feature may have 1,024 bytes, and no more" with scenarios {
  with_tool(() => {
    top = "t".repeat(1022)
    longest = "{top}/a"
    owners = "team {longest} 0\nfeature {longest} {longest} {longest}"
    write_release("r", spelled_out(1, [(top, :nested_table), (longest, :payload(0))], owners, [""]))
    expect run_command("map r").stdout.ends_with("\t{longest}\t{longest}\t{longest}\n")

    for line in ["team {longest}b 0", "feature {longest}b ui"] {
      write_file("r/owners.txt", "team ui 0\n{line}")
      expect run_command("map r")
        == refusal("r/owners.txt: line 2: a name is longer than 1,024 bytes")
    }

    too_long = spelled_out(1, [(top, :nested_table), (longest + "b", :payload(0))], two_teams, [""])
    write_release("r", too_long)
    outcome = run_command("map r")
    expect outcome.exit_code == 2 and outcome.stdout.is_empty()
    expect outcome.stderr.starts_with("accountant: r/names.txt: the path of id ")
    expect outcome.stderr.ends_with(" is longer than 1,024 bytes\n")
  })
}

// Its bundle has the ids 1, 2 and 3.
fn release_named_by(build: u32, names: Str, payloads: [Text] = ["abcdef"]) -> release.Files {
  files = spelled_out(
    build,
    [("tabs", :nested_table), ("tabs/strip.js", :payload(0)), ("play", :string(0))],
    "team desktop 0\nteam media 0\nfeature tabs desktop tabs\nfeature player media play\n",
    payloads,
    ["Play"],
  )

  release.Files { ..files, names: "build {build}\n{names}" }
}

const right_names = "1 tabs\n2 strip.js\n3 play\n"

test "another sample's name list is refused, though it has the same build number" with scenarios {
  with_tool(() => {
    _ = run_command("sample plain")
    _ = run_command("sample larger --extra 100")
    write_file("plain/new/names.txt", read_file("larger/new/names.txt") else panic("it was made"))
    outcome = run_command("compare plain/old plain/new")
    expect outcome.exit_code == 2 and outcome.stdout.is_empty()
    expect outcome.stderr.starts_with("accountant: plain/new/names.txt: id ")
    expect outcome.stderr.ends_with(" isn't in the bundle\n")
  })
}

test "a name list is refused for the lowest id that its bundle doesn't have" with scenarios {
  with_tool(() => {
    write_release("old", release_named_by(7, right_names))
    write_release("new", release_named_by(8, "100 pause\n1 tabs\n3 strip.js\n2 play\n40 stop\n"))
    for command in ["compare old new", "bill old new"] {
      expect run_command(command) == refusal("new/names.txt: id 40 isn't in the bundle")
    }

    write_release("old", release_named_by(7, right_names + "0 gone\n"))
    expect run_command(each("map old", "compare old new", "bill old new"))
      == refusal("old/names.txt: id 0 isn't in the bundle")
  })
}

test "an extra id doesn't hide another fault, even in the other release" with scenarios {
  with_tool(() => {
    write_release("extra", release_named_by(7, right_names + "0 gone\n"))
    write_release("unnamed", release_named_by(6, "0 gone\n1 tabs\n2 strip.js\n"))
    write_release("twice", release_named_by(6, "0 gone\n1 tabs\n2 strip.js\n3 tabs\n"))
    write_release("teamless", release.Files { ..release_named_by(7, right_names), owners: "" })
    write_release("good", release_named_by(7, right_names))
    (bad, message) = each(
      ("unnamed", "unnamed/names.txt: id 3 has no name"),
      ("twice", "twice/names.txt: two ids have the path tabs"),
      ("teamless", "teamless/owners.txt: no team is declared"),
      ("missing", "missing/bundle.rsb: no such file or folder"),
    )

    for folders in ["{bad} good", "{bad} extra", "extra {bad}"] {
      expect run_command("compare {folders}") == refusal(message)
      expect run_command("bill {folders}") == refusal(message)
    }
  })
}

test "a comment, an unused payload or a stale path isn't an extra id" with scenarios {
  with_tool(() => {
    files = release_named_by(7, right_names + "# 40 stop\n", ["abcdef", "zz"])
    write_release("r", release.Files {
      ..files,
      owners: files.owners + "feature player media pause",
    })

    expected = """
      offset size kind share team feature resource
      0 24 header 24 (overhead) - -
      24 10 payload 10 desktop tabs tabs/strip.js
      34 6 payload 6 (overhead) - -
      40 8 string 8 media player play
      48 12 table 12 (overhead) - -
      60 12 entry 12 desktop tabs tabs/strip.js
      72 12 entry 12 media player play
      """
    expect run_command("map r") == CommandResult {
      ..printed_map(expected),
      stderr: "accountant: r/owners.txt: warning: pause isn't in the bundle\n",
    }
  })
}

test "only a list of exactly the bundle's ids gives a report or a map" (
  seed: u64,
  dropped: List<u8>,
  added: List<u32>,
) with scenarios {
  plan = plans.draw(seed)
  ids = plan.entries.map(entry => entry.id)
  unnamed = ids.filter(id => dropped.any(each => each == id))
  extra = Set.of(added).keys().filter(id => not ids.has(id))

  var names = "build {plan.build}\n"
  for id in extra + ids {
    if not unnamed.has(id) { names.add("{id} name{id}\n") }
  }

  with_tool(() => {
    write_release("good", plan.files())
    write_release("r", release.Files { ..plan.files(), names })
    for command in ["map r", "compare good r", "compare r good", "bill good r", "bill r good"] {
      outcome = run_command(command)
      is_refused = not unnamed.is_empty() or not extra.is_empty()
      expect (outcome.exit_code == 2) == is_refused and outcome.stdout.is_empty() == is_refused
      if not unnamed.is_empty() {
        expect unnamed.any(id => outcome.stderr.ends_with(" r/names.txt: id {id} has no name\n"))
      } else if extra.min() is some(id) {
        expect outcome.stderr.ends_with(" r/names.txt: id {id} isn't in the bundle\n")
      }
    }
  })
}

test "renaming a feature leaves the odd bytes with its team" with scenarios {
  entries: List<(Str, EntryValue)> = [
    ("a", :nested_table),
    ("a/yes", :string(0)),
    ("a/close", :string(1)),
    ("a/next", :string(2)),
    ("b", :nested_table),
    ("b/yes", :string(0)),
    ("b/close", :string(1)),
    ("b/next", :string(2)),
  ]
  strings: List<Text> = ["Yes", "Close", "Next tab?"]
  owners = "team desktop 0\nteam media 0\nfeature tabs desktop a\nfeature player media b\n"
  before = spelled_out(1, entries, owners, strings: strings)
  after = spelled_out(2, entries, owners.replace("player", "video"), strings: strings)
  with_tool(() => {
    expected = """
      From build 1 to build 2: 0 bytes

      Team        Old  New  Growth  Budget  Verdict
      desktop      52   52       0       0  ok
      media        49   49       0       0  ok
      (overhead)   48   48       0
      Total       149  149       0

      Cause       Resources  Growth
      unchanged           6       0
      (overhead)                  0
      Total                       0

      Feature  Team     Share  Removing it saves
      tabs     desktop     52                 48
      video    media       49                 48
      """
    expect run_on(before, after, "compare old new") == printed(expected)
  })
}

test "odd bytes and the lines of a byte range go by team, and then by feature" with scenarios {
  font = EntryValue.payload(0)
  files = spelled_out(
    3,
    [("v", font), ("w", font), ("x", :alias("v")), ("y", font), ("z", font)],
    """
      team desktop 0
      team media 0
      feature audio media v
      feature tabs desktop w
      feature menus desktop x
      feature zoom desktop y
      """,
    ["0123456789"],
  )

  with_tool(() => {
    write_release("r", files)
    expected = """
      offset size kind share team feature resource
      0 24 header 24 (overhead) - -
      24 14 payload 3 (unowned) (unowned) z
      24 14 payload 3 desktop menus x
      24 14 payload 3 desktop tabs w
      24 14 payload 3 desktop zoom y
      24 14 payload 2 media audio v
      38 12 entry 6 desktop menus x
      38 12 entry 6 media audio v
      50 12 entry 12 desktop tabs w
      62 12 entry 12 desktop menus x
      74 12 entry 12 desktop zoom y
      86 12 entry 12 (unowned) (unowned) z
      """
    expect run_command("map r") == printed_map(expected)
  })
}

test "the last tie between two possible renames goes by team" with scenarios {
  teams = "team desktop 0\nteam media 0\nteam web 20\n"
  before = spelled_out(
    1,
    [("p", :payload(0)), ("q", :payload(1))],
    teams + "feature tabs desktop p\nfeature audio media q\n",
    ["icon", "icon"],
  )

  after = spelled_out(2, [("r", :payload(0))], teams + "feature forms web r\n", ["icon"])
  with_tool(() => {
    expected = """
      From build 1 to build 2: -20 bytes

      Team        Old  New  Growth  Budget  Verdict
      web           0   20     +20      20  ok
      desktop      20    0     -20       0  ok
      media        20    0     -20       0  ok
      (overhead)   24   24       0
      Total        64   44     -20

      Cause        Resources  Growth
      removed              1     -20
      renamed              1       0
      taken over           1     +20
      handed over          1     -20
      unchanged            0       0
      (overhead)                   0
      Total                      -20

      web: +20
        +20  taken over  r (from desktop)
          0  renamed     r (was p)

      desktop: -20
        -20  handed over  p (to web)

      media: -20
        -20  removed  q (4 bytes)

      Feature  Team  Share  Removing it saves
      forms    web      20                 20
      """
    expect run_on(before, after, "compare old new") == printed(expected)
  })
}

fn with_feature_renamed(plan: plans.Plan, feature: Str, name: Str) -> plans.Plan {
  var renamed = copy plan
  if renamed.teams.swap_remove(feature) is some(team) { renamed.teams[name] = team }
  for path, owner in plan.features {
    if owner == feature { renamed.features[path] = name }
  }

  renamed
}

// The table of teams, and the exit code.
fn verdicts(before: plans.Plan, after: plans.Plan) -> (List<Text>, Int) {
  outcome = run_on(before.files(), after.files(), "compare old new")
  (tables_in(outcome.stdout)[1], outcome.exit_code)
}

// One for each place in the order of the drawn features and `(unowned)`.
const unused_names: List<Text> = ["!", "Zoom", "cast", "pdf", "tabs2", "écran"]

test "a feature's new name changes no team's share, growth or verdict" (
  first: u64,
  second: u64,
  choice: u8,
) with scenarios {
  before = plans.draw(first)
  after = plans.draw(second)
  name = unused_names[choice % unused_names.size]
  with_tool(() => {
    expected = verdicts(before, after)
    for feature in plans.feature_names {
      expect verdicts(before, with_feature_renamed(after, feature, name)) == expected
      expect verdicts(with_feature_renamed(before, feature, name), after) == expected
    }
  })
}

test "an empty ownership list doesn't pass the gate" with scenarios {
  entries: List<(Str, EntryValue)> = [
    ("tabs", :nested_table),
    ("tabs/a", :payload(0)),
    ("video", :nested_table),
    ("video/b", :payload(1)),
  ]
  size = each(300, 50_000)
  before = spelled_out(1, entries, two_teams, ["a".repeat(size), "b"])
  after = spelled_out(2, entries, "", ["a", "b".repeat(size)])
  with_tool(() => {
    expect run_on(before, after, "bill old new") == refusal("new/owners.txt: no team is declared")
  })
}

test "a comment doesn't give a path away" with scenarios {
  entries: List<(Str, EntryValue)> = [
    ("tabs", :nested_table),
    ("video", :nested_table),
    ("video/v", :payload(0)),
  ]
  owners = two_teams.replace("desktop tabs", "desktop tabs # not video/v")
  before = spelled_out(1, entries, owners, ["v"])
  after = spelled_out(2, entries, owners, ["v".repeat(50_000)])
  expected = """
    From build 1 to build 2: +49,999 bytes

    Team         Growth   Billed  Budget  Verdict
    media       +49,999  +49,999     100  OVER by 49,899
    desktop           0        0     100  ok
    (overhead)        0        0
    Total       +49,999  +49,999

    media: +49,999
      +49,999  edited  video/v
    """
  with_tool(() => {
    expect run_on(before, after, "bill old new") == printed(expected, exit_code: 1)
  })
}

test "any word of an ownership list may begin a comment, but a name may begin with #"
    with scenarios {
  files = spelled_out(
    1,
    [
      ("tabs", :nested_table),
      ("tabs/a", :payload(0)),
      ("tabs/#1", :payload(1)),
      ("video", :nested_table),
      ("video/v", :payload(2)),
    ],
    """
      team desktop 100 # raised in May
      team media 100\t#5
      feature tabs desktop tabs # not video/v
      feature video media video tabs/#1 #tabs/a
      """,
    ["a", "bb", "ccc"],
  )

  with_tool(() => {
    write_release("r", files)
    expected = """
      offset size kind share team feature resource
      0 24 header 24 (overhead) - -
      24 5 payload 5 desktop tabs tabs/a
      29 6 payload 6 media video tabs/#1
      35 7 payload 7 media video video/v
      42 12 table 12 (overhead) - -
      54 12 entry 12 desktop tabs tabs/a
      66 12 entry 12 media video tabs/#1
      78 12 table 12 (overhead) - -
      90 12 entry 12 media video video/v
      """
    expect run_command("map r") == printed_map(expected)
  })
}

// Words that would mean something outside a comment.
const comment_words: List<Text> = ["#", "team", "feature", "media", "7", "ui/b", "ui2", "(", "é"]

// Ends some of the lines with a comment, and puts others between them.
fn with_comments(list: Str, seed: u64) -> Text {
  var rng = random.new(seed), commented = ""
  for line in list.lines() {
    commented.add(line)
    for _ in 0..rng.below(3) {
      commented.add([" #", "\t#", " # ", "\n#", "\r\n #"][rng.below(5)])
      for _ in 0..rng.below(4) {
        commented.add("{comment_words[rng.below(comment_words.size)]} ")
      }
    }

    commented.add("\n")
  }

  commented
}

test "comments in the ownership lists change no answer" (first: u64, second: u64, seed: u64)
    with scenarios {
  (before, after) = (plans.draw(first).files(), plans.draw(second).files())
  commands = ["map new", "compare old new --all", "bill old new --all"]
  with_tool(() => {
    write_release("old", before)
    write_release("new", after)
    plain = commands.map(command => run_command(command))
    write_file("old/owners.txt", with_comments(before.owners, seed))
    write_file("new/owners.txt", with_comments(after.owners, ~seed))
    expect commands.map(command => run_command(command)) == plain
  })
}

test "a saved payload counts with its padding, and that orders the features" with scenarios {
  entries: List<(Str, EntryValue)> = [
    ("a.png", :payload(0)),
    ("b.png", :payload(1)),
    ("c.png", :payload(2)),
  ]
  owners =
    "team desktop 0\nfeature a desktop a.png\nfeature b desktop b.png\nfeature c desktop c.png"
  payloads: List<Text> = ["a".repeat(5), "b".repeat(12), "c".repeat(13)]
  before = spelled_out(1, entries, owners, payloads, alignment: 16)
  after = spelled_out(2, entries, owners, payloads, alignment: 16)
  expected = """
    From build 1 to build 2: 0 bytes

    Team        Old  New  Growth  Budget  Verdict
    desktop      78   78       0       0  ok
    (overhead)   54   54       0
    Total       132  132       0

    Cause       Resources  Growth
    unchanged           3       0
    (overhead)                  0
    Total                       0

    Feature  Team     Share  Removing it saves
    c        desktop     29                 44
    a        desktop     21                 28
    b        desktop     28                 28
    """
  with_tool(() => {
    expect run_on(before, after, "compare old new") == printed(expected)
  })
}

test "a feature saves the tables nested in its own, even an empty one" with scenarios {
  entries: List<(Str, EntryValue)> = [
    ("emoji", :nested_table),
    ("emoji/faces", :nested_table),
    ("emoji/faces/grin.png", :payload(0)),
    ("emoji/faces/wink.png", :payload(1)),
    ("emoji/flags", :nested_table),
    ("emoji/title", :string(0)),
    ("strip.js", :payload(2)),
  ]
  owners = "team desktop 0\nteam media 0\nfeature emoji media emoji\nfeature tabs desktop strip.js"
  payloads: List<Text> = ["x".repeat(10), "y".repeat(20), "z".repeat(30)]
  before = spelled_out(1, entries, owners, payloads, ["Emoji"])
  after = spelled_out(2, entries, owners, payloads, ["Emoji"])
  expected = """
    From build 1 to build 2: 0 bytes

    Team        Old  New  Growth  Budget  Verdict
    desktop      46   46       0       0  ok
    media        83   83       0       0  ok
    (overhead)   60   60       0
    Total       189  189       0

    Cause       Resources  Growth
    unchanged           4       0
    (overhead)                  0
    Total                       0

    Feature  Team     Share  Removing it saves
    emoji    media       83                119
    tabs     desktop     46                 46
    """
  with_tool(() => {
    expect run_on(before, after, "compare old new") == printed(expected)
  })
}

test "a table that another feature still needs is saved by no row" with scenarios {
  entries: List<(Str, EntryValue)> = [
    ("ui", :nested_table),
    ("ui/x", :payload(0)),
    ("ui/tabs", :nested_table),
    ("ui/tabs/y", :payload(1)),
    ("menu", :nested_table),
    ("menu/z", :payload(2)),
  ]
  owners = "team desktop 100\nfeature shell desktop ui menu\nfeature tabs desktop ui/tabs"
  payloads: List<Text> = ["a", "bb", "ccc"]
  before = spelled_out(1, entries, owners, payloads)
  after = spelled_out(2, entries, owners, payloads)
  expected = """
    From build 1 to build 2: 0 bytes

    Team        Old  New  Growth  Budget  Verdict
    desktop      54   54       0     100  ok
    (overhead)   60   60       0
    Total       114  114       0

    Cause       Resources  Growth
    unchanged           3       0
    (overhead)                  0
    Total                       0

    Feature  Team     Share  Removing it saves
    shell    desktop     36                 48
    tabs     desktop     18                 30
    """
  with_tool(() => {
    expect run_on(before, after, "compare old new") == printed(expected)
  })
}

test "a table that nobody owns is saved by no row" with scenarios {
  entries: List<(Str, EntryValue)> = [
    ("ui", :nested_table),
    ("ui/tabs", :nested_table),
    ("ui/tabs/strip.js", :payload(0)),
    ("misc", :nested_table),
    ("misc/stray.bin", :payload(1)),
  ]
  owners = "team desktop 0\nfeature tabs desktop ui/tabs"
  payloads: List<Text> = ["x".repeat(10), "y".repeat(20)]
  before = spelled_out(1, entries, owners, payloads, alignment: 8)
  after = spelled_out(2, entries, owners, payloads, alignment: 8)
  expected = """
    From build 1 to build 2: 0 bytes

    Team        Old  New  Growth  Budget  Verdict
    (unowned)    36   36       0       0  ok
    desktop      26   26       0       0  ok
    (overhead)   62   62       0
    Total       124  124       0

    Cause       Resources  Growth
    unchanged           2       0
    (overhead)                  0
    Total                       0

    Feature    Team       Share  Removing it saves
    tabs       desktop       26                 40
    (unowned)  (unowned)     36                 36
    """
  with_tool(() => {
    expect run_on(before, after, "compare old new") == printed(expected)
  })
}

test "padding is saved once, and not the header's or an unused payload's" with scenarios {
  entries: List<(Str, EntryValue)> = [
    ("player", :nested_table),
    ("player/play.svg", :payload(0)),
    ("player/resume.svg", :alias("player/play.svg")),
    ("player/start.svg", :payload(0)),
    ("player/label", :string(0)),
  ]
  owners = "team media 0\nfeature player media player"
  payloads: List<Text> = ["p".repeat(9), "jjj"]
  before = spelled_out(1, entries, owners, payloads, ["Play"], alignment: 32)
  after = spelled_out(2, entries, owners, payloads, ["Play"], alignment: 32)
  expected = """
    From build 1 to build 2: 0 bytes

    Team        Old  New  Growth  Budget  Verdict
    media        69   69       0       0  ok
    (overhead)   95   95       0
    Total       164  164       0

    Cause       Resources  Growth
    unchanged           4       0
    (overhead)                  0
    Total                       0

    Feature  Team   Share  Removing it saves
    player   media     69                100
    """
  with_tool(() => {
    expect run_on(before, after, "compare old new") == printed(expected)
  })
}

test "savings have the new release's padding, which is still overhead elsewhere" with scenarios {
  entries: List<(Str, EntryValue)> = [
    ("strip.js", :payload(0)),
    ("emoji", :nested_table),
    ("emoji/grin.png", :payload(1)),
    ("emoji/wink.png", :payload(2)),
  ]
  owners =
    "team desktop 100\nteam media 100\nfeature tabs desktop strip.js\nfeature emoji media emoji"
  payloads: List<Text> = ["s".repeat(60), "ggggg", "wwwwww"]
  before = spelled_out(1, entries, owners, payloads)
  after = spelled_out(2, entries, owners, payloads, alignment: 64)
  compared = """
    From build 1 to build 2: +149 bytes

    Team        Old  New  Growth  Budget  Verdict
    desktop      76   76       0     100  ok
    media        43   43       0     100  ok
    (overhead)   36  185    +149
    Total       155  304    +149

    Cause       Resources  Growth
    unchanged           3       0
    (overhead)               +149
    Total                    +149

    (overhead): +149
      +149  padding

    Feature  Team     Share  Removing it saves
    emoji    media       43                164
    tabs     desktop     76                 76
    """
  billed = """
    From build 1 to build 2: +149 bytes

    Team        Growth  Billed  Budget  Verdict
    desktop          0       0     100  ok
    media            0       0     100  ok
    (overhead)    +149    +149
    Total         +149    +149
    """
  with_tool(() => {
    expect run_on(before, after, "compare old new") == printed(compared)
    expect run_command("bill old new") == printed(billed)
  })
}
