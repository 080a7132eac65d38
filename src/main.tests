// These tests run the real main on a simulated machine.
import random
import server/scenarios {
  CommandResult, check_all_or_nothing, check_concurrent, read_file, run_command, start_command,
  write_file,
}
import ./fixtures { small_release, spelled_out, two_teams }
import ./model
import ./plans { EntryValue }
import ./scenes { printed, printed_map, refusal, run_on, tables_in, with_tool, write_release }

test "map lists every byte and who pays for it" with scenarios {
  with_tool(() => {
    write_release("r", small_release())
    expected = """
      offset size kind share team feature resource
      0 24 header 24 (overhead) - -
      24 8 padding 8 (overhead) - -
      32 21 payload 11 art brand logo
      32 21 payload 10 ui tabs icon
      53 11 padding 11 (overhead) - -
      64 6 string 6 (unowned) (unowned) ok
      70 12 entry 6 art brand logo
      70 12 entry 6 ui tabs icon
      82 12 entry 12 art brand logo
      94 12 entry 12 (unowned) (unowned) ok
      """
    expect run_command("map r") == printed_map(expected)
  })
}

test "map prints what the model does, for any release" (seed: u64) with scenarios {
  plan = plans.draw(seed)
  with_tool(() => {
    write_release("r", plan.files())
    expect run_command("map r")
      == CommandResult { stdout: model.byte_map(plan), stderr: model.warnings(plan, "r") }
  })
}

test "bad input is refused, with its file and its place" with scenarios {
  with_tool(() => {
    good = small_release()
    expect run_command("map r") == refusal("r/bundle.rsb: no such file or folder")

    write_release("r", release.Files { ..good, bundle: good.bundle[..40] })
    expect run_command("map r") == refusal("r/bundle.rsb: byte 32: the file ends too soon")

    write_release("r", release.Files { ..good, names: "build 1\nicon" })
    expect run_command("map r") == refusal("r/names.txt: line 2: expected `ID NAME`")

    write_release("r", release.Files { ..good, names: good.names.replace("build 1", "build 2") })
    expect run_command("map r")
      == refusal("r/names.txt: it's for build 2, but the bundle is build 1")

    write_release("r", release.Files { ..good, names: good.names.replace("logo", "icon") })
    expect run_command("map r") == refusal("r/names.txt: two ids have the path icon")

    write_release("r", release.Files { ..good, owners: "feature tabs ui" })
    expect run_command("map r")
      == refusal("r/owners.txt: line 1: team ui hasn't been declared: no team is declared above it")

    write_release("r", release.Files { ..good, owners: "team art 0\nfeature tabs ui" })
    expect run_command("map r") == refusal("r/owners.txt: line 2: team ui hasn't been declared")
  })
}

test "compare prints nothing if either release is bad" with scenarios {
  with_tool(() => {
    good = small_release()
    write_release("good", good)
    write_release("bad", release.Files { ..good, names: "build 1" })
    outcome = run_command(each("compare good bad", "compare bad good"))
    expect outcome.exit_code == 2 and outcome.stdout.is_empty()
    expect outcome.stderr.starts_with("accountant: bad/names.txt: id ")
    expect outcome.stderr.ends_with(" has no name\n")
  })
}

test "a list with no team never gives an answer" with scenarios {
  owners = each("", "\n \t\r\n", "# Who owns what\n\n", "# team ui 0", "feature tabs ui icon")
  with_tool(() => {
    write_release("good", small_release())
    write_release("r", release.Files { ..small_release(), owners })
    for command in ["map r", "compare good r", "compare r good", "bill good r", "bill r good"] {
      outcome = run_command(command)
      expect outcome.exit_code == 2 and outcome.stdout.is_empty()
      expect outcome.stderr.starts_with("accountant: r/owners.txt: ")
      expect outcome.stderr.contains("no team is declared")
    }
  })
}

test "an owned path that isn't in the bundle gets a warning" with scenarios {
  with_tool(() => {
    write_release("r", release.Files { ..small_release(), owners: "team a 0\nfeature b a icno" })
    outcome = run_command("map r")
    expect outcome.exit_code == 0
    expect outcome.stderr == "accountant: r/owners.txt: warning: icno isn't in the bundle\n"
  })
}

test "a reader that goes away ends the tool with 141" with scenarios {
  with_tool(() => {
    write_release("r", small_release())
    process = start_command("map r")
    process.close_output()
    expect process.wait_for_exit(1m) == 141
  })
}

test "sample creates two releases" with scenarios {
  with_tool(() => {
    expect run_command("sample demo --seed 5 --extra 20") == CommandResult {}
    expect run_command("map demo/old").stdout.contains("coupons/finder.js")
    expect run_command("map demo/new").stdout.contains("media/captions/model.bin")
  })
}

test "sample never replaces a real release" with scenarios {
  with_tool(() => {
    write_release("real/old", small_release())
    expect run_command("sample real").exit_code == 3
    expect read_file("real/old/names.txt") == small_release().names
    expect read_file("real/new/names.txt") is none
  })
}

test "whatever fails, a sample is whole or missing" with scenarios {
  set_time_limit(120s)
  with_tool(() => check_all_or_nothing("sample demo", reads: ["map demo/old", "map demo/new"]))
}

test "two commands at once act as if one ran after the other" with scenarios {
  other = each("sample demo --seed 1", "compare demo/old demo/new")
  with_tool(() => check_concurrent("sample demo", other, busy: ["it's busy"]))
}

const sample_report: [u8] = embed "../test/sample-report.txt"

test "compare explains the sample's growth, and exits with 1 as a team is over" with scenarios {
  with_tool(() => {
    _ = run_command("sample demo")
    expect run_command("compare demo/old demo/new")
      == CommandResult { exit_code: 1, stdout: sample_report.utf8_lossy() }
  })
}

test "other ids give the same report, apart from the build numbers" with scenarios {
  with_tool(() => {
    _ = run_command("sample demo --seed {each(1, 2, 65535)}")
    expect run_command("compare demo/old demo/new").stdout.cut('\n').1
      == sample_report.utf8_lossy().cut('\n').1
  })
}

test "the changes that --top leaves out still count" with scenarios {
  with_tool(() => {
    _ = run_command("sample demo")
    expected = """
      media: +224,712
        +120,016  added  media/captions/model.bin (120,000 bytes)
        +104,696  other  4 changes that --all would list
      """
    expect run_command("compare demo/old demo/new --top 1").stdout.contains(expected)
    expect run_command("compare demo/old demo/new --top 1 --all").stdout.bytes == sample_report
  })
}

test "the new release's budgets decide the exit code" with scenarios {
  entries: List<(Str, EntryValue)> = [("tabs", :nested_table), ("tabs/icon", :payload(0))]
  before = spelled_out(1, entries, "team ui 9\nfeature tabs ui tabs", ["x".repeat(46)], [], 16)
  after = spelled_out(1, entries, "team ui 10\nfeature tabs ui tabs", ["x".repeat(56)], [], 16)
  with_tool(() => {
    expect run_on(before, after, "compare old new").exit_code == 0

    write_file("old/owners.txt", "team ui 10\nfeature tabs ui tabs")
    write_file("new/owners.txt", "team ui 9\nfeature tabs ui tabs")
    expect run_command("compare old new").exit_code == 1
    expect run_command("compare old gone") == refusal("gone/bundle.rsb: no such file or folder")
  })
}

fn expect_the_models_report(before: plans.Plan, after: plans.Plan, top: Size) {
  outcome = run_on(before.files(), after.files(), "compare old new --top {top}")
  expect tables_in(outcome.stdout) == model.report(before, after, top)
  expect outcome.exit_code == model.exit_code(before, after)
  expect outcome.stderr == model.warnings(before, "old") + model.warnings(after, "new")
}

test "compare prints what the model does" (first: u64, second: u64, top: u8) with scenarios {
  with_tool(() => expect_the_models_report(plans.draw(first), plans.draw(second), top))
}

test "compare follows a change of owners" (first: u64, second: u64) with scenarios {
  before = plans.draw(first)
  after = before.with_owners_of(plans.draw(second))
  with_tool(() => expect_the_models_report(before, after, 100))
}

test "a list whose lines end in CR alone isn't taken for one long comment" with scenarios {
  with_tool(() => {
    good = small_release()
    owners = "# Who owns what\n{good.owners}".replace("\n", "\r")
    write_release("r", release.Files { ..good, owners })
    expect run_command("compare r r")
      == refusal("r/owners.txt: line 1: there's a control character")
  })
}

test "a path, team or feature may have 1,024 bytes, and no more" with scenarios {
  with_tool(() => {
    top = "t".repeat(1022)
    longest = "{top}/a"
    owners = "team {longest} 0\nfeature {longest} {longest} {longest}"
    write_release("r", spelled_out(1, [(top, :nested_table), (longest, :payload(0))], owners, [""]))
    expect run_command("map r").stdout.ends_with("\t{longest}\t{longest}\t{longest}\n")

    for line in ["team {longest}b 0", "feature {longest}b ui"] {
      write_file("r/owners.txt", "team ui 0\n{line}")
      expect run_command("map r")
        == refusal("r/owners.txt: line 2: a name is longer than 1,024 bytes")
    }

    too_long = spelled_out(1, [(top, :nested_table), (longest + "b", :payload(0))], two_teams, [""])
    write_release("r", too_long)
    outcome = run_command("map r")
    expect outcome.exit_code == 2 and outcome.stdout.is_empty()
    expect outcome.stderr.starts_with("accountant: r/names.txt: the path of id ")
    expect outcome.stderr.ends_with(" is longer than 1,024 bytes\n")
  })
}

// Its bundle has the ids 1, 2 and 3.
fn release_named_by(build: u32, names: Str, payloads: [Text] = ["abcdef"]) -> release.Files {
  files = spelled_out(
    build,
    [("tabs", :nested_table), ("tabs/strip.js", :payload(0)), ("play", :string(0))],
    "team desktop 0\nteam media 0\nfeature tabs desktop tabs\nfeature player media play\n",
    payloads,
    ["Play"],
  )

  release.Files { ..files, names: "build {build}\n{names}" }
}

const right_names = "1 tabs\n2 strip.js\n3 play\n"

test "another sample's name list is refused, though it has the same build number" with scenarios {
  with_tool(() => {
    _ = run_command("sample plain")
    _ = run_command("sample larger --extra 100")
    write_file("plain/new/names.txt", read_file("larger/new/names.txt") else panic("it was made"))
    outcome = run_command("compare plain/old plain/new")
    expect outcome.exit_code == 2 and outcome.stdout.is_empty()
    expect outcome.stderr.starts_with("accountant: plain/new/names.txt: id ")
    expect outcome.stderr.ends_with(" isn't in the bundle\n")
  })
}

test "a name list is refused for the lowest id that its bundle doesn't have" with scenarios {
  with_tool(() => {
    write_release("old", release_named_by(7, right_names))
    write_release("new", release_named_by(8, "100 pause\n1 tabs\n3 strip.js\n2 play\n40 stop\n"))
    for command in ["compare old new", "bill old new"] {
      expect run_command(command) == refusal("new/names.txt: id 40 isn't in the bundle")
    }

    write_release("old", release_named_by(7, right_names + "0 gone\n"))
    expect run_command(each("map old", "compare old new", "bill old new"))
      == refusal("old/names.txt: id 0 isn't in the bundle")
  })
}

test "an extra id doesn't hide another fault, even in the other release" with scenarios {
  with_tool(() => {
    write_release("extra", release_named_by(7, right_names + "0 gone\n"))
    write_release("unnamed", release_named_by(6, "0 gone\n1 tabs\n2 strip.js\n"))
    write_release("twice", release_named_by(6, "0 gone\n1 tabs\n2 strip.js\n3 tabs\n"))
    write_release("teamless", release.Files { ..release_named_by(7, right_names), owners: "" })
    write_release("good", release_named_by(7, right_names))
    (bad, message) = each(
      ("unnamed", "unnamed/names.txt: id 3 has no name"),
      ("twice", "twice/names.txt: two ids have the path tabs"),
      ("teamless", "teamless/owners.txt: no team is declared"),
      ("missing", "missing/bundle.rsb: no such file or folder"),
    )

    for folders in ["{bad} good", "{bad} extra", "extra {bad}"] {
      expect run_command("compare {folders}") == refusal(message)
      expect run_command("bill {folders}") == refusal(message)
    }
  })
}

test "a comment, an unused payload or a stale path isn't an extra id" with scenarios {
  with_tool(() => {
    files = release_named_by(7, right_names + "# 40 stop\n", ["abcdef", "zz"])
    write_release("r", release.Files {
      ..files,
      owners: files.owners + "feature player media pause",
    })

    expected = """
      offset size kind share team feature resource
      0 24 header 24 (overhead) - -
      24 10 payload 10 desktop tabs tabs/strip.js
      34 6 payload 6 (overhead) - -
      40 8 string 8 media player play
      48 12 table 12 (overhead) - -
      60 12 entry 12 desktop tabs tabs/strip.js
      72 12 entry 12 media player play
      """
    expect run_command("map r") == CommandResult {
      ..printed_map(expected),
      stderr: "accountant: r/owners.txt: warning: pause isn't in the bundle\n",
    }
  })
}

test "only a list of exactly the bundle's ids gives a report or a map" (
  seed: u64,
  dropped: List<u8>,
  added: List<u32>,
) with scenarios {
  plan = plans.draw(seed)
  ids = plan.entries.map(entry => entry.id)
  unnamed = ids.filter(id => dropped.any(each => each == id))
  extra = Set.of(added).keys().filter(id => not ids.has(id))

  var names = "build {plan.build}\n"
  for id in extra + ids {
    if not unnamed.has(id) { names.add("{id} name{id}\n") }
  }

  with_tool(() => {
    write_release("good", plan.files())
    write_release("r", release.Files { ..plan.files(), names })
    for command in ["map r", "compare good r", "compare r good", "bill good r", "bill r good"] {
      outcome = run_command(command)
      is_refused = not unnamed.is_empty() or not extra.is_empty()
      expect (outcome.exit_code == 2) == is_refused and outcome.stdout.is_empty() == is_refused
      if not unnamed.is_empty() {
        expect unnamed.any(id => outcome.stderr.ends_with(" r/names.txt: id {id} has no name\n"))
      } else if extra.min() is some(id) {
        expect outcome.stderr.ends_with(" r/names.txt: id {id} isn't in the bundle\n")
      }
    }
  })
}

test "renaming a feature leaves the odd bytes with its team" with scenarios {
  entries: List<(Str, EntryValue)> = [
    ("a", :nested_table),
    ("a/yes", :string(0)),
    ("a/close", :string(1)),
    ("a/next", :string(2)),
    ("b", :nested_table),
    ("b/yes", :string(0)),
    ("b/close", :string(1)),
    ("b/next", :string(2)),
  ]
  strings: List<Text> = ["Yes", "Close", "Next tab?"]
  owners = "team desktop 0\nteam media 0\nfeature tabs desktop a\nfeature player media b\n"
  before = spelled_out(1, entries, owners, strings: strings)
  after = spelled_out(2, entries, owners.replace("player", "video"), strings: strings)
  with_tool(() => {
    expected = """
      From build 1 to build 2: 0 bytes

      Team        Old  New  Growth  Budget  Verdict
      desktop      52   52       0       0  ok
      media        49   49       0       0  ok
      (overhead)   48   48       0
      Total       149  149       0

      Cause       Resources  Growth
      unchanged           6       0
      (overhead)                  0
      Total                       0

      Feature  Team     Share  Removing it saves
      tabs     desktop     52                 48
      video    media       49                 48
      """
    expect run_on(before, after, "compare old new") == printed(expected)
  })
}

test "odd bytes and the lines of a byte range go by team, and then by feature" with scenarios {
  font = EntryValue.payload(0)
  files = spelled_out(
    3,
    [("v", font), ("w", font), ("x", :alias("v")), ("y", font), ("z", font)],
    """
      team desktop 0
      team media 0
      feature audio media v
      feature tabs desktop w
      feature menus desktop x
      feature zoom desktop y
      """,
    ["0123456789"],
  )

  with_tool(() => {
    write_release("r", files)
    expected = """
      offset size kind share team feature resource
      0 24 header 24 (overhead) - -
      24 14 payload 3 (unowned) (unowned) z
      24 14 payload 3 desktop menus x
      24 14 payload 3 desktop tabs w
      24 14 payload 3 desktop zoom y
      24 14 payload 2 media audio v
      38 12 entry 6 desktop menus x
      38 12 entry 6 media audio v
      50 12 entry 12 desktop tabs w
      62 12 entry 12 desktop menus x
      74 12 entry 12 desktop zoom y
      86 12 entry 12 (unowned) (unowned) z
      """
    expect run_command("map r") == printed_map(expected)
  })
}

test "the last tie between two possible renames goes by team" with scenarios {
  teams = "team desktop 0\nteam media 0\nteam web 20\n"
  before = spelled_out(
    1,
    [("p", :payload(0)), ("q", :payload(1))],
    teams + "feature tabs desktop p\nfeature audio media q\n",
    ["icon", "icon"],
  )

  after = spelled_out(2, [("r", :payload(0))], teams + "feature forms web r\n", ["icon"])
  with_tool(() => {
    expected = """
      From build 1 to build 2: -20 bytes

      Team        Old  New  Growth  Budget  Verdict
      web           0   20     +20      20  ok
      desktop      20    0     -20       0  ok
      media        20    0     -20       0  ok
      (overhead)   24   24       0
      Total        64   44     -20

      Cause        Resources  Growth
      removed              1     -20
      renamed              1       0
      taken over           1     +20
      handed over          1     -20
      unchanged            0       0
      (overhead)                   0
      Total                      -20

      web: +20
        +20  taken over  r (from desktop)
          0  renamed     r (was p)

      desktop: -20
        -20  handed over  p (to web)

      media: -20
        -20  removed  q (4 bytes)

      Feature  Team  Share  Removing it saves
      forms    web      20                 20
      """
    expect run_on(before, after, "compare old new") == printed(expected)
  })
}

fn with_feature_renamed(plan: plans.Plan, feature: Str, name: Str) -> plans.Plan {
  var renamed = copy plan
  if renamed.teams.swap_remove(feature) is some(team) { renamed.teams[name] = team }
  for path, owner in plan.features {
    if owner == feature { renamed.features[path] = name }
  }

  renamed
}

// The table of teams, and the exit code.
fn verdicts(before: plans.Plan, after: plans.Plan) -> (List<Text>, Int) {
  outcome = run_on(before.files(), after.files(), "compare old new")
  (tables_in(outcome.stdout)[1], outcome.exit_code)
}

// One for each place in the order of the drawn features and `(unowned)`.
const unused_names: List<Text> = ["!", "Zoom", "cast", "pdf", "tabs2", "écran"]

test "a feature's new name changes no team's share, growth or verdict" (
  first: u64,
  second: u64,
  choice: u8,
) with scenarios {
  before = plans.draw(first)
  after = plans.draw(second)
  name = unused_names[choice % unused_names.size]
  with_tool(() => {
    expected = verdicts(before, after)
    for feature in plans.feature_names {
      expect verdicts(before, with_feature_renamed(after, feature, name)) == expected
      expect verdicts(with_feature_renamed(before, feature, name), after) == expected
    }
  })
}

test "a team isn't billed when another stops sharing its font" with scenarios {
  owners =
    "team desktop 100\nteam media 100\nfeature tabs desktop tabs\nfeature player media player"
  entries: List<(Str, EntryValue)> = [
    ("tabs", :nested_table),
    ("tabs/sans.woff", :payload(0)),
    ("player", :nested_table),
    ("player/title", :string(0)),
    ("player/sans.woff", :alias("tabs/sans.woff")),
  ]
  before = spelled_out(1, entries, owners, ["F".repeat(1024)], ["Play"])
  after = spelled_out(2, entries[..4], owners, ["F".repeat(1024)], ["Play"])
  expected = """
    From build 1 to build 2: -12 bytes

    Team        Growth  Billed  Budget  Verdict
    desktop       +520       0     100  ok
    media         -532     -12     100  ok
    (overhead)       0       0
    Total          -12     -12

    media: -12
      -12  removed  player/sans.woff
    """
  with_tool(() => {
    expect run_on(before, after, "bill old new") == printed(expected)
  })
}

test "a handover costs nothing, and a feature's changes go to its new team" with scenarios {
  before = spelled_out(
    1,
    [
      ("pdf", :nested_table),
      ("pdf/viewer.js", :payload(0)),
      ("pdf/help.html", :payload(1)),
      ("tabs", :nested_table),
      ("tabs/strip.js", :payload(2)),
      ("coupons.js", :payload(3)),
    ],
    """
      team desktop 0
      team media 0
      feature pdf desktop pdf
      feature tabs desktop tabs
      feature coupons desktop coupons.js
      """,
    ["v".repeat(512), "h".repeat(100), "s".repeat(300), "c".repeat(60)],
  )

  after = spelled_out(
    2,
    [
      ("pdf", :nested_table),
      ("pdf/viewer.js", :payload(0)),
      ("tabs", :nested_table),
      ("tabs/bar.js", :payload(1)),
    ],
    "team shell 0\nteam media 0\nfeature pdf media pdf\nfeature tabs shell tabs",
    ["w".repeat(626), "s".repeat(300)],
  )

  expected = """
    From build 1 to build 2: -78 bytes

    Team        Growth  Billed  Budget  Verdict
    shell         +316       0       0  ok
    media         +642      -2       0  ok
    desktop     -1,036     -76       0  ok
    (overhead)       0       0
    Total          -78     -78

    media: -2
      -116  removed  pdf/help.html
      +114  edited   pdf/viewer.js

    desktop: -76
      -76  removed  coupons.js
    """
  with_tool(() => {
    expect run_on(before, after, "bill old new") == printed(expected)
  })
}

test "a new copy's users are billed for its padding too" with scenarios {
  owners = """
    team desktop 115
    team media 100
    feature tabs desktop tabs
    feature settings desktop settings
    feature player media player
    """
  before = spelled_out(
    1,
    [
      ("tabs", :nested_table),
      ("tabs/strip.js", :payload(0)),
      ("settings", :nested_table),
      ("player", :nested_table),
    ],
    owners,
    ["s".repeat(10)],
    alignment: 64,
  )

  after = spelled_out(
    2,
    [
      ("tabs", :nested_table),
      ("tabs/strip.js", :payload(0)),
      ("tabs/pin.svg", :payload(1)),
      ("settings", :nested_table),
      ("settings/pin.svg", :alias("tabs/pin.svg")),
      ("player", :nested_table),
      ("player/pin.svg", :payload(1)),
      ("player/tack.svg", :payload(1)),
      ("player/dot.svg", :payload(2)),
      ("hello", :string(0)),
    ],
    owners,
    ["t".repeat(20), "p", "q"],
    ["Hi"],
    alignment: 64,
  )

  expected = """
    From build 1 to build 2: +206 bytes

    Team        Growth  Billed  Budget  Verdict
    media          +42    +121     100  OVER by 21
    desktop        +38     +67     115  ok
    (unowned)      +18     +18       0  OVER by 18
    (overhead)    +108       0
    Total         +206    +206

    media: +121
      +76  added  player/dot.svg
      +23  added  player/pin.svg
      +22  added  player/tack.svg

    desktop: +67
      +34  added  settings/pin.svg
      +33  added  tabs/pin.svg

    (unowned): +18
      +18  added  hello
    """
  with_tool(() => {
    expect run_on(before, after, "bill old new") == printed(expected, exit_code: 1)
  })
}

test "the paths decide who pays for a split, and who's credited for a merge" with scenarios {
  owners = """
    team desktop 50
    team media 50
    team security 0
    feature tabs desktop tabs
    feature player media player
    feature keys security keys
    """
  (font, logo, lock) = ("b".repeat(100), "l".repeat(20), "a".repeat(40))
  before = spelled_out(
    1,
    [
      ("tabs", :nested_table),
      ("tabs/font", :payload(0)),
      ("tabs/logo", :payload(1)),
      ("player", :nested_table),
      ("player/font", :payload(0)),
      ("player/logo", :payload(2)),
      ("keys", :nested_table),
      ("keys/lock", :payload(3)),
    ],
    owners,
    [font, logo, logo, lock],
  )

  after = spelled_out(
    2,
    [
      ("tabs", :nested_table),
      ("tabs/font", :payload(1)),
      ("tabs/logo", :payload(3)),
      ("player", :nested_table),
      ("player/font", :payload(2)),
      ("player/logo", :payload(3)),
      ("player/badge", :payload(0)),
      ("keys", :nested_table),
      ("keys/lock", :payload(4)),
    ],
    owners,
    [lock, font, font, logo, lock],
  )

  expected = """
    From build 1 to build 2: +136 bytes

    Team        Growth  Billed  Budget  Verdict
    desktop        +40     +80      50  OVER by 30
    media          +96     +56      50  OVER by 6
    security         0       0       0  ok
    (overhead)       0       0
    Total         +136    +136

    desktop: +80
      +104  copies  tabs/font
       -24  copies  tabs/logo

    media: +56
      +56  added  player/badge
    """
  with_tool(() => {
    expect run_on(before, after, "bill old new") == printed(expected, exit_code: 1)
  })
}

test "a rename whose old path is used again shows just its entries" with scenarios {
  owners = "team desktop 0\nfeature tabs desktop tabs"
  payloads: List<Text> = ["x".repeat(10), "y".repeat(50)]
  before = spelled_out(
    1,
    [("tabs", :nested_table), ("tabs/a", :payload(0)), ("tabs/b", :payload(1))],
    owners,
    payloads,
  )

  after = spelled_out(
    2,
    [("tabs", :nested_table), ("tabs/b", :payload(0)), ("tabs/c", :payload(1))],
    owners,
    payloads,
  )

  expected = """
    From build 1 to build 2: 0 bytes

    Team        Growth  Billed  Budget  Verdict
    desktop          0       0       0  ok
    (overhead)       0       0
    Total            0       0

    desktop: 0
      -12  removed  tabs/a
      +12  added    tabs/c
    """
  with_tool(() => {
    expect run_on(before, after, "bill old new") == printed(expected)
  })
}

test "renames alone bill nobody, though a content is stored three times" with scenarios {
  font = "a".repeat(each(300, 50_000))
  before = spelled_out(
    1,
    [
      ("tabs", :nested_table),
      ("tabs/a", :payload(0)),
      ("tabs/b", :payload(1)),
      ("tabs/c", :payload(1)),
      ("tabs/d", :payload(2)),
      ("video", :nested_table),
      ("video/font", :payload(0)),
    ],
    two_teams,
    [font, font, font],
  )

  after = release.Files { ..before, names: "build 1\n1 tabs\n2 y\n3 w\n4 z\n5 x\n6 video\n7 font" }
  expected = """
    From build 1 to build 1: 0 bytes

    Team        Growth  Billed  Budget  Verdict
    desktop          0       0     100  ok
    media            0       0     100  ok
    (overhead)       0       0
    Total            0       0
    """
  with_tool(() => {
    expect run_on(before, after, "bill old new") == printed(expected)
  })
}

test "a move onto an existing path isn't billed for the copy that moved" with scenarios {
  font = "f".repeat(50_000)
  before = spelled_out(
    1,
    [
      ("tabs", :nested_table),
      ("tabs/font", :payload(0)),
      ("video", :nested_table),
      ("video/font", :payload(1)),
    ],
    two_teams,
    [font, "0123456789"],
  )

  after = spelled_out(
    2,
    [("tabs", :nested_table), ("video", :nested_table), ("video/font", :payload(0))],
    two_teams,
    [font],
  )

  expected = """
    From build 1 to build 2: -26 bytes

    Team         Growth  Billed  Budget  Verdict
    desktop     -50,016     -12     100  ok
    media       +49,990     -14     100  ok
    (overhead)        0       0
    Total           -26     -26

    desktop: -12
      -12  removed  tabs/font

    media: -14
      -14  edited  video/font
    """
  with_tool(() => {
    expect run_on(before, after, "bill old new") == printed(expected)
  })
}

test "a move whose old path is used again isn't billed, and padding goes with its copy"
    with scenarios {
  (font, clip) = ("a".repeat(300), "c".repeat(520))
  before = spelled_out(
    1,
    [
      ("tabs", :nested_table),
      ("tabs/font", :payload(0)),
      ("tabs/a", :payload(2)),
      ("video", :nested_table),
      ("video/font", :payload(1)),
    ],
    two_teams,
    [font, "0123456789", clip],
    alignment: 16,
  )

  after = spelled_out(
    2,
    [
      ("video", :nested_table),
      ("video/font", :payload(0)),
      ("video/a", :payload(1)),
      ("tabs", :nested_table),
      ("tabs/a", :payload(2)),
    ],
    two_teams,
    [font, clip, "new"],
    alignment: 16,
  )

  expected = """
    From build 1 to build 2: 0 bytes

    Team        Growth  Billed  Budget  Verdict
    desktop       -833      +4     100  ok
    media         +826      -4     100  ok
    (overhead)      +7       0
    Total            0       0

    desktop: +4
      +16  edited   tabs/a
      -12  removed  tabs/font

    media: -4
      -16  edited  video/font
      +12  added   video/a
    """
  with_tool(() => {
    expect run_on(before, after, "bill old new") == printed(expected)
  })
}

test "when a content gains or loses a copy, the last path is billed or credited" with scenarios {
  (font, clip) = ("a".repeat(300), "c".repeat(520))
  owners = two_teams.replace("video", "album")
  entries: List<(Str, EntryValue)> = [
    ("tabs", :nested_table),
    ("tabs/a", :payload(0)),
    ("tabs/b", :payload(1)),
    ("tabs/c", :payload(3)),
    ("tabs/d", :payload(5)),
    ("album", :nested_table),
    ("album/b", :payload(2)),
    ("album/c", :payload(4)),
  ]
  before = spelled_out(1, entries, owners, [font, "1", "2", clip, clip, "3"])
  after = spelled_out(2, entries, owners, ["4", font, font, "5", "6", clip])
  expected = """
    From build 1 to build 2: -220 bytes

    Team        Growth  Billed  Budget  Verdict
    media         -220       0     100  ok
    desktop          0    -220     100  ok
    (overhead)       0       0
    Total         -220    -220

    media: 0
      -5  edited  album/b
      +5  edited  album/c

    desktop: -220
      -519  edited  tabs/c
      +299  edited  tabs/b
        +5  edited  tabs/a
        -5  edited  tabs/d
    """
  with_tool(() => {
    expect run_on(before, after, "bill old new") == printed(expected)
  })
}

test "a handover isn't billed when a file's name changes with its content" with scenarios {
  before = spelled_out(
    1,
    [("pdf", :nested_table), ("pdf/v-1a.js", :payload(0))],
    "team desktop 100\nteam media 100\nfeature tabs desktop pdf",
    ["a".repeat(50_000)],
  )

  after = spelled_out(
    2,
    [("pdf", :nested_table), ("pdf/v-2b.js", :payload(0))],
    "team desktop 100\nteam media 100\nfeature tabs desktop\nfeature video media pdf",
    ["b".repeat(50_001)],
  )

  expected = """
    From build 1 to build 2: +1 bytes

    Team         Growth  Billed  Budget  Verdict
    media       +50,017      +1     100  ok
    desktop     -50,016       0     100  ok
    (overhead)        0       0
    Total            +1      +1

    media: +1
      +50,017  added    pdf/v-2b.js
      -50,016  removed  pdf/v-1a.js
    """
  with_tool(() => {
    expect run_on(before, after, "bill old new") == printed(expected)
  })
}

test "a credit goes by the new list's path, unless the old list had a longer one" with scenarios {
  teams = "team desktop 100\nteam media 100\n"
  before = spelled_out(
    1,
    [
      ("pdf", :nested_table),
      ("pdf/v-1a.js", :payload(0)),
      ("tabs", :nested_table),
      ("tabs/help", :nested_table),
      ("tabs/help/1a", :payload(1)),
      ("tabs/clips", :nested_table),
      ("tabs/clips/x", :payload(2)),
      ("tabs/z", :payload(4)),
      ("misc", :nested_table),
      ("misc/1a", :payload(3)),
    ],
    teams + "feature tabs desktop tabs pdf\nfeature clips media tabs/clips\n",
    ["a".repeat(300), "h".repeat(50), "k".repeat(70), "m".repeat(20), "z"],
  )

  after = spelled_out(
    2,
    [
      ("pdf", :nested_table),
      ("pdf/v-2b.js", :payload(0)),
      ("tabs", :nested_table),
      ("tabs/help", :nested_table),
      ("tabs/help/2b", :payload(1)),
      ("tabs/z", :payload(3)),
      ("misc", :nested_table),
      ("misc/2b", :payload(2)),
    ],
    teams + "feature tabs desktop tabs\nfeature video media pdf tabs/help misc\n",
    ["a".repeat(300) + "!", "h".repeat(52), "m".repeat(24), "z"],
  )

  expected = """
    From build 1 to build 2: -91 bytes

    Team        Growth  Billed  Budget  Verdict
    (unowned)      -36       0       0  ok
    desktop       -382       0     100  ok
    media         +339     -79     100  ok
    (overhead)     -12     -12
    Total          -91     -91

    media: -79
      +317  added    pdf/v-2b.js
      -316  removed  pdf/v-1a.js
       -86  removed  tabs/clips/x
       +68  added    tabs/help/2b
       -66  removed  tabs/help/1a
       +40  added    misc/2b
       -36  removed  misc/1a
    """
  with_tool(() => {
    expect run_on(before, after, "bill old new") == printed(expected)
  })
}

test "an empty ownership list doesn't pass the gate" with scenarios {
  entries: List<(Str, EntryValue)> = [
    ("tabs", :nested_table),
    ("tabs/a", :payload(0)),
    ("video", :nested_table),
    ("video/b", :payload(1)),
  ]
  size = each(300, 50_000)
  before = spelled_out(1, entries, two_teams, ["a".repeat(size), "b"])
  after = spelled_out(2, entries, "", ["a", "b".repeat(size)])
  with_tool(() => {
    expect run_on(before, after, "bill old new") == refusal("new/owners.txt: no team is declared")
  })
}

test "a comment doesn't give a path away" with scenarios {
  entries: List<(Str, EntryValue)> = [
    ("tabs", :nested_table),
    ("video", :nested_table),
    ("video/v", :payload(0)),
  ]
  owners = two_teams.replace("desktop tabs", "desktop tabs # not video/v")
  before = spelled_out(1, entries, owners, ["v"])
  after = spelled_out(2, entries, owners, ["v".repeat(50_000)])
  expected = """
    From build 1 to build 2: +49,999 bytes

    Team         Growth   Billed  Budget  Verdict
    media       +49,999  +49,999     100  OVER by 49,899
    desktop           0        0     100  ok
    (overhead)        0        0
    Total       +49,999  +49,999

    media: +49,999
      +49,999  edited  video/v
    """
  with_tool(() => {
    expect run_on(before, after, "bill old new") == printed(expected, exit_code: 1)
  })
}

test "any word of an ownership list may begin a comment, but a name may begin with #"
    with scenarios {
  files = spelled_out(
    1,
    [
      ("tabs", :nested_table),
      ("tabs/a", :payload(0)),
      ("tabs/#1", :payload(1)),
      ("video", :nested_table),
      ("video/v", :payload(2)),
    ],
    """
      team desktop 100 # raised in May
      team media 100\t#5
      feature tabs desktop tabs # not video/v
      feature video media video tabs/#1 #tabs/a
      """,
    ["a", "bb", "ccc"],
  )

  with_tool(() => {
    write_release("r", files)
    expected = """
      offset size kind share team feature resource
      0 24 header 24 (overhead) - -
      24 5 payload 5 desktop tabs tabs/a
      29 6 payload 6 media video tabs/#1
      35 7 payload 7 media video video/v
      42 12 table 12 (overhead) - -
      54 12 entry 12 desktop tabs tabs/a
      66 12 entry 12 media video tabs/#1
      78 12 table 12 (overhead) - -
      90 12 entry 12 media video video/v
      """
    expect run_command("map r") == printed_map(expected)
  })
}

test "the sample's bill is the same whatever its ids" with scenarios {
  expected = """
    From build 4100 to build 4101: +100,086 bytes

    Team           Growth    Billed  Budget  Verdict
    media        +224,712  +120,069  50,000  OVER by 70,069
    devtools       +5,682    +5,690  10,000  ok
    translation       +35       +35   1,000  ok
    security            0         0   5,000  ok
    desktop      -132,443   -27,784  20,000  ok
    (overhead)     +2,100    +2,076
    Total        +100,086  +100,086

    media: +120,069
      +120,028  added  media/captions/model.bin
           +29  added  media/captions/title
           +12  added  media/captions/sans.woff

    devtools: +5,690
      +5,696  edited  inspector/console.js
          -6  edited  inspector/title

    translation: +35
      +23  added  locales/fr/cancel
      +12  added  locales/fr/ok

    desktop: -27,784
      -26,524  removed  coupons/finder.js
       -1,248  edited   ui/tabs/strip.js
          -12  removed  coupons/tag.svg
    """
  with_tool(() => {
    _ = run_command("sample demo")
    expect run_command(each("bill demo/old demo/new --all", "bill demo/old demo/new --top 1 --all"))
      == printed(expected, exit_code: 1)

    _ = run_command("sample other --seed 5")
    expect run_command("bill other/old other/new").stdout.cut('\n').1
      == (expected + "\n").cut('\n').1
  })
}

// The alignment grows, and a payload that's no longer used is left in the bundle.
fn releases_with_more_overhead() -> (release.Files, release.Files) {
  owners = "team media 0\nfeature player media player"
  payloads: List<Text> = ["kkkkk", "g".repeat(100)]
  kept: List<(Str, EntryValue)> = [
    ("player", :nested_table),
    ("player/icon", :payload(0)),
    ("player/title", :string(0)),
  ]
  before = kept + [("player/intro", :payload(1))]
  after = kept + [("player/stop", :string(1))]
  (
    spelled_out(1, before, owners, payloads, ["Play"], 4),
    spelled_out(2, after, owners, payloads, ["Play all", "Stop"], 16),
  )
}

test "--overhead gives the overhead a budget and a verdict" with scenarios {
  expected = """
    From build 1 to build 2: +32 bytes

    Team        Growth  Billed  Budget  Verdict
    media          -92     -92       0  ok
    (overhead)    +124    +124     100  OVER by 24
    Total          +32     +32

    media: -92
      -116  removed  player/intro
       +24  other    2 changes that --all would list
    """
  (before, after) = releases_with_more_overhead()
  with_tool(() => {
    expect run_on(before, after, "bill old new --top 1 --overhead 100")
      == printed(expected, exit_code: 1)
  })
}

test "the overhead may be billed exactly its budget, which is 0 or more" with scenarios {
  (command, exit_code) = each(
    ("bill old new", 0),
    ("bill old new --overhead 124", 0),
    ("bill old new --overhead 123", 1),
    ("bill old new --overhead 0", 1),
    ("bill old old --overhead 0", 0),
    ("bill old new --overhead {Int.max_value()}", 0),
    ("bill old new --overhead -1", 2),
    ("bill old new --overhead many", 2),
    ("compare old new --overhead 124", 2),
  )

  (before, after) = releases_with_more_overhead()
  with_tool(() => {
    outcome = run_on(before, after, command)
    expect outcome.exit_code == exit_code and outcome.stdout.is_empty() == (exit_code == 2)
  })
}

fn expect_the_models_bill(before: plans.Plan, after: plans.Plan, top: Size, overhead: Int?) {
  option = if overhead is some(budget) { " --overhead {budget}" } else { "" }
  outcome = run_on(before.files(), after.files(), "bill old new --top {top}{option}")
  expected = model.bill(before, after, top, overhead)
  expect tables_in(outcome.stdout) == expected
  expect outcome.exit_code == if expected[1].any(row => row.contains(" OVER ")) { 1 } else { 0 }
  expect outcome.stderr == model.warnings(before, "old") + model.warnings(after, "new")
}

test "bill prints what the model does" (first: u64, second: u64, top: u8, overhead: u8?)
    with scenarios {
  budget = overhead.map(bytes => Int(bytes))
  with_tool(() => expect_the_models_bill(plans.draw(first), plans.draw(second), top, budget))
}

// Stores each payload and string twice, and points each resource at either copy.
fn with_copies_dealt(plan: plans.Plan, seed: u64) -> plans.Plan {
  var rng = random.new(seed), dealt = copy plan
  dealt.payloads += plan.payloads
  dealt.strings += plan.strings
  for edit entry in dealt.entries {
    if rng.below(2) == 0 { continue }
    if entry.value is :payload(position) { entry.value = :payload(position + plan.payloads.size) }
    if entry.value is :string(position) { entry.value = :string(position + plan.strings.size) }
  }

  dealt
}

test "bill follows splits and merges" (seed: u64, first: u64, second: u64) with scenarios {
  before = with_copies_dealt(plans.draw(seed), first)
  after = with_copies_dealt(plans.draw(seed), second)
  with_tool(() => expect_the_models_bill(before, after, 100, none))
}

test "whoever stays is never billed, whatever their ids, owners, padding and sharers" (
  first: u64,
  second: u64,
  leaving: u16,
) with scenarios {
  before = plans.draw(first)
  other = plans.draw(second)
  var after = plans.Plan {
    ..other,
    payloads: before.payloads,
    strings: before.strings,
    entries: [],
  }

  var gone = Set<Text>()
  for at, entry in before.entries {
    is_target = before.entries.any(each => each.value == :alias(entry.path))
    if entry.value != :nested_table and not is_target and ((leaving >> at) & 1) == 1 {
      _ = gone.add(entry.path)
    } else {
      after.entries.push(plans.Entry { ..entry, id: ~entry.id })
    }
  }

  with_tool(() => {
    write_release("old", before.files())
    write_release("new", after.files())
    for (folders, cause) in [("old new", "removed"), ("new old", "added")] {
      sections = tables_in(run_command("bill {folders} --all").stdout)[2..]
      lines = sections.flat_map(section => section[1..].map(line => copy (line.cut(' ').1 else "")))
      expect lines.sorted() == gone.map(path => "{cause} {path}").sorted()
    }
  })
}

test "nobody is billed when resources trade their copies" (seed: u64, deal: u64) with scenarios {
  before = with_copies_dealt(plans.draw(seed), deal)
  var rng = random.new(deal), after = copy before
  var values = before.entries.map(entry => copy entry.value).filter(is_stored)
  rng.shuffle(edit values)
  for edit entry in after.entries {
    if is_stored(entry.value) {
      entry.value = values.pop() else panic("there's one for each")
    }
  }

  with_tool(() => {
    outcome = run_on(before.files(), after.files(), "bill old new --overhead 0")

    // There's a headline and the table of teams, and no team has a section.
    expect outcome.exit_code == 0 and tables_in(outcome.stdout).size == 2
  })
}

fn is_stored(value: EntryValue) -> Bool { value is :payload(_) | :string(_) }

// Gives each resource a payload of its own that holds the hash. The hash also goes in its name,
// unless that's one of the `fixed` paths.
fn with_hashed_files(plan: plans.Plan, hash: Str, fixed: [Text]) -> plans.Plan {
  var hashed = plans.Plan { ..plan, alignment: 1, payloads: [], strings: [] }
  for edit entry in hashed.entries {
    if entry.value == :nested_table { continue }
    entry.value = :payload(hashed.payloads.size)
    hashed.payloads.push("{entry.path} {hash}")
    if not fixed.has(entry.path) { entry.path.add("-{hash}") }
  }

  hashed
}

test "files that are replaced at the same size cost no team, whoever takes their paths over" (
  first: u64,
  second: u64,
) with scenarios {
  before = plans.draw(first)
  var after = before.with_owners_of(plans.draw(second))

  // A handover that only drops a listed path isn't seen, so each of those gets an heir.
  after.budgets["web"] = 0
  after.teams["heir"] = "web"
  for path, _ in before.features { _ = after.features.get_or_insert(path, "heir") }

  listed = after.features.keys()
  old_files = with_hashed_files(before, "1a", listed).files()
  new_files = with_hashed_files(after, "2b", listed).files()
  with_tool(() => {
    rows = tables_in(run_on(old_files, new_files, "bill old new").stdout)[1][1..]
    expect rows.filter(row => row.words().get(2) != "0") == []
  })
}

// Words that would mean something outside a comment.
const comment_words: List<Text> = ["#", "team", "feature", "media", "7", "ui/b", "ui2", "(", "é"]

// Ends some of the lines with a comment, and puts others between them.
fn with_comments(list: Str, seed: u64) -> Text {
  var rng = random.new(seed), commented = ""
  for line in list.lines() {
    commented.add(line)
    for _ in 0..rng.below(3) {
      commented.add([" #", "\t#", " # ", "\n#", "\r\n #"][rng.below(5)])
      for _ in 0..rng.below(4) {
        commented.add("{comment_words[rng.below(comment_words.size)]} ")
      }
    }

    commented.add("\n")
  }

  commented
}

test "comments in the ownership lists change no answer" (first: u64, second: u64, seed: u64)
    with scenarios {
  (before, after) = (plans.draw(first).files(), plans.draw(second).files())
  commands = ["map new", "compare old new --all", "bill old new --all"]
  with_tool(() => {
    write_release("old", before)
    write_release("new", after)
    plain = commands.map(command => run_command(command))
    write_file("old/owners.txt", with_comments(before.owners, seed))
    write_file("new/owners.txt", with_comments(after.owners, ~seed))
    expect commands.map(command => run_command(command)) == plain
  })
}

test "a saved payload counts with its padding, and that orders the features" with scenarios {
  entries: List<(Str, EntryValue)> = [
    ("a.png", :payload(0)),
    ("b.png", :payload(1)),
    ("c.png", :payload(2)),
  ]
  owners =
    "team desktop 0\nfeature a desktop a.png\nfeature b desktop b.png\nfeature c desktop c.png"
  payloads: List<Text> = ["a".repeat(5), "b".repeat(12), "c".repeat(13)]
  before = spelled_out(1, entries, owners, payloads, alignment: 16)
  after = spelled_out(2, entries, owners, payloads, alignment: 16)
  expected = """
    From build 1 to build 2: 0 bytes

    Team        Old  New  Growth  Budget  Verdict
    desktop      78   78       0       0  ok
    (overhead)   54   54       0
    Total       132  132       0

    Cause       Resources  Growth
    unchanged           3       0
    (overhead)                  0
    Total                       0

    Feature  Team     Share  Removing it saves
    c        desktop     29                 44
    a        desktop     21                 28
    b        desktop     28                 28
    """
  with_tool(() => {
    expect run_on(before, after, "compare old new") == printed(expected)
  })
}

test "a feature saves the tables nested in its own, even an empty one" with scenarios {
  entries: List<(Str, EntryValue)> = [
    ("emoji", :nested_table),
    ("emoji/faces", :nested_table),
    ("emoji/faces/grin.png", :payload(0)),
    ("emoji/faces/wink.png", :payload(1)),
    ("emoji/flags", :nested_table),
    ("emoji/title", :string(0)),
    ("strip.js", :payload(2)),
  ]
  owners = "team desktop 0\nteam media 0\nfeature emoji media emoji\nfeature tabs desktop strip.js"
  payloads: List<Text> = ["x".repeat(10), "y".repeat(20), "z".repeat(30)]
  before = spelled_out(1, entries, owners, payloads, ["Emoji"])
  after = spelled_out(2, entries, owners, payloads, ["Emoji"])
  expected = """
    From build 1 to build 2: 0 bytes

    Team        Old  New  Growth  Budget  Verdict
    desktop      46   46       0       0  ok
    media        83   83       0       0  ok
    (overhead)   60   60       0
    Total       189  189       0

    Cause       Resources  Growth
    unchanged           4       0
    (overhead)                  0
    Total                       0

    Feature  Team     Share  Removing it saves
    emoji    media       83                119
    tabs     desktop     46                 46
    """
  with_tool(() => {
    expect run_on(before, after, "compare old new") == printed(expected)
  })
}

test "a table that another feature still needs is saved by no row" with scenarios {
  entries: List<(Str, EntryValue)> = [
    ("ui", :nested_table),
    ("ui/x", :payload(0)),
    ("ui/tabs", :nested_table),
    ("ui/tabs/y", :payload(1)),
    ("menu", :nested_table),
    ("menu/z", :payload(2)),
  ]
  owners = "team desktop 100\nfeature shell desktop ui menu\nfeature tabs desktop ui/tabs"
  payloads: List<Text> = ["a", "bb", "ccc"]
  before = spelled_out(1, entries, owners, payloads)
  after = spelled_out(2, entries, owners, payloads)
  expected = """
    From build 1 to build 2: 0 bytes

    Team        Old  New  Growth  Budget  Verdict
    desktop      54   54       0     100  ok
    (overhead)   60   60       0
    Total       114  114       0

    Cause       Resources  Growth
    unchanged           3       0
    (overhead)                  0
    Total                       0

    Feature  Team     Share  Removing it saves
    shell    desktop     36                 48
    tabs     desktop     18                 30
    """
  with_tool(() => {
    expect run_on(before, after, "compare old new") == printed(expected)
  })
}

test "a table that nobody owns is saved by no row" with scenarios {
  entries: List<(Str, EntryValue)> = [
    ("ui", :nested_table),
    ("ui/tabs", :nested_table),
    ("ui/tabs/strip.js", :payload(0)),
    ("misc", :nested_table),
    ("misc/stray.bin", :payload(1)),
  ]
  owners = "team desktop 0\nfeature tabs desktop ui/tabs"
  payloads: List<Text> = ["x".repeat(10), "y".repeat(20)]
  before = spelled_out(1, entries, owners, payloads, alignment: 8)
  after = spelled_out(2, entries, owners, payloads, alignment: 8)
  expected = """
    From build 1 to build 2: 0 bytes

    Team        Old  New  Growth  Budget  Verdict
    (unowned)    36   36       0       0  ok
    desktop      26   26       0       0  ok
    (overhead)   62   62       0
    Total       124  124       0

    Cause       Resources  Growth
    unchanged           2       0
    (overhead)                  0
    Total                       0

    Feature    Team       Share  Removing it saves
    tabs       desktop       26                 40
    (unowned)  (unowned)     36                 36
    """
  with_tool(() => {
    expect run_on(before, after, "compare old new") == printed(expected)
  })
}

test "padding is saved once, and not the header's or an unused payload's" with scenarios {
  entries: List<(Str, EntryValue)> = [
    ("player", :nested_table),
    ("player/play.svg", :payload(0)),
    ("player/resume.svg", :alias("player/play.svg")),
    ("player/start.svg", :payload(0)),
    ("player/label", :string(0)),
  ]
  owners = "team media 0\nfeature player media player"
  payloads: List<Text> = ["p".repeat(9), "jjj"]
  before = spelled_out(1, entries, owners, payloads, ["Play"], alignment: 32)
  after = spelled_out(2, entries, owners, payloads, ["Play"], alignment: 32)
  expected = """
    From build 1 to build 2: 0 bytes

    Team        Old  New  Growth  Budget  Verdict
    media        69   69       0       0  ok
    (overhead)   95   95       0
    Total       164  164       0

    Cause       Resources  Growth
    unchanged           4       0
    (overhead)                  0
    Total                       0

    Feature  Team   Share  Removing it saves
    player   media     69                100
    """
  with_tool(() => {
    expect run_on(before, after, "compare old new") == printed(expected)
  })
}

test "savings have the new release's padding, which is still overhead elsewhere" with scenarios {
  entries: List<(Str, EntryValue)> = [
    ("strip.js", :payload(0)),
    ("emoji", :nested_table),
    ("emoji/grin.png", :payload(1)),
    ("emoji/wink.png", :payload(2)),
  ]
  owners =
    "team desktop 100\nteam media 100\nfeature tabs desktop strip.js\nfeature emoji media emoji"
  payloads: List<Text> = ["s".repeat(60), "ggggg", "wwwwww"]
  before = spelled_out(1, entries, owners, payloads)
  after = spelled_out(2, entries, owners, payloads, alignment: 64)
  compared = """
    From build 1 to build 2: +149 bytes

    Team        Old  New  Growth  Budget  Verdict
    desktop      76   76       0     100  ok
    media        43   43       0     100  ok
    (overhead)   36  185    +149
    Total       155  304    +149

    Cause       Resources  Growth
    unchanged           3       0
    (overhead)               +149
    Total                    +149

    (overhead): +149
      +149  padding

    Feature  Team     Share  Removing it saves
    emoji    media       43                164
    tabs     desktop     76                 76
    """
  billed = """
    From build 1 to build 2: +149 bytes

    Team        Growth  Billed  Budget  Verdict
    desktop          0       0     100  ok
    media            0       0     100  ok
    (overhead)    +149    +149
    Total         +149    +149
    """
  with_tool(() => {
    expect run_on(before, after, "compare old new") == printed(compared)
    expect run_command("bill old new") == printed(billed)
  })
}
