import random
import server/scenarios { run_command }
import ./fixtures { pair_of, payload, small_update, spelled_out, two_teams }
import ./model
import ./plans { EntryValue }
import ./release { Files }
import ./scenes { printed, run_on, tables_in, with_tool, write_release }

fn Bill.lines(self) -> List<Text> {
  @teams.values().flat_map(team => {
    team.items.map(line => "{line.team} {line.bytes} {line.cause.name} {line.path}")
  })
}

test "a team may be billed exactly its budget of 100, and no more" {
  expect pair_of([], [("tabs/title", :string("x".repeat(84)))]).bill().is_within_budgets()
  expect not pair_of([], [("tabs/title", :string("x".repeat(85)))]).bill().is_within_budgets()
}

test "an alias pays for its own entry, and nothing for a copy that was there" {
  font = ("tabs/font", payload(1000))
  expect pair_of([font], [font, ("video/font", :alias("tabs/font"))]).bill().lines()
    == ["media 12 added video/font"]
}

test "an edit that fits in the padding has no line" {
  billed = pair_of([("tabs/icon", payload(17))], [("tabs/icon", payload(32))]).bill()
  expect billed.lines().is_empty() and billed.overhead == 0
  expect billed.teams["desktop"].growth() == 15
}

test "those who still use an edited copy pay for all of it" {
  font = payload(1024)
  billed =
    pair_of([("tabs/font", font), ("video/font", font)], [("tabs/font", payload(1024, 'y'))]).bill()
  expect billed.lines() == ["desktop 512 edited tabs/font", "media -524 removed video/font"]
}

test "a removed resource's credit follows its path, or else its feature" {
  (listing, team) = each(
    ("feature tabs media tabs", "media"),
    ("feature tabs media", "media"),
    ("feature strip media tabs", "media"),
    ("feature strip media tabs/icon", "media"),
    ("feature strip media tab tabs/ tabs/ico tabs/icon/x icon", "desktop"),
    ("team web 0\nfeature tabs web\nfeature strip media tabs", "media"),
    ("team web 0\nfeature tabs media tabs\nfeature strip web tabs/icon", "web"),
    ("", "desktop"),
  )

  expect pair_of([("tabs/icon", payload(16))], [], "team media 0\n{listing}").bill().lines()
    == ["{team} -28 removed tabs/icon"]
}

test "a removed resource that nobody owned is credited to nobody, unless it's listed now" {
  (path, team) = each(("video", "(unowned)"), ("stray", "media"))
  expect pair_of([("stray", payload(16))], [], "team media 0\nfeature video media {path}")
      .bill()
      .lines()
    == ["{team} -28 removed stray"]
}

test "a rename whose old path is used again only pays for its entry" {
  (first, second) = (payload(16), payload(48))
  billed =
    pair_of([("tabs/a", first), ("tabs/b", second)], [("tabs/b", first), ("tabs/c", second)]).bill()
  expect billed.lines() == ["desktop 12 added tabs/c", "desktop -12 removed tabs/a"]
}

// The rest run the command. First, what a bill looks like, and its options.

test "the sample's bill is the same whatever its ids" with scenarios {
  expected = """
    From build 4100 to build 4101: +100,086 bytes

    Team           Growth    Billed  Budget  Verdict
    media        +224,712  +120,069  50,000  OVER by 70,069
    devtools       +5,682    +5,690  10,000  ok
    translation       +35       +35   1,000  ok
    security            0         0   5,000  ok
    desktop      -132,443   -27,784  20,000  ok
    (overhead)     +2,100    +2,076
    Total        +100,086  +100,086

    media: +120,069
      +120,028  added  media/captions/model.bin
           +29  added  media/captions/title
           +12  added  media/captions/sans.woff

    devtools: +5,690
      +5,696  edited  inspector/console.js
          -6  edited  inspector/title

    translation: +35
      +23  added  locales/fr/cancel
      +12  added  locales/fr/ok

    desktop: -27,784
      -26,524  removed  coupons/finder.js
       -1,248  edited   ui/tabs/strip.js
          -12  removed  coupons/tag.svg
    """
  with_tool(() => {
    _ = run_command("sample demo")
    expect run_command(each("bill demo/old demo/new --all", "bill demo/old demo/new --top 1 --all"))
      == printed(expected, exit_code: 1)

    _ = run_command("sample other --seed 5")
    expect run_command("bill other/old other/new").stdout.cut('\n').1
      == (expected + "\n").cut('\n').1
  })
}

test "--top 0 leaves one line for all of a team's changes" with scenarios {
  (before, after) = small_update()
  expected = """
    From build 1 to build 2: +44 bytes

    Team        Growth  Billed  Budget  Verdict
    desktop       +187     +32     100  ok
    media         -166      -8     100  ok
    (overhead)     +23     +20
    Total          +44     +44

    desktop: +32
      +32  other  2 changes that --all would list

    media: -8
      -8  other  2 changes that --all would list
    """
  with_tool(() => {
    expect run_on(before, after, "bill old new --top 0") == printed(expected)
  })
}

// The alignment grows, and a payload that's no longer used is left in the bundle.
fn releases_with_more_overhead() -> (Files, Files) {
  owners = "team media 0\nfeature player media player"
  payloads: List<Text> = ["kkkkk", "g".repeat(100)]
  kept: List<(Str, EntryValue)> = [
    ("player", :nested_table),
    ("player/icon", :payload(0)),
    ("player/title", :string(0)),
  ]
  before = kept + [("player/intro", :payload(1))]
  after = kept + [("player/stop", :string(1))]
  (
    spelled_out(1, before, owners, payloads, ["Play"], 4),
    spelled_out(2, after, owners, payloads, ["Play all", "Stop"], 16),
  )
}

test "--overhead gives the overhead a budget and a verdict" with scenarios {
  expected = """
    From build 1 to build 2: +32 bytes

    Team        Growth  Billed  Budget  Verdict
    media          -92     -92       0  ok
    (overhead)    +124    +124     100  OVER by 24
    Total          +32     +32

    media: -92
      -116  removed  player/intro
       +24  other    2 changes that --all would list
    """
  (before, after) = releases_with_more_overhead()
  with_tool(() => {
    expect run_on(before, after, "bill old new --top 1 --overhead 100")
      == printed(expected, exit_code: 1)
  })
}

test "the overhead may be billed exactly its budget, which is 0 or more" with scenarios {
  (command, exit_code) = each(
    ("bill old new", 0),
    ("bill old new --overhead 124", 0),
    ("bill old new --overhead 123", 1),
    ("bill old new --overhead 0", 1),
    ("bill old old --overhead 0", 0),
    ("bill old new --overhead {Int.max_value()}", 0),
    ("bill old new --overhead -1", 2),
    ("bill old new --overhead many", 2),
    ("compare old new --overhead 124", 2),
  )

  (before, after) = releases_with_more_overhead()
  with_tool(() => {
    outcome = run_on(before, after, command)
    expect outcome.exit_code == exit_code and outcome.stdout.is_empty() == (exit_code == 2)
  })
}

// Copies that come, go or are shared.

test "a team isn't billed when another stops sharing its font" with scenarios {
  owners =
    "team desktop 100\nteam media 100\nfeature tabs desktop tabs\nfeature player media player"
  entries: List<(Str, EntryValue)> = [
    ("tabs", :nested_table),
    ("tabs/sans.woff", :payload(0)),
    ("player", :nested_table),
    ("player/title", :string(0)),
    ("player/sans.woff", :alias("tabs/sans.woff")),
  ]
  before = spelled_out(1, entries, owners, ["F".repeat(1024)], ["Play"])
  after = spelled_out(2, entries[..4], owners, ["F".repeat(1024)], ["Play"])
  expected = """
    From build 1 to build 2: -12 bytes

    Team        Growth  Billed  Budget  Verdict
    desktop       +520       0     100  ok
    media         -532     -12     100  ok
    (overhead)       0       0
    Total          -12     -12

    media: -12
      -12  removed  player/sans.woff
    """
  with_tool(() => {
    expect run_on(before, after, "bill old new") == printed(expected)
  })
}

test "a new copy's users are billed for its padding too" with scenarios {
  owners = """
    team desktop 115
    team media 100
    feature tabs desktop tabs
    feature settings desktop settings
    feature player media player
    """
  before = spelled_out(
    1,
    [
      ("tabs", :nested_table),
      ("tabs/strip.js", :payload(0)),
      ("settings", :nested_table),
      ("player", :nested_table),
    ],
    owners,
    ["s".repeat(10)],
    alignment: 64,
  )

  after = spelled_out(
    2,
    [
      ("tabs", :nested_table),
      ("tabs/strip.js", :payload(0)),
      ("tabs/pin.svg", :payload(1)),
      ("settings", :nested_table),
      ("settings/pin.svg", :alias("tabs/pin.svg")),
      ("player", :nested_table),
      ("player/pin.svg", :payload(1)),
      ("player/tack.svg", :payload(1)),
      ("player/dot.svg", :payload(2)),
      ("hello", :string(0)),
    ],
    owners,
    ["t".repeat(20), "p", "q"],
    ["Hi"],
    alignment: 64,
  )

  expected = """
    From build 1 to build 2: +206 bytes

    Team        Growth  Billed  Budget  Verdict
    media          +42    +121     100  OVER by 21
    desktop        +38     +67     115  ok
    (unowned)      +18     +18       0  OVER by 18
    (overhead)    +108       0
    Total         +206    +206

    media: +121
      +76  added  player/dot.svg
      +23  added  player/pin.svg
      +22  added  player/tack.svg

    desktop: +67
      +34  added  settings/pin.svg
      +33  added  tabs/pin.svg

    (unowned): +18
      +18  added  hello
    """
  with_tool(() => {
    expect run_on(before, after, "bill old new") == printed(expected, exit_code: 1)
  })
}

test "the paths decide who pays for a split, and who's credited for a merge" with scenarios {
  owners = """
    team desktop 50
    team media 50
    team security 0
    feature tabs desktop tabs
    feature player media player
    feature keys security keys
    """
  (font, logo, lock) = ("b".repeat(100), "l".repeat(20), "a".repeat(40))
  before = spelled_out(
    1,
    [
      ("tabs", :nested_table),
      ("tabs/font", :payload(0)),
      ("tabs/logo", :payload(1)),
      ("player", :nested_table),
      ("player/font", :payload(0)),
      ("player/logo", :payload(2)),
      ("keys", :nested_table),
      ("keys/lock", :payload(3)),
    ],
    owners,
    [font, logo, logo, lock],
  )

  after = spelled_out(
    2,
    [
      ("tabs", :nested_table),
      ("tabs/font", :payload(1)),
      ("tabs/logo", :payload(3)),
      ("player", :nested_table),
      ("player/font", :payload(2)),
      ("player/logo", :payload(3)),
      ("player/badge", :payload(0)),
      ("keys", :nested_table),
      ("keys/lock", :payload(4)),
    ],
    owners,
    [lock, font, font, logo, lock],
  )

  expected = """
    From build 1 to build 2: +136 bytes

    Team        Growth  Billed  Budget  Verdict
    desktop        +40     +80      50  OVER by 30
    media          +96     +56      50  OVER by 6
    security         0       0       0  ok
    (overhead)       0       0
    Total         +136    +136

    desktop: +80
      +104  copies  tabs/font
       -24  copies  tabs/logo

    media: +56
      +56  added  player/badge
    """
  with_tool(() => {
    expect run_on(before, after, "bill old new") == printed(expected, exit_code: 1)
  })
}

test "when a content gains or loses a copy, the last path is billed or credited" with scenarios {
  (font, clip) = ("a".repeat(300), "c".repeat(520))
  owners = two_teams.replace("video", "album")
  entries: List<(Str, EntryValue)> = [
    ("tabs", :nested_table),
    ("tabs/a", :payload(0)),
    ("tabs/b", :payload(1)),
    ("tabs/c", :payload(3)),
    ("tabs/d", :payload(5)),
    ("album", :nested_table),
    ("album/b", :payload(2)),
    ("album/c", :payload(4)),
  ]
  before = spelled_out(1, entries, owners, [font, "1", "2", clip, clip, "3"])
  after = spelled_out(2, entries, owners, ["4", font, font, "5", "6", clip])
  expected = """
    From build 1 to build 2: -220 bytes

    Team        Growth  Billed  Budget  Verdict
    media         -220       0     100  ok
    desktop          0    -220     100  ok
    (overhead)       0       0
    Total         -220    -220

    media: 0
      -5  edited  album/b
      +5  edited  album/c

    desktop: -220
      -519  edited  tabs/c
      +299  edited  tabs/b
        +5  edited  tabs/a
        -5  edited  tabs/d
    """
  with_tool(() => {
    expect run_on(before, after, "bill old new") == printed(expected)
  })
}

// Payloads that nothing uses.

// Its first payload is unused, unless one of `more_videos` points at it.
fn release_with_leftover(build: u32, more_videos: [(Str, EntryValue)] = []) -> Files {
  entries: List<(Str, EntryValue)> = [
    ("tabs", :nested_table),
    ("tabs/b", :payload(2)),
    ("video", :nested_table),
    ("video/v", :payload(1)),
  ]
  spelled_out(build, entries + more_videos, two_teams, ["a".repeat(300), "v", "b".repeat(300)])
}

test "without --overhead, a build that leaves an unused payload in passes" with scenarios {
  before = spelled_out(
    1,
    [
      ("tabs", :nested_table),
      ("tabs/a", :payload(0)),
      ("video", :nested_table),
      ("video/v", :payload(1)),
    ],
    two_teams,
    ["a".repeat(300), "v"],
  )

  expected = """
    From build 1 to build 2: +304 bytes

    Team        Growth  Billed  Budget  Verdict
    desktop          0       0     100  ok
    media            0       0     100  ok
    (overhead)    +304    +304
    Total         +304    +304

    desktop: 0
      -316  removed  tabs/a
      +316  added    tabs/b
    """
  with_tool(() => {
    expect run_on(before, release_with_leftover(2), "bill old new") == printed(expected)
    expect run_command("bill old new --overhead 100").exit_code == 1
  })
}

test "a team that starts to use an unused payload is billed for it" with scenarios {
  before = release_with_leftover(2)
  after = release_with_leftover(3, [("video/a", :payload(0))])
  expected = """
    From build 2 to build 3: +12 bytes

    Team        Growth  Billed  Budget  Verdict
    media         +316    +316     100  OVER by 216
    desktop          0       0     100  ok
    (overhead)    -304    -304
    Total          +12     +12

    media: +316
      +316  added  video/a
    """
  with_tool(() => {
    expect run_on(before, after, "bill old new") == printed(expected, exit_code: 1)
  })
}

// Renames and moves.

test "a rename whose old path is used again shows just its entries" with scenarios {
  owners = "team desktop 0\nfeature tabs desktop tabs"
  payloads: List<Text> = ["x".repeat(10), "y".repeat(50)]
  before = spelled_out(
    1,
    [("tabs", :nested_table), ("tabs/a", :payload(0)), ("tabs/b", :payload(1))],
    owners,
    payloads,
  )

  after = spelled_out(
    2,
    [("tabs", :nested_table), ("tabs/b", :payload(0)), ("tabs/c", :payload(1))],
    owners,
    payloads,
  )

  expected = """
    From build 1 to build 2: 0 bytes

    Team        Growth  Billed  Budget  Verdict
    desktop          0       0       0  ok
    (overhead)       0       0
    Total            0       0

    desktop: 0
      -12  removed  tabs/a
      +12  added    tabs/c
    """
  with_tool(() => {
    expect run_on(before, after, "bill old new") == printed(expected)
  })
}

test "renames alone bill nobody, though a content is stored three times" with scenarios {
  font = "a".repeat(each(300, 50_000))
  before = spelled_out(
    1,
    [
      ("tabs", :nested_table),
      ("tabs/a", :payload(0)),
      ("tabs/b", :payload(1)),
      ("tabs/c", :payload(1)),
      ("tabs/d", :payload(2)),
      ("video", :nested_table),
      ("video/font", :payload(0)),
    ],
    two_teams,
    [font, font, font],
  )

  after = Files { ..before, names: "build 1\n1 tabs\n2 y\n3 w\n4 z\n5 x\n6 video\n7 font" }
  expected = """
    From build 1 to build 1: 0 bytes

    Team        Growth  Billed  Budget  Verdict
    desktop          0       0     100  ok
    media            0       0     100  ok
    (overhead)       0       0
    Total            0       0
    """
  with_tool(() => {
    expect run_on(before, after, "bill old new") == printed(expected)
  })
}

test "a move onto an existing path isn't billed for the copy that moved" with scenarios {
  font = "f".repeat(50_000)
  before = spelled_out(
    1,
    [
      ("tabs", :nested_table),
      ("tabs/font", :payload(0)),
      ("video", :nested_table),
      ("video/font", :payload(1)),
    ],
    two_teams,
    [font, "0123456789"],
  )

  after = spelled_out(
    2,
    [("tabs", :nested_table), ("video", :nested_table), ("video/font", :payload(0))],
    two_teams,
    [font],
  )

  expected = """
    From build 1 to build 2: -26 bytes

    Team         Growth  Billed  Budget  Verdict
    desktop     -50,016     -12     100  ok
    media       +49,990     -14     100  ok
    (overhead)        0       0
    Total           -26     -26

    desktop: -12
      -12  removed  tabs/font

    media: -14
      -14  edited  video/font
    """
  with_tool(() => {
    expect run_on(before, after, "bill old new") == printed(expected)
  })
}

test "a move whose old path is used again isn't billed, and padding goes with its copy"
    with scenarios {
  (font, clip) = ("a".repeat(300), "c".repeat(520))
  before = spelled_out(
    1,
    [
      ("tabs", :nested_table),
      ("tabs/font", :payload(0)),
      ("tabs/a", :payload(2)),
      ("video", :nested_table),
      ("video/font", :payload(1)),
    ],
    two_teams,
    [font, "0123456789", clip],
    alignment: 16,
  )

  after = spelled_out(
    2,
    [
      ("video", :nested_table),
      ("video/font", :payload(0)),
      ("video/a", :payload(1)),
      ("tabs", :nested_table),
      ("tabs/a", :payload(2)),
    ],
    two_teams,
    [font, clip, "new"],
    alignment: 16,
  )

  expected = """
    From build 1 to build 2: 0 bytes

    Team        Growth  Billed  Budget  Verdict
    desktop       -833      +4     100  ok
    media         +826      -4     100  ok
    (overhead)      +7       0
    Total            0       0

    desktop: +4
      +16  edited   tabs/a
      -12  removed  tabs/font

    media: -4
      -16  edited  video/font
      +12  added   video/a
    """
  with_tool(() => {
    expect run_on(before, after, "bill old new") == printed(expected)
  })
}

// Handovers, and who gets a credit.

test "a handover costs nothing, and a feature's changes go to its new team" with scenarios {
  before = spelled_out(
    1,
    [
      ("pdf", :nested_table),
      ("pdf/viewer.js", :payload(0)),
      ("pdf/help.html", :payload(1)),
      ("tabs", :nested_table),
      ("tabs/strip.js", :payload(2)),
      ("coupons.js", :payload(3)),
    ],
    """
      team desktop 0
      team media 0
      feature pdf desktop pdf
      feature tabs desktop tabs
      feature coupons desktop coupons.js
      """,
    ["v".repeat(512), "h".repeat(100), "s".repeat(300), "c".repeat(60)],
  )

  after = spelled_out(
    2,
    [
      ("pdf", :nested_table),
      ("pdf/viewer.js", :payload(0)),
      ("tabs", :nested_table),
      ("tabs/bar.js", :payload(1)),
    ],
    "team shell 0\nteam media 0\nfeature pdf media pdf\nfeature tabs shell tabs",
    ["w".repeat(626), "s".repeat(300)],
  )

  expected = """
    From build 1 to build 2: -78 bytes

    Team        Growth  Billed  Budget  Verdict
    shell         +316       0       0  ok
    media         +642      -2       0  ok
    desktop     -1,036     -76       0  ok
    (overhead)       0       0
    Total          -78     -78

    media: -2
      -116  removed  pdf/help.html
      +114  edited   pdf/viewer.js

    desktop: -76
      -76  removed  coupons.js
    """
  with_tool(() => {
    expect run_on(before, after, "bill old new") == printed(expected)
  })
}

test "a handover isn't billed when a file's name changes with its content" with scenarios {
  before = spelled_out(
    1,
    [("pdf", :nested_table), ("pdf/v-1a.js", :payload(0))],
    "team desktop 100\nteam media 100\nfeature tabs desktop pdf",
    ["a".repeat(50_000)],
  )

  after = spelled_out(
    2,
    [("pdf", :nested_table), ("pdf/v-2b.js", :payload(0))],
    "team desktop 100\nteam media 100\nfeature tabs desktop\nfeature video media pdf",
    ["b".repeat(50_001)],
  )

  expected = """
    From build 1 to build 2: +1 bytes

    Team         Growth  Billed  Budget  Verdict
    media       +50,017      +1     100  ok
    desktop     -50,016       0     100  ok
    (overhead)        0       0
    Total            +1      +1

    media: +1
      +50,017  added    pdf/v-2b.js
      -50,016  removed  pdf/v-1a.js
    """
  with_tool(() => {
    expect run_on(before, after, "bill old new") == printed(expected)
  })
}

test "a credit goes by the new list's path, unless the old list had a longer one" with scenarios {
  teams = "team desktop 100\nteam media 100\n"
  before = spelled_out(
    1,
    [
      ("pdf", :nested_table),
      ("pdf/v-1a.js", :payload(0)),
      ("tabs", :nested_table),
      ("tabs/help", :nested_table),
      ("tabs/help/1a", :payload(1)),
      ("tabs/clips", :nested_table),
      ("tabs/clips/x", :payload(2)),
      ("tabs/z", :payload(4)),
      ("misc", :nested_table),
      ("misc/1a", :payload(3)),
    ],
    teams + "feature tabs desktop tabs pdf\nfeature clips media tabs/clips\n",
    ["a".repeat(300), "h".repeat(50), "k".repeat(70), "m".repeat(20), "z"],
  )

  after = spelled_out(
    2,
    [
      ("pdf", :nested_table),
      ("pdf/v-2b.js", :payload(0)),
      ("tabs", :nested_table),
      ("tabs/help", :nested_table),
      ("tabs/help/2b", :payload(1)),
      ("tabs/z", :payload(3)),
      ("misc", :nested_table),
      ("misc/2b", :payload(2)),
    ],
    teams + "feature tabs desktop tabs\nfeature video media pdf tabs/help misc\n",
    ["a".repeat(300) + "!", "h".repeat(52), "m".repeat(24), "z"],
  )

  expected = """
    From build 1 to build 2: -91 bytes

    Team        Growth  Billed  Budget  Verdict
    (unowned)      -36       0       0  ok
    desktop       -382       0     100  ok
    media         +339     -79     100  ok
    (overhead)     -12     -12
    Total          -91     -91

    media: -79
      +317  added    pdf/v-2b.js
      -316  removed  pdf/v-1a.js
       -86  removed  tabs/clips/x
       +68  added    tabs/help/2b
       -66  removed  tabs/help/1a
       +40  added    misc/2b
       -36  removed  misc/1a
    """
  with_tool(() => {
    expect run_on(before, after, "bill old new") == printed(expected)
  })
}

// Generated releases, against the model and against what must never be billed.

fn expect_the_models_bill(before: plans.Plan, after: plans.Plan, top: Size, overhead: Int?) {
  option = if overhead is some(budget) { " --overhead {budget}" } else { "" }
  outcome = run_on(before.files(), after.files(), "bill old new --top {top}{option}")
  expected = model.bill(before, after, top, overhead)
  expect tables_in(outcome.stdout) == expected
  expect outcome.exit_code == if expected[1].any(row => row.contains(" OVER ")) { 1 } else { 0 }
  expect outcome.stderr == model.warnings(before, "old") + model.warnings(after, "new")
}

test "bill prints what the model does" (first: u64, second: u64, top: u8, overhead: u8?)
    with scenarios {
  budget = overhead.map(bytes => Int(bytes))
  with_tool(() => expect_the_models_bill(plans.draw(first), plans.draw(second), top, budget))
}

// Stores each payload and string twice, and points each resource at either copy.
fn with_copies_dealt(plan: plans.Plan, seed: u64) -> plans.Plan {
  var rng = random.new(seed), dealt = copy plan
  dealt.payloads += plan.payloads
  dealt.strings += plan.strings
  for edit entry in dealt.entries {
    if rng.below(2) == 0 { continue }
    if entry.value is :payload(position) { entry.value = :payload(position + plan.payloads.size) }
    if entry.value is :string(position) { entry.value = :string(position + plan.strings.size) }
  }

  dealt
}

test "bill follows splits and merges" (seed: u64, first: u64, second: u64) with scenarios {
  before = with_copies_dealt(plans.draw(seed), first)
  after = with_copies_dealt(plans.draw(seed), second)
  with_tool(() => expect_the_models_bill(before, after, 100, none))
}

test "whoever stays is never billed, whatever their ids, owners, padding and sharers" (
  first: u64,
  second: u64,
  leaving: u16,
) with scenarios {
  before = plans.draw(first)
  other = plans.draw(second)
  var after = plans.Plan {
    ..other,
    payloads: before.payloads,
    strings: before.strings,
    entries: [],
  }

  var gone = Set<Text>()
  for at, entry in before.entries {
    is_target = before.entries.any(each => each.value == :alias(entry.path))
    if entry.value != :nested_table and not is_target and ((leaving >> at) & 1) == 1 {
      _ = gone.add(entry.path)
    } else {
      after.entries.push(plans.Entry { ..entry, id: ~entry.id })
    }
  }

  with_tool(() => {
    write_release("old", before.files())
    write_release("new", after.files())
    for (folders, cause) in [("old new", "removed"), ("new old", "added")] {
      sections = tables_in(run_command("bill {folders} --all").stdout)[2..]
      lines = sections.flat_map(section => section[1..].map(line => copy (line.cut(' ').1 else "")))
      expect lines.sorted() == gone.map(path => "{cause} {path}").sorted()
    }
  })
}

fn is_stored(value: EntryValue) -> Bool { value is :payload(_) | :string(_) }

test "nobody is billed when resources trade their copies" (seed: u64, deal: u64) with scenarios {
  before = with_copies_dealt(plans.draw(seed), deal)
  var rng = random.new(deal), after = copy before
  var values = before.entries.map(entry => copy entry.value).filter(is_stored)
  rng.shuffle(edit values)
  for edit entry in after.entries {
    if is_stored(entry.value) {
      entry.value = values.pop() else panic("there's one for each")
    }
  }

  with_tool(() => {
    outcome = run_on(before.files(), after.files(), "bill old new --overhead 0")

    // There's a headline and the table of teams, and no team has a section.
    expect outcome.exit_code == 0 and tables_in(outcome.stdout).size == 2
  })
}

// Gives each resource a payload of its own that holds the hash. The hash also goes in its name,
// unless that's one of the `fixed` paths.
fn with_hashed_files(plan: plans.Plan, hash: Str, fixed: [Text]) -> plans.Plan {
  var hashed = plans.Plan { ..plan, alignment: 1, payloads: [], strings: [] }
  for edit entry in hashed.entries {
    if entry.value == :nested_table { continue }
    entry.value = :payload(hashed.payloads.size)
    hashed.payloads.push("{entry.path} {hash}")
    if not fixed.has(entry.path) { entry.path.add("-{hash}") }
  }

  hashed
}

test "files that are replaced at the same size cost no team, whoever takes their paths over" (
  first: u64,
  second: u64,
) with scenarios {
  before = plans.draw(first)
  var after = before.with_owners_of(plans.draw(second))

  // A handover that only drops a listed path isn't seen, so each of those gets an heir.
  after.budgets["web"] = 0
  after.teams["heir"] = "web"
  for path, _ in before.features { _ = after.features.get_or_insert(path, "heir") }

  listed = after.features.keys()
  old_files = with_hashed_files(before, "1a", listed).files()
  new_files = with_hashed_files(after, "2b", listed).files()
  with_tool(() => {
    rows = tables_in(run_on(old_files, new_files, "bill old new").stdout)[1][1..]
    expect rows.filter(row => row.words().get(2) != "0") == []
  })
}
