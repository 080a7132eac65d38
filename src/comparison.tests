import server/scenarios { CommandResult, run_command, write_file }
import ./draft_model { Item, draft_from, model_team_share }
import ./fixtures { Pair, pair_of, payload, small_update, spelled_out }
import ./model
import ./packer { Body, Draft }
import ./plans { EntryValue }
import ./scenes { printed, refusal, run_on, tables_in, with_tool }
import ./team_totals { Team }

fn excess_of(team: Team<Change>) -> Int { excess(team.growth(), team.budget) }

test "a team may grow by exactly its budget of 100, and no more" {
  before = [("tabs/icon", payload(50))]
  expect pair_of(before, [("tabs/icon", payload(150))]).compare().is_within_budgets()

  over = pair_of(before, [("tabs/icon", payload(151))]).compare()
  expect not over.is_within_budgets() and excess_of(over.teams["desktop"]) == 1
}

test "a team that's left alone with a shared payload grows" {
  font = payload(1000)
  compared = pair_of([("tabs/font", font), ("video/font", font)], [("video/font", font)]).compare()
  expect compared.teams["desktop"].growth() == -512
  expect compared.teams["media"].items.map(change => (change.cause, change.bytes))
    == [(:sharing, 500)]
}

test "growth that nobody owns is over budget" {
  compared = pair_of([], [("stray", payload(10))]).compare()
  expect excess_of(compared.teams["(unowned)"]) == 22 and not compared.is_within_budgets()
}

test "renumbering changes nothing" {
  resources = [("tabs/a", payload(11)), ("menu/b", payload(11)), ("video/c", Body.alias("tabs/a"))]
  compared = pair_of(resources, resources).compare()
  expect compared.unchanged_count == 3
  expect compared.teams.all((_, team) => team.growth() == 0 and team.items.is_empty())
}

fn causes(team: Team<Change>) -> List<Text> {
  team.items.map(change => "{change.cause.label} {change.path}")
}

test "a renamed feature keeps its font when another team starts to use it" {
  font = payload(1000)
  after = [("strip/font", font), ("captions/font", Body.alias("strip/font"))]
  new_owners =
    "team desktop 0\nteam media 0\nfeature strip desktop strip\nfeature captions media captions"
  compared = pair_of([("tabs/font", font)], after, new_owners).compare()
  expect causes(compared.teams["desktop"]) == ["renamed strip/font", "sharing strip/font"]
  expect causes(compared.teams["media"]) == ["added captions/font"]
}

test "a font that moves within a team isn't taken over from someone who dropped theirs" {
  font = payload(1000)
  compared = pair_of([("stray/font", font), ("tabs/font", font)], [("menu/font", font)]).compare()
  expect causes(compared.teams["desktop"]) == ["renamed menu/font", "sharing menu/font"]
  expect causes(compared.teams["(unowned)"]) == ["removed stray/font"]
}

test "renaming a feature that shares 5,000 odd-sized strings doesn't grow another team" {
  var draft = Draft { build: 1 }
  for number in 0..5000 {
    for folder in ["a", "b"] {
      draft.resources["{folder}/{number}"] = :string(number.zero_pad(5))
    }
  }

  owner_list = "team desktop 1000\nteam media 1000\nfeature tabs desktop a\nfeature player media b"
  compared = Pair.new(draft, draft, owner_list, owner_list.replace("player", "video")).compare()
  expect compared.teams["desktop"].growth() == 0 and compared.teams["media"].growth() == 0
  expect compared.is_within_budgets()
}

test "each team's shares and budget are the model's" (first: List<Item>, second: List<Item>) {
  before = draft_from(first, 1)
  after = draft_from(second, 2)
  for name, team in Pair.new(before, after).compare().teams {
    expect team.before == model_team_share(before, name)
    expect team.after == model_team_share(after, name)
    expect team.budget == if name == "desktop" { 100 } else { 0 }
  }
}

test "new ids change nothing" (items: List<Item>, first_build: u32, second_build: u32) {
  compared = Pair.new(draft_from(items, first_build), draft_from(items, second_build)).compare()
  expect compared.teams.all((_, team) => team.items.is_empty() and team.growth() == 0)
}

// This reverses the order of a and b.
fn renamed(path: Str) -> Text { path.replace("/a", "/z").replace("/b", "/y") }

test "renaming everything adds nothing, and no team grows" (items: List<Item>) {
  before = draft_from(items, 1)
  var after = Draft { build: 2 }
  for path, body in before.resources {
    after.resources[renamed(path)] = if body is :alias(target) {
      :alias(renamed(target))
    } else {
      body
    }
  }

  for _, team in Pair.new(before, after).compare().teams {
    expect team.growth() == 0

    // A feature's odd bytes may move between its own resources.
    expect team.items.all(change => change.cause is :renamed | :sharing)
  }
}

// The rest run the command. First, on the sample.

const sample_report: [u8] = embed "../test/sample-report.txt"

test "compare explains the sample's growth, and exits with 1 as a team is over" with scenarios {
  with_tool(() => {
    _ = run_command("sample demo")
    expect run_command("compare demo/old demo/new")
      == CommandResult { exit_code: 1, stdout: sample_report.utf8_lossy() }
  })
}

test "other ids give the same report, apart from the build numbers" with scenarios {
  with_tool(() => {
    _ = run_command("sample demo --seed {each(1, 2, 65535)}")
    expect run_command("compare demo/old demo/new").stdout.cut('\n').1
      == sample_report.utf8_lossy().cut('\n').1
  })
}

test "the changes that --top leaves out still count" with scenarios {
  with_tool(() => {
    _ = run_command("sample demo")
    expected = """
      media: +224,712
        +120,016  added  media/captions/model.bin (120,000 bytes)
        +104,696  other  4 changes that --all would list
      """
    expect run_command("compare demo/old demo/new --top 1").stdout.contains(expected)
    expect run_command("compare demo/old demo/new --top 1 --all").stdout.bytes == sample_report
  })
}

// Then on releases that are written by hand.

test "--top shortens a team's section, and not the overhead's" with scenarios {
  (before, after) = small_update()
  expected = """
    From build 1 to build 2: +44 bytes

    Team        Old  New  Growth  Budget  Verdict
    desktop     194  381    +187     100  OVER by 87
    media       190   24    -166     100  ok
    (overhead)   48   71     +23
    Total       432  476     +44

    Cause       Resources  Growth
    added               1     +24
    removed             1    -170
    edited              2      +9
    sharing             1    +158
    unchanged           0       0
    (overhead)                +23
    Total                     +44

    desktop: +187
      +158  sharing  tabs/font (its share went from 158 to 316, as its users went from 2 to 1 feature)
       +24  added    tabs/icons/pin (8 bytes)
        +5  other    1 change that --all would list

    media: -166
      -170  removed  video/font (300 bytes, shared by 2 features)
        +4  edited   video/title (was 4 bytes; now 8 bytes)

    (overhead): +23
       +3  padding
      +12  tables
       +8  unused strings

    Feature  Team     Share  Removing it saves
    tabs     desktop    381                408
    video    media       24                 36
    """
  with_tool(() => {
    expect run_on(before, after, "compare old new --top 2") == printed(expected, exit_code: 1)
  })
}

test "the new release's budgets decide the exit code" with scenarios {
  entries: List<(Str, EntryValue)> = [("tabs", :nested_table), ("tabs/icon", :payload(0))]
  before = spelled_out(1, entries, "team ui 9\nfeature tabs ui tabs", ["x".repeat(46)], [], 16)
  after = spelled_out(1, entries, "team ui 10\nfeature tabs ui tabs", ["x".repeat(56)], [], 16)
  with_tool(() => {
    expect run_on(before, after, "compare old new").exit_code == 0

    write_file("old/owners.txt", "team ui 10\nfeature tabs ui tabs")
    write_file("new/owners.txt", "team ui 9\nfeature tabs ui tabs")
    expect run_command("compare old new").exit_code == 1
    expect run_command("compare old gone") == refusal("gone/bundle.rsb: no such file or folder")
  })
}

test "renaming a feature leaves the odd bytes with its team" with scenarios {
  entries: List<(Str, EntryValue)> = [
    ("a", :nested_table),
    ("a/yes", :string(0)),
    ("a/close", :string(1)),
    ("a/next", :string(2)),
    ("b", :nested_table),
    ("b/yes", :string(0)),
    ("b/close", :string(1)),
    ("b/next", :string(2)),
  ]
  strings: List<Text> = ["Yes", "Close", "Next tab?"]
  owners = "team desktop 0\nteam media 0\nfeature tabs desktop a\nfeature player media b\n"
  before = spelled_out(1, entries, owners, strings: strings)
  after = spelled_out(2, entries, owners.replace("player", "video"), strings: strings)
  with_tool(() => {
    expected = """
      From build 1 to build 2: 0 bytes

      Team        Old  New  Growth  Budget  Verdict
      desktop      52   52       0       0  ok
      media        49   49       0       0  ok
      (overhead)   48   48       0
      Total       149  149       0

      Cause       Resources  Growth
      unchanged           6       0
      (overhead)                  0
      Total                       0

      Feature  Team     Share  Removing it saves
      tabs     desktop     52                 48
      video    media       49                 48
      """
    expect run_on(before, after, "compare old new") == printed(expected)
  })
}

test "the last tie between two possible renames goes by team" with scenarios {
  teams = "team desktop 0\nteam media 0\nteam web 20\n"
  before = spelled_out(
    1,
    [("p", :payload(0)), ("q", :payload(1))],
    teams + "feature tabs desktop p\nfeature audio media q\n",
    ["icon", "icon"],
  )

  after = spelled_out(2, [("r", :payload(0))], teams + "feature forms web r\n", ["icon"])
  with_tool(() => {
    expected = """
      From build 1 to build 2: -20 bytes

      Team        Old  New  Growth  Budget  Verdict
      web           0   20     +20      20  ok
      desktop      20    0     -20       0  ok
      media        20    0     -20       0  ok
      (overhead)   24   24       0
      Total        64   44     -20

      Cause        Resources  Growth
      removed              1     -20
      renamed              1       0
      taken over           1     +20
      handed over          1     -20
      unchanged            0       0
      (overhead)                   0
      Total                      -20

      web: +20
        +20  taken over  r (from desktop)
          0  renamed     r (was p)

      desktop: -20
        -20  handed over  p (to web)

      media: -20
        -20  removed  q (4 bytes)

      Feature  Team  Share  Removing it saves
      forms    web      20                 20
      """
    expect run_on(before, after, "compare old new") == printed(expected)
  })
}

// Generated releases.

fn expect_the_models_report(before: plans.Plan, after: plans.Plan, top: Size) {
  outcome = run_on(before.files(), after.files(), "compare old new --top {top}")
  expect tables_in(outcome.stdout) == model.report(before, after, top)
  expect outcome.exit_code == model.exit_code(before, after)
  expect outcome.stderr == model.warnings(before, "old") + model.warnings(after, "new")
}

test "compare prints what the model does" (first: u64, second: u64, top: u8) with scenarios {
  with_tool(() => expect_the_models_report(plans.draw(first), plans.draw(second), top))
}

test "compare follows a change of owners" (first: u64, second: u64) with scenarios {
  before = plans.draw(first)
  after = before.with_owners_of(plans.draw(second))
  with_tool(() => expect_the_models_report(before, after, 100))
}

fn with_feature_renamed(plan: plans.Plan, feature: Str, name: Str) -> plans.Plan {
  var renamed = copy plan
  if renamed.teams.swap_remove(feature) is some(team) { renamed.teams[name] = team }
  for path, owner in plan.features {
    if owner == feature { renamed.features[path] = name }
  }

  renamed
}

// The table of teams, and the exit code.
fn verdicts(before: plans.Plan, after: plans.Plan) -> (List<Text>, Int) {
  outcome = run_on(before.files(), after.files(), "compare old new")
  (tables_in(outcome.stdout)[1], outcome.exit_code)
}

// One for each place in the order of the drawn features and `(unowned)`.
const unused_names: List<Text> = ["!", "Zoom", "cast", "pdf", "tabs2", "écran"]

test "a feature's new name changes no team's share, growth or verdict" (
  first: u64,
  second: u64,
  choice: u8,
) with scenarios {
  before = plans.draw(first)
  after = plans.draw(second)
  name = unused_names[choice % unused_names.size]
  with_tool(() => {
    expected = verdicts(before, after)
    for feature in plans.feature_names {
      expect verdicts(before, with_feature_renamed(after, feature, name)) == expected
      expect verdicts(with_feature_renamed(before, feature, name), after) == expected
    }
  })
}
