import server/scenarios { run_command }
import ./bundle { Content }
import ./draft_model { Feature, Item, draft_from, is_in }
import ./fixtures { draft_of, files_of, payload, spelled_out }
import ./model
import ./packer { Body }
import ./plans { EntryValue, Plan }
import ./release { Files, Release }
import ./scenes { printed, run_on, with_tool }

fn savings_in(files: Files) -> Text {
  Release.new(files).savings.map((feature, bytes) => "{feature} {bytes}").sorted().join(", ")
}

fn savings_for(resources: [(Str, Body)]) -> Text { savings_in(files_of(draft_of(resources))) }

// A payload that one feature uses twice is saved once, with its 12 bytes of padding and the
// feature's table.
expect savings_for([("tabs/a", payload(100)), ("tabs/b", payload(100))]) == "tabs 148"

// One that another feature uses stays with its padding, even if that's in the same team or has no
// owner.
expect savings_for([("tabs/a", payload(100)), ("menu/b", payload(100))]) == "menu 24, tabs 24"
expect savings_for([("tabs/a", :string("OK")), ("b", :string("OK"))]) == "(unowned) 12, tabs 24"

// Another feature's alias keeps the payload, the entry that it points at and that entry's table.
expect savings_for([("tabs/a", payload(100)), ("video/b", :alias("tabs/a"))]) == "video 24"
expect savings_for([("tabs/a", payload(100)), ("tabs/b", :alias("tabs/a"))]) == "tabs 148"

// A payload that nobody owns counts with its padding, but a table that nobody owns doesn't count.
expect savings_for([("misc/a", payload(100))]) == "(unowned) 124"

test "a table stays if another feature has something in it, at any depth" {
  entries: List<(Str, EntryValue)> = [
    ("ui", :nested_table),
    ("ui/before", :nested_table),
    ("ui/bar", :nested_table),
    ("ui/bar/guest", each(EntryValue.nested_table, EntryValue.string(0))),
    ("ui/after", :nested_table),
  ]
  owners = "team desktop 0\nfeature shell desktop ui\nfeature tabs desktop ui/bar/guest"
  guest_bytes = if entries[3].1 == :nested_table { 12 } else { 12 + 6 }

  // Only ui/before and ui/after go with shell.
  expect savings_in(spelled_out(1, entries, owners, strings: ["OK"]))
    == "shell 24, tabs {guest_bytes}"
}

test "200 small pictures in 11 tables save all that the bundle shrinks by" {
  var draft = draft_of([("tabs/icon", payload(100, 'i'))])
  draft.alignment = 256
  without = files_of(draft)
  for number in 0..200 {
    draft.resources["video/{number % 10}/{number}"] = payload(29 + number)
  }

  whole = files_of(draft)
  expect whole.bundle.size - without.bundle.size == 53_732
  expect Release.new(whole).savings["video"] == 53_732
}

test "really removing a feature frees just what was promised" (items: List<Item>, gone: Feature) {
  whole = draft_from(items, 1)

  // An entry has to stay for as long as another feature's alias points at it.
  var rest = copy whole
  rest.resources.retain((path, _) => {
    not is_in(gone, path)
      or whole.resources.any((other, body) => not is_in(gone, other) and body == :alias(path))
  })

  before = Release.new(files_of(whole))
  after = Release.new(files_of(rest)).ledger
  promised = before.savings.get(gone.label) else 0
  shrinkage = before.ledger.size - after.size
  tables = before.ledger.overhead_of(:table_entry) - after.overhead_of(:table_entry)

  // Nobody owns the stray resources' tables, so they weren't promised.
  expect promised == shrinkage - if gone == :stray { tables } else { 0 }
  expect promised <= shrinkage
}

// Drops the payload or string at each position that `was_read` has and `is_read` doesn't. Returns
// the old positions of the rest.
fn drop_unread(edit pool: List<Text>, was_read: [Size], is_read: [Size]) -> List<Size> {
  kept =
    List.filled_by(pool.size, at => Size(at)).filter(at => is_read.has(at) or not was_read.has(at))
  pool = kept.map(at => copy pool[at])
  kept
}

fn Plan.payloads_read(self) -> List<Size> {
  @entries.filter_map(entry => if entry.value is :payload(at) { at } else { none })
}

fn Plan.strings_read(self) -> List<Size> {
  @entries.filter_map(entry => if entry.value is :string(at) { at } else { none })
}

// Builds the release again without a feature. All else keeps its path, and what was unused stays.
fn Plan.without(self, feature: Str) -> Plan {
  var needed = Set<Text>()
  for entry in @entries {
    is_unowned_table = entry.value == :nested_table and feature == "(unowned)"
    if model.feature_of(self, entry.path) == feature and not is_unowned_table { continue }
    for start in [entry.path, model.target_of(self, entry.path).path] {
      var path: Str = start
      while not path.is_empty() {
        _ = needed.add(path)
        path = plans.parent_of(path)
      }
    }
  }

  var rest = Plan { ..self, entries: @entries.filter(entry => needed.has(entry.path)) }
  payloads = drop_unread(edit rest.payloads, @payloads_read(), rest.payloads_read())
  strings = drop_unread(edit rest.strings, @strings_read(), rest.strings_read())
  for edit entry in rest.entries {
    if entry.value is :payload(at) {
      entry.value = :payload(payloads.find(at) else panic("it's read"))
    }

    if entry.value is :string(at) {
      entry.value = :string(strings.find(at) else panic("it's read"))
    }
  }

  rest
}

fn others_resources(loaded: Release, feature: Str) -> List<(Text, Content)> {
  loaded.ledger.accounts
    .filter(account => account.owner.feature != feature)
    .map(account => (copy account.path, account.content))
}

test "the bundle without a feature is smaller by its savings, and the others lose nothing" (
  seed: u64,
) {
  plan = plans.draw(seed)
  whole = Release.new(plan.files())
  for feature in plans.feature_names + ["(unowned)"] {
    rest = Release.new(plan.without(feature).files())
    expect (whole.savings.get(feature) else 0) == whole.ledger.size - rest.ledger.size
    expect others_resources(rest, feature) == others_resources(whole, feature)
  }
}

// The rest run the command.

test "a saved payload counts with its padding, and that orders the features" with scenarios {
  entries: List<(Str, EntryValue)> = [
    ("a.png", :payload(0)),
    ("b.png", :payload(1)),
    ("c.png", :payload(2)),
  ]
  owners =
    "team desktop 0\nfeature a desktop a.png\nfeature b desktop b.png\nfeature c desktop c.png"
  payloads: List<Text> = ["a".repeat(5), "b".repeat(12), "c".repeat(13)]
  before = spelled_out(1, entries, owners, payloads, alignment: 16)
  after = spelled_out(2, entries, owners, payloads, alignment: 16)
  expected = """
    From build 1 to build 2: 0 bytes

    Team        Old  New  Growth  Budget  Verdict
    desktop      78   78       0       0  ok
    (overhead)   54   54       0
    Total       132  132       0

    Cause       Resources  Growth
    unchanged           3       0
    (overhead)                  0
    Total                       0

    Feature  Team     Share  Removing it saves
    c        desktop     29                 44
    a        desktop     21                 28
    b        desktop     28                 28
    """
  with_tool(() => {
    expect run_on(before, after, "compare old new") == printed(expected)
  })
}

test "a feature saves the tables nested in its own, even an empty one" with scenarios {
  entries: List<(Str, EntryValue)> = [
    ("emoji", :nested_table),
    ("emoji/faces", :nested_table),
    ("emoji/faces/grin.png", :payload(0)),
    ("emoji/faces/wink.png", :payload(1)),
    ("emoji/flags", :nested_table),
    ("emoji/title", :string(0)),
    ("strip.js", :payload(2)),
  ]
  owners = "team desktop 0\nteam media 0\nfeature emoji media emoji\nfeature tabs desktop strip.js"
  payloads: List<Text> = ["x".repeat(10), "y".repeat(20), "z".repeat(30)]
  before = spelled_out(1, entries, owners, payloads, ["Emoji"])
  after = spelled_out(2, entries, owners, payloads, ["Emoji"])
  expected = """
    From build 1 to build 2: 0 bytes

    Team        Old  New  Growth  Budget  Verdict
    desktop      46   46       0       0  ok
    media        83   83       0       0  ok
    (overhead)   60   60       0
    Total       189  189       0

    Cause       Resources  Growth
    unchanged           4       0
    (overhead)                  0
    Total                       0

    Feature  Team     Share  Removing it saves
    emoji    media       83                119
    tabs     desktop     46                 46
    """
  with_tool(() => {
    expect run_on(before, after, "compare old new") == printed(expected)
  })
}

test "a table that another feature still needs is saved by no row" with scenarios {
  entries: List<(Str, EntryValue)> = [
    ("ui", :nested_table),
    ("ui/x", :payload(0)),
    ("ui/tabs", :nested_table),
    ("ui/tabs/y", :payload(1)),
    ("menu", :nested_table),
    ("menu/z", :payload(2)),
  ]
  owners = "team desktop 100\nfeature shell desktop ui menu\nfeature tabs desktop ui/tabs"
  payloads: List<Text> = ["a", "bb", "ccc"]
  before = spelled_out(1, entries, owners, payloads)
  after = spelled_out(2, entries, owners, payloads)
  expected = """
    From build 1 to build 2: 0 bytes

    Team        Old  New  Growth  Budget  Verdict
    desktop      54   54       0     100  ok
    (overhead)   60   60       0
    Total       114  114       0

    Cause       Resources  Growth
    unchanged           3       0
    (overhead)                  0
    Total                       0

    Feature  Team     Share  Removing it saves
    shell    desktop     36                 48
    tabs     desktop     18                 30
    """
  with_tool(() => {
    expect run_on(before, after, "compare old new") == printed(expected)
  })
}

test "a table that nobody owns is saved by no row" with scenarios {
  entries: List<(Str, EntryValue)> = [
    ("ui", :nested_table),
    ("ui/tabs", :nested_table),
    ("ui/tabs/strip.js", :payload(0)),
    ("misc", :nested_table),
    ("misc/stray.bin", :payload(1)),
  ]
  owners = "team desktop 0\nfeature tabs desktop ui/tabs"
  payloads: List<Text> = ["x".repeat(10), "y".repeat(20)]
  before = spelled_out(1, entries, owners, payloads, alignment: 8)
  after = spelled_out(2, entries, owners, payloads, alignment: 8)
  expected = """
    From build 1 to build 2: 0 bytes

    Team        Old  New  Growth  Budget  Verdict
    (unowned)    36   36       0       0  ok
    desktop      26   26       0       0  ok
    (overhead)   62   62       0
    Total       124  124       0

    Cause       Resources  Growth
    unchanged           2       0
    (overhead)                  0
    Total                       0

    Feature    Team       Share  Removing it saves
    tabs       desktop       26                 40
    (unowned)  (unowned)     36                 36
    """
  with_tool(() => {
    expect run_on(before, after, "compare old new") == printed(expected)
  })
}

test "padding is saved once, and not the header's or an unused payload's" with scenarios {
  entries: List<(Str, EntryValue)> = [
    ("player", :nested_table),
    ("player/play.svg", :payload(0)),
    ("player/resume.svg", :alias("player/play.svg")),
    ("player/start.svg", :payload(0)),
    ("player/label", :string(0)),
  ]
  owners = "team media 0\nfeature player media player"
  payloads: List<Text> = ["p".repeat(9), "jjj"]
  before = spelled_out(1, entries, owners, payloads, ["Play"], alignment: 32)
  after = spelled_out(2, entries, owners, payloads, ["Play"], alignment: 32)
  expected = """
    From build 1 to build 2: 0 bytes

    Team        Old  New  Growth  Budget  Verdict
    media        69   69       0       0  ok
    (overhead)   95   95       0
    Total       164  164       0

    Cause       Resources  Growth
    unchanged           4       0
    (overhead)                  0
    Total                       0

    Feature  Team   Share  Removing it saves
    player   media     69                100
    """
  with_tool(() => {
    expect run_on(before, after, "compare old new") == printed(expected)
  })
}

test "savings have the new release's padding, which is still overhead elsewhere" with scenarios {
  entries: List<(Str, EntryValue)> = [
    ("strip.js", :payload(0)),
    ("emoji", :nested_table),
    ("emoji/grin.png", :payload(1)),
    ("emoji/wink.png", :payload(2)),
  ]
  owners =
    "team desktop 100\nteam media 100\nfeature tabs desktop strip.js\nfeature emoji media emoji"
  payloads: List<Text> = ["s".repeat(60), "ggggg", "wwwwww"]
  before = spelled_out(1, entries, owners, payloads)
  after = spelled_out(2, entries, owners, payloads, alignment: 64)
  compared = """
    From build 1 to build 2: +149 bytes

    Team        Old  New  Growth  Budget  Verdict
    desktop      76   76       0     100  ok
    media        43   43       0     100  ok
    (overhead)   36  185    +149
    Total       155  304    +149

    Cause       Resources  Growth
    unchanged           3       0
    (overhead)               +149
    Total                    +149

    (overhead): +149
      +149  padding

    Feature  Team     Share  Removing it saves
    emoji    media       43                164
    tabs     desktop     76                 76
    """
  billed = """
    From build 1 to build 2: +149 bytes

    Team        Growth  Billed  Budget  Verdict
    desktop          0       0     100  ok
    media            0       0     100  ok
    (overhead)    +149    +149
    Total         +149    +149
    """
  with_tool(() => {
    expect run_on(before, after, "compare old new") == printed(compared)
    expect run_command("bill old new") == printed(billed)
  })
}
