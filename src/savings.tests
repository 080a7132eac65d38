import ./bundle { Content }
import ./fixtures { draft_of, files_of, payload, spelled_out }
import ./model
import ./packer { Body }
import ./plans { EntryValue, Plan }
import ./release { Files, Release }

fn savings_in(files: Files) -> Text {
  Release.new(files).savings.map((feature, bytes) => "{feature} {bytes}").sorted().join(", ")
}

fn savings_for(resources: [(Str, Body)]) -> Text { savings_in(files_of(draft_of(resources))) }

// A payload that one feature uses twice is saved once, with its 12 bytes of padding and the
// feature's table.
expect savings_for([("tabs/a", payload(100)), ("tabs/b", payload(100))]) == "tabs 148"

// One that another feature uses stays with its padding, even if that's in the same team or has no
// owner.
expect savings_for([("tabs/a", payload(100)), ("menu/b", payload(100))]) == "menu 24, tabs 24"
expect savings_for([("tabs/a", :string("OK")), ("b", :string("OK"))]) == "(unowned) 12, tabs 24"

// Another feature's alias keeps the payload, the entry that it points at and that entry's table.
expect savings_for([("tabs/a", payload(100)), ("video/b", :alias("tabs/a"))]) == "video 24"
expect savings_for([("tabs/a", payload(100)), ("tabs/b", :alias("tabs/a"))]) == "tabs 148"

// A payload that nobody owns counts with its padding, but a table that nobody owns doesn't count.
expect savings_for([("misc/a", payload(100))]) == "(unowned) 124"

test "a table stays if another feature has something in it, at any depth" {
  entries: List<(Str, EntryValue)> = [
    ("ui", :nested_table),
    ("ui/before", :nested_table),
    ("ui/bar", :nested_table),
    ("ui/bar/guest", each(EntryValue.nested_table, EntryValue.string(0))),
    ("ui/after", :nested_table),
  ]
  owners = "team desktop 0\nfeature shell desktop ui\nfeature tabs desktop ui/bar/guest"
  guest_bytes = if entries[3].1 == :nested_table { 12 } else { 12 + 6 }

  // Only ui/before and ui/after go with shell.
  expect savings_in(spelled_out(1, entries, owners, strings: ["OK"]))
    == "shell 24, tabs {guest_bytes}"
}

test "200 small pictures in 11 tables save all that the bundle shrinks by" {
  var draft = draft_of([("tabs/icon", payload(100, 'i'))])
  draft.alignment = 256
  without = files_of(draft)
  for number in 0..200 {
    draft.resources["video/{number % 10}/{number}"] = payload(29 + number)
  }

  whole = files_of(draft)
  expect whole.bundle.size - without.bundle.size == 53_732
  expect Release.new(whole).savings["video"] == 53_732
}

// Drops the payload or string at each position that `was_read` has and `is_read` doesn't. Returns
// the old positions of the rest.
fn drop_unread(edit pool: List<Text>, was_read: [Size], is_read: [Size]) -> List<Size> {
  kept =
    List.filled_by(pool.size, at => Size(at)).filter(at => is_read.has(at) or not was_read.has(at))
  pool = kept.map(at => copy pool[at])
  kept
}

fn Plan.payloads_read(self) -> List<Size> {
  @entries.filter_map(entry => if entry.value is :payload(at) { at } else { none })
}

fn Plan.strings_read(self) -> List<Size> {
  @entries.filter_map(entry => if entry.value is :string(at) { at } else { none })
}

// Builds the release again without a feature. All else keeps its path, and what was unused stays.
fn Plan.without(self, feature: Str) -> Plan {
  var needed = Set<Text>()
  for entry in @entries {
    is_unowned_table = entry.value == :nested_table and feature == "(unowned)"
    if model.feature_of(self, entry.path) == feature and not is_unowned_table { continue }
    for start in [entry.path, model.target_of(self, entry.path).path] {
      var path: Str = start
      while not path.is_empty() {
        _ = needed.add(path)
        path = plans.parent_of(path)
      }
    }
  }

  var rest = Plan { ..self, entries: @entries.filter(entry => needed.has(entry.path)) }
  payloads = drop_unread(edit rest.payloads, @payloads_read(), rest.payloads_read())
  strings = drop_unread(edit rest.strings, @strings_read(), rest.strings_read())
  for edit entry in rest.entries {
    if entry.value is :payload(at) {
      entry.value = :payload(payloads.find(at) else panic("it's read"))
    }

    if entry.value is :string(at) {
      entry.value = :string(strings.find(at) else panic("it's read"))
    }
  }

  rest
}

fn others_resources(loaded: Release, feature: Str) -> List<(Text, Content)> {
  loaded.ledger.accounts
    .filter(account => account.owner.feature != feature)
    .map(account => (copy account.path, account.content))
}

test "the bundle without a feature is smaller by its savings, and the others lose nothing" (
  seed: u64,
) {
  plan = plans.draw(seed)
  whole = Release.new(plan.files())
  for feature in plans.feature_names + ["(unowned)"] {
    rest = Release.new(plan.without(feature).files())
    expect (whole.savings.get(feature) else 0) == whole.ledger.size - rest.ledger.size
    expect others_resources(rest, feature) == others_resources(whole, feature)
  }
}
