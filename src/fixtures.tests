// Builds the releases that tests write by hand. There are two ways:
//
// - A test of a module's functions uses `draft_of`, or `pair_of` for two releases. It gives each
//   resource's path and content, and the packer chooses the ids, the tables and the layout.
// - A test that runs the command uses `spelled_out`, since what's printed depends on the layout. So
//   does one that needs what the packer never writes, such as a content that's stored twice.
//
// For generated releases, see plans.tests and draft_model.tests.
import ./billing { Bill }
import ./comparison { Comparison }
import ./ledger { Ledger }
import ./packer { Body, Draft }
import ./plans { Entry, EntryValue, Plan }
import ./release { Files, Release }

// A draft's ownership list, unless a test gives another. Each feature owns the table of its name.
pub const owner_list = """
  team desktop 100
  team media 0
  feature menu desktop menu
  feature tabs desktop tabs
  feature video media video
  """

// A payload that takes `stored_size` bytes of the file, counting its size field.
pub fn payload(stored_size: Size, fill: u8 = 'x') -> Body {
  :payload(List.filled(stored_size - 4, fill))
}

pub fn draft_of(resources: [(Str, Body)], build: u32 = 1) -> Draft {
  var draft = Draft { build }
  for (path, body) in resources { draft.resources[path] = body }
  draft
}

pub fn files_of(draft: Draft, owners: Str = owner_list) -> Files {
  packed = packer.pack(draft)
  Files { bundle: packed.bundle, names: packed.names, owners }
}

pub fn ledger_of(draft: Draft) -> Ledger { Release.new(files_of(draft)).ledger }

// An old release and a new one, both loaded.
pub data Pair { before: Release, after: Release }

pub fn Pair.new(
  before: Draft,
  after: Draft,
  old_owners: Str = owner_list,
  new_owners: Str = owner_list,
) -> Pair {
  Pair {
    before: Release.new(files_of(before, old_owners)),
    after: Release.new(files_of(after, new_owners)),
  }
}

// The two releases are different builds, so their ids differ.
pub fn pair_of(before: [(Str, Body)], after: [(Str, Body)], new_owners: Str = owner_list) -> Pair {
  Pair.new(draft_of(before, 1), draft_of(after, 2), new_owners: new_owners)
}

pub fn Pair.compare(self) -> Comparison {
  comparison.compare(@before.ledger, @after.ledger, @after.owners.budgets)
}

pub fn Pair.bill(self) -> Bill { billing.bill(@before, @after, none) }

// Writes just these entries, payloads and strings, in this order. The ids count up from 1.
pub fn spelled_out(
  build: u32,
  entries: [(Str, EntryValue)],
  owners: Str,
  payloads: [Text] = [],
  strings: [Text] = [],
  alignment: u32 = 1,
) -> Files {
  plan = Plan {
    build,
    alignment,
    payloads,
    strings,
    entries: List.filled_by(entries.size, at => {
      Entry { path: entries[at].0, id: u32(at + 1), value: entries[at].1 }
    }),
    budgets: Map(),
    teams: Map(),
    features: Map(),
  }

  Files { ..plan.files(), owners }
}

// An ownership list that many spelled-out releases share.
pub const two_teams = """
  team desktop 100
  team media 100
  feature tabs desktop tabs
  feature video media video
  """

// It has a payload that two teams share, an alias, and a string that nobody owns.
pub fn small_release() -> Files {
  spelled_out(
    1,
    [("icon", :payload(0)), ("logo", :alias("icon")), ("ok", :string(0))],
    "team ui 0\nteam art 0\nfeature tabs ui icon\nfeature brand art logo\n",
    ["x".repeat(17)],
    ["OK"],
    alignment: 16,
  )
}

// Media stops sharing a font, an icon is added, and a script and a string are edited. The old
// string is left in the bundle.
pub fn small_update() -> (Files, Files) {
  font = "f".repeat(300)
  before = spelled_out(
    1,
    [
      ("tabs", :nested_table),
      ("tabs/font", :payload(0)),
      ("tabs/strip.js", :payload(1)),
      ("video", :nested_table),
      ("video/font", :alias("tabs/font")),
      ("video/title", :string(0)),
    ],
    two_teams,
    [font, "s".repeat(20)],
    ["Play"],
    alignment: 4,
  )

  after = spelled_out(
    2,
    [
      ("tabs", :nested_table),
      ("tabs/font", :payload(0)),
      ("tabs/strip.js", :payload(1)),
      ("tabs/icons", :nested_table),
      ("tabs/icons/pin", :payload(2)),
      ("video", :nested_table),
      ("video/title", :string(1)),
    ],
    two_teams,
    [font, "t".repeat(25), "i".repeat(8)],
    ["Play", "Play all"],
    alignment: 4,
  )

  (before, after)
}
