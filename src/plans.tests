// Generates releases that the packer never would, and writes their files straight from FORMAT.md.
// They have any alignment and ids, bytes that are stored twice or never used, empty tables, and an
// ownership list of their own. To write a release by hand, use fixtures.tests.
import random
import ./release { Files }

// An entry's tag and value, as in FORMAT.md. It points at what the plan stores, so that a plan can
// store one content twice. A table's entry counts its members, and an alias holds its target's
// path.
pub type EntryValue =
  | nested_table
  | payload(position: Size)
  | string(position: Size)
  | alias(path: Text)

pub data Entry { path: Text, id: u32, value: EntryValue }

// All that a well-formed release says.
pub data Plan {
  build: u32,
  alignment: u32,
  payloads: List<Text>,
  strings: List<Text>,
  entries: List<Entry>,       // In the file's order, so a table's members come right after it.
  budgets: Map<Text, Int>,    // By team.
  teams: Map<Text, Text>,     // By feature.
  features: Map<Text, Text>,  // By path.
}

// There are few of each thing, so that resources often collide, within a release and between two.
// `ui2` begins like `ui`, but isn't in it. The first team's name comes before `(unowned)`.
const table_paths: List<Text> = ["ui", "ui/tabs", "ui2"]
const resource_names: List<Text> = ["a", "b", "c"]
const contents: List<Text> = ["", "yes", "non", "réglages", "a rather longer one".repeat(53)]
const team_names: List<Text> = ["!art", "desktop", "media"]
pub const feature_names: List<Text> = ["brand", "menu", "tabs", "video"]

// Returns the path of the table that holds this path, which is empty for the top table.
pub fn parent_of(path: Str) -> Str {
  (before, after) = path.cut_last('/')
  if after is none { "" } else { before }
}

pub fn last_name(path: Str) -> Str { path.cut_last('/').1 else path }

fn pick(edit rng: random.Rng, choices: [Text]) -> Text { choices[rng.below(choices.size)] }

fn draw_contents(edit rng: random.Rng) -> List<Text> {
  var drawn = List<Text>()
  for _ in 0..rng.below(5) { drawn.push(pick(edit rng, contents)) }
  drawn
}

// Adds a table's members in any order, and theirs. Some tables are left out, and some are empty.
fn Plan.draw_members(edit self, edit rng: random.Rng, table_path: Str) {
  var paths = table_paths.filter(path => parent_of(path) == table_path)
  for name in resource_names {
    paths.push(if table_path.is_empty() { name } else { "{table_path}/{name}" })
  }

  rng.shuffle(edit paths)
  for path in paths {
    if table_paths.has(path) {
      if rng.below(5) == 0 { continue }
      @entries.push(Entry { path, id: 0, value: :nested_table })
      @draw_members(edit rng, path)
    } else if rng.below(3) > 0 and not (@payloads.is_empty() and @strings.is_empty()) {
      at = rng.below(@payloads.size + @strings.size)
      value: EntryValue = if at < @payloads.size {
        :payload(at)
      } else {
        :string(at - @payloads.size)
      }

      @entries.push(Entry { path, id: 0, value })
    }
  }
}

// Turns some resources into aliases of the others, which may come earlier or later.
fn Plan.draw_aliases(edit self, edit rng: random.Rng) {
  var positions = List<Size>()
  for position, entry in @entries {
    if entry.value != :nested_table { positions.push(position) }
  }

  rng.shuffle(edit positions)
  alias_count = rng.below(positions.size / 2 + 1)
  targets = positions[alias_count..].map(position => copy @entries[position].path)
  for position in positions[..alias_count] {
    @entries[position].value = :alias(pick(edit rng, targets))
  }
}

// Some teams aren't declared, some resources have no owner, and some listed paths don't exist.
fn Plan.draw_owners(edit self, edit rng: random.Rng) {
  for team in team_names {
    if rng.below(5) > 0 { @budgets[team] = rng.below(4) * rng.below(700) }
  }

  // A list has to declare a team, but nothing has to have an owner.
  if @budgets.is_empty() {
    @budgets["desktop"] = 0
    return
  }

  for feature in feature_names { @teams[feature] = pick(edit rng, @budgets.keys()) }
  for path in table_paths + ["a", "b", "c", "ui/a", "ui/tabs/a", "ui2/b"] {
    if rng.below(4) > 0 { @features[path] = pick(edit rng, feature_names) }
  }
}

// The same seed always gives the same release.
pub fn draw(seed: u64) -> Plan {
  var rng = random.new(seed)
  var plan = Plan {
    build: u32(rng.below(1 << 32)),
    alignment: u32(1 << rng.below(8)),
    payloads: draw_contents(edit rng),
    strings: draw_contents(edit rng),
    entries: [],
    budgets: Map(),
    teams: Map(),
    features: Map(),
  }

  plan.draw_members(edit rng, "")
  plan.draw_aliases(edit rng)
  plan.draw_owners(edit rng)

  // Two releases often give one id to different resources.
  var ids: List<u32> = List.filled_by(plan.entries.size, index => u32(index)) + [0xffff_ffff]
  rng.shuffle(edit ids)
  for position, id in ids[1..] { plan.entries[position].id = id }
  plan
}

// The same bundle and names, with the other plan's ownership list.
pub fn Plan.with_owners_of(self, other: Plan) -> Plan {
  Plan { ..self, budgets: other.budgets, teams: other.teams, features: other.features }
}

pub fn Plan.entry_at(self, path: Str) -> Entry {
  @entries.first_where(entry => entry.path == path) else panic("the plan has this path")
}

fn Plan.member_count(self, table_path: Str) -> u32 {
  u32(@entries.count(entry => parent_of(entry.path) == table_path))
}

fn Plan.bundle_bytes(self) -> List<u8> {
  var bytes = copy "RSB1".bytes
  for number in [@build, @alignment, u32(@payloads.size), u32(@strings.size), @member_count("")] {
    bytes.put_le32(number)
  }

  while bytes.size % @alignment != 0 { bytes.push(0) }
  for position, content in @payloads + @strings {
    bytes.put_le32(u32(content.size))
    bytes.extend(content)
    while position < @payloads.size and bytes.size % @alignment != 0 { bytes.push(0) }
  }

  for entry in @entries {
    numbers: [u32; 3] = match entry.value {
      :nested_table => [entry.id, 0, @member_count(entry.path)]
      :payload(position) => [entry.id, 1, u32(position)]
      :string(position) => [entry.id, 2, u32(position)]
      :alias(path) => [entry.id, 3, @entry_at(path).id]
    }

    for number in numbers { bytes.put_le32(number) }
  }

  bytes
}

pub fn Plan.files(self) -> Files {
  var names = "build {@build}\n", owners = ""
  for entry in @entries { names.add("{entry.id} {last_name(entry.path)}\n") }
  for team, budget in @budgets { owners.add("team {team} {budget}\n") }
  for path, feature in @features { owners.add("feature {feature} {@teams[feature]} {path}\n") }
  Files { bundle: @bundle_bytes(), names, owners }
}

fn has_repeats(texts: [Text]) -> Bool { Set.of(texts).size < texts.size }

test "the first hundred seeds have each thing that the packer never writes" {
  plans = List.filled_by(100, seed => draw(u64(seed)))
  expect Set.of(plans.map(plan => plan.alignment)).size == 8
  expect plans.any(plan => has_repeats(plan.payloads))
  expect plans.any(plan => has_repeats(plan.strings))
  expect plans.any(plan => {
    not plan.strings.is_empty() and plan.entries.all(entry => entry.value != :string(0))
  })

  expect plans.any(plan => plan.entries.any(entry => {
    entry.value == :nested_table and plan.member_count(entry.path) == 0
  }))

  expect plans.any(plan => plan.entries.any(entry => entry.value is :alias(_)))
  expect Set.of(plans.filter_map(plan => plan.teams.get("tabs"))).size == 3
}
