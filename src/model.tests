// A slow model of the accounting, written from README.md and NOTES.md. It works on plans, and calls
// none of the code that it checks.
import ./plans { Plan, parent_of }

// A run of bytes, and the paths of the resources that read it.
pub data Stretch { kind: Text, size: Int, readers: List<Text> = [] }

// The nearest listed path at or above this one decides.
pub fn feature_of(plan: Plan, path: Str) -> Text {
  if path.is_empty() { return "(unowned)" }
  plan.features.get(path) else feature_of(plan, parent_of(path))
}

pub fn team_of(plan: Plan, feature: Str) -> Text { plan.teams.get(feature) else "(unowned)" }

// These are in order of feature and then of path, which is how ties are settled.
pub fn resource_paths(plan: Plan) -> List<Text> {
  plan.entries
    .filter(entry => entry.body != :nested_table)
    .map(entry => copy entry.path)
    .sorted_by(path => (feature_of(plan, path), copy path))
}

// Returns the entry that holds a resource's content, which is its own unless it's an alias.
fn target_of(plan: Plan, path: Str) -> plans.Entry {
  entry = plan.entry_at(path)
  if entry.body is :alias(target) { plan.entry_at(target) } else { entry }
}

fn add_padding(edit stretches: List<Stretch>, alignment: u32) {
  over = stretches.sum(stretch => stretch.size) % alignment
  if over > 0 {
    stretches.push(Stretch { kind: "padding", size: alignment - over })
  }
}

pub fn stretches_of(plan: Plan) -> List<Stretch> {
  paths = resource_paths(plan)
  var stretches: List<Stretch> = [Stretch { kind: "header", size: 24 }]
  add_padding(edit stretches, plan.alignment)
  for position, content in plan.payloads {
    readers = paths.filter(path => target_of(plan, path).body == :payload(position))
    stretches.push(Stretch { kind: "payload", size: 4 + content.size, readers })
    add_padding(edit stretches, plan.alignment)
  }

  for position, content in plan.strings {
    readers = paths.filter(path => target_of(plan, path).body == :string(position))
    stretches.push(Stretch { kind: "string", size: 4 + content.size, readers })
  }

  for entry in plan.entries {
    readers = paths.filter(path => path == entry.path or target_of(plan, path).path == entry.path)
    kind = if entry.body == :nested_table { "table" } else { "entry" }
    stretches.push(Stretch { kind, size: 12, readers })
  }

  stretches
}

// How many bytes this name gets, if they're dealt out one at a time among the names.
fn dealt_to(name: Str, names: [Text], bytes: Int) -> Int {
  var count = 0
  for byte in 0..bytes {
    if names[byte % names.size] == name { count += 1 }
  }

  count
}

pub fn features_reading(plan: Plan, stretch: Stretch) -> List<Text> {
  Set.of(stretch.readers.map(path => feature_of(plan, path))).keys().sorted()
}

// What one of a stretch's readers pays for it.
fn payment(plan: Plan, stretch: Stretch, path: Str) -> Int {
  feature = feature_of(plan, path)
  siblings = stretch.readers.filter(reader => feature_of(plan, reader) == feature)
  dealt_to(path, siblings, dealt_to(feature, features_reading(plan, stretch), stretch.size))
}

// What `map` prints.
pub fn byte_map(plan: Plan) -> Text {
  var text = "offset size kind share team feature resource\n", offset = 0
  for stretch in stretches_of(plan) {
    place = "{offset} {stretch.size} {stretch.kind}"
    if stretch.readers.is_empty() { text.add("{place} {stretch.size} (overhead) - -\n") }
    for path in stretch.readers {
      feature = feature_of(plan, path)
      share = payment(plan, stretch, path)
      text.add("{place} {share} {team_of(plan, feature)} {feature} {path}\n")
    }

    offset += stretch.size
  }

  text.replace(" ", "\t")
}

// The warnings about listed paths that aren't in the bundle.
pub fn warnings(plan: Plan, folder: Str) -> Text {
  plan.features.keys()
    .filter(path => plan.entries.all(entry => entry.path != path))
    .map(path => "accountant: {folder}/owners.txt: warning: {path} isn't in the bundle\n")
    .join("")
}
