// Checks generated releases against a slow model that's written from the rules in NOTES.md. The
// model works on drafts, and calls none of the code that reads bundles or divides them.
import ./fixtures { Pair, files_of }
import ./packer { Body, Draft }

// These are in order of team and then of name, which is how odd bytes are handed out.
table Feature | label: Str  | team: Str {
  stray       | "(unowned)" | "(unowned)"
  menu        | "menu"      | "desktop"
  tabs        | "tabs"      | "desktop"
  video       | "video"     | "media"
}

// There are few names and contents, so that resources often collide.
table Name | text: Str {
  a        | "a"
  b        | "b"
  nested   | "deep/er/a"
}

table Phrase | text: Str {
  empty      | ""
  short      | "yes"
  other      | "non"
  long       | "a rather longer one"
}

data Spot { feature: Feature, name: Name }
type Holding = payload(Phrase) | string(Phrase) | alias(earlier: u8)
data Item { spot: Spot, holding: Holding }

fn Spot.path(self) -> Text { "{@feature.name}/{@name.text}" }

// An alias points at one of the earlier resources that aren't aliases.
fn draft_from(items: [Item], build: u32) -> Draft {
  var draft = Draft { build }, targets = List<Text>()
  for item in items {
    path = item.spot.path()
    if draft.resources.has(path) { continue }
    draft.resources[path] = match item.holding {
      :payload(content) => :payload(content.text.bytes)
      :string(content) => :string(content.text)
      :alias(_) if targets.is_empty() => continue
      :alias(earlier) => :alias(targets[Int(earlier) % targets.size])
    }

    if item.holding is not :alias(_) { targets.push(path) }
  }

  draft
}

// Everything that's read to load a resource, as a description and a size.
fn model_needs(draft: Draft, path: Str) -> List<(Text, Int)> {
  rest: List<(Text, Int)> = match draft.resources[path] {
    :payload(bytes) => [("payload {bytes.utf8_lossy()}", 4 + bytes.size)]
    :string(text) => [("string {text}", 4 + text.size)]
    :alias(target) => model_needs(draft, target)
  }

  rest + [("entry {path}", 12)]
}

fn is_in(feature: Feature, path: Str) -> Bool { path.starts_with("{feature.name}/") }

fn model_feature_needs(draft: Draft, feature: Feature) -> Set<(Text, Int)> {
  paths = draft.resources.keys().filter(path => is_in(feature, path))
  Set.of(paths.flat_map(path => model_needs(draft, path)))
}

// Deals out each thing's bytes one at a time, among the features that need it.
fn model_share(draft: Draft, feature: Feature) -> Int {
  var share = 0
  for thing in model_feature_needs(draft, feature) {
    users = Feature.all.filter(user => model_feature_needs(draft, user).has(thing))
    for byte in 0..thing.1 {
      if users[byte % users.size] == feature { share += 1 }
    }
  }

  share
}

fn model_team_share(draft: Draft, team: Str) -> Int {
  Feature.all.sum(feature => if feature.team == team { model_share(draft, feature) } else { 0 })
}

test "each feature's share is the model's" (items: List<Item>, build: u32) {
  draft = draft_from(items, build)
  accounts = Release.new(files_of(draft)).ledger.accounts
  for feature in Feature.all {
    own = accounts.filter(account => account.owner.feature == feature.label)
    expect own.sum(account => account.share) == model_share(draft, feature)
  }
}

test "each team's shares and budget are the model's" (first: List<Item>, second: List<Item>) {
  before = draft_from(first, 1)
  after = draft_from(second, 2)
  for name, team in Pair.new(before, after).compare().teams {
    expect team.before == model_team_share(before, name)
    expect team.after == model_team_share(after, name)
    expect team.budget == if name == "desktop" { 100 } else { 0 }
  }
}

test "really removing a feature frees just what was promised" (items: List<Item>, gone: Feature) {
  whole = draft_from(items, 1)

  // An entry has to stay for as long as another feature's alias points at it.
  var rest = copy whole
  rest.resources.retain((path, _) => {
    not is_in(gone, path)
      or whole.resources.any((other, body) => not is_in(gone, other) and body == :alias(path))
  })

  before = Release.new(files_of(whole))
  after = Release.new(files_of(rest)).ledger
  promised = before.savings.get(gone.label) else 0
  shrinkage = before.ledger.size - after.size
  tables = before.ledger.overhead_of(:table_entry) - after.overhead_of(:table_entry)

  // Nobody owns the stray resources' tables, so they weren't promised.
  expect promised == shrinkage - if gone == :stray { tables } else { 0 }
  expect promised <= shrinkage
}

test "new ids change nothing" (items: List<Item>, first_build: u32, second_build: u32) {
  compared = Pair.new(draft_from(items, first_build), draft_from(items, second_build)).compare()
  expect compared.teams.all((_, team) => team.changes.is_empty() and team.growth() == 0)
}

test "renaming everything adds nothing, and no team grows" (items: List<Item>) {
  before = draft_from(items, 1)
  var after = Draft { build: 2 }
  for path, body in before.resources {
    after.resources[renamed(path)] = if body is :alias(target) {
      :alias(renamed(target))
    } else {
      body
    }
  }

  for _, team in Pair.new(before, after).compare().teams {
    expect team.growth() == 0

    // A feature's odd bytes may move between its own resources.
    expect team.changes.all(change => change.cause is :renamed | :sharing)
  }
}

// This reverses the order of a and b.
fn renamed(path: Str) -> Text { path.replace("/a", "/z").replace("/b", "/y") }
