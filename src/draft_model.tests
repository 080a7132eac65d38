// Generates drafts, and works out their shares by a slow model that's written from the rules in
// NOTES.md. It calls none of the code that reads bundles or divides them.
//
// model.tests is the main model, of all that the commands print for a plan. This smaller one shares
// nothing with it. It knows no layout, its releases go through the packer, and its inputs shrink
// resource by resource, so a failure here is the easier one to read.
import ./packer { Draft }

// These are in order of team and then of name, which is how odd bytes are handed out.
pub table Feature | label: Str  | team: Str {
  stray           | "(unowned)" | "(unowned)"
  menu            | "menu"      | "desktop"
  tabs            | "tabs"      | "desktop"
  video           | "video"     | "media"
}

// There are few names and contents, so that resources often collide.
pub table Name | text: Str {
  a            | "a"
  b            | "b"
  nested       | "deep/er/a"
}

pub table Phrase | text: Str {
  empty          | ""
  short          | "yes"
  other          | "non"
  long           | "a rather longer one"
}

pub data Spot { feature: Feature, name: Name }
pub type Holding = payload(Phrase) | string(Phrase) | alias(earlier: u8)
pub data Item { spot: Spot, holding: Holding }

fn Spot.path(self) -> Text { "{@feature.name}/{@name.text}" }

// An alias points at one of the earlier resources that aren't aliases.
pub fn draft_from(items: [Item], build: u32) -> Draft {
  var draft = Draft { build }, targets = List<Text>()
  for item in items {
    path = item.spot.path()
    if draft.resources.has(path) { continue }
    draft.resources[path] = match item.holding {
      :payload(content) => :payload(content.text.bytes)
      :string(content) => :string(content.text)
      :alias(_) if targets.is_empty() => continue
      :alias(earlier) => :alias(targets[Int(earlier) % targets.size])
    }

    if item.holding is not :alias(_) { targets.push(path) }
  }

  draft
}

// Everything that's read to load a resource, as a description and a size.
fn model_needs(draft: Draft, path: Str) -> List<(Text, Int)> {
  rest: List<(Text, Int)> = match draft.resources[path] {
    :payload(bytes) => [("payload {bytes.utf8_lossy()}", 4 + bytes.size)]
    :string(text) => [("string {text}", 4 + text.size)]
    :alias(target) => model_needs(draft, target)
  }

  rest + [("entry {path}", 12)]
}

pub fn is_in(feature: Feature, path: Str) -> Bool { path.starts_with("{feature.name}/") }

fn model_feature_needs(draft: Draft, feature: Feature) -> Set<(Text, Int)> {
  paths = draft.resources.keys().filter(path => is_in(feature, path))
  Set.of(paths.flat_map(path => model_needs(draft, path)))
}

// Deals out each thing's bytes one at a time, among the features that need it.
pub fn model_share(draft: Draft, feature: Feature) -> Int {
  var share = 0
  for thing in model_feature_needs(draft, feature) {
    users = Feature.all.filter(user => model_feature_needs(draft, user).has(thing))
    for byte in 0..thing.1 {
      if users[byte % users.size] == feature { share += 1 }
    }
  }

  share
}

pub fn model_team_share(draft: Draft, team: Str) -> Int {
  Feature.all.sum(feature => if feature.team == team { model_share(draft, feature) } else { 0 })
}
