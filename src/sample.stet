// Invents two releases of a browser, with an example of each cause that `compare` gives. No copy is
// ever split or merged, since the packer stores equal contents once.
import random
import xxh
import ./packer { Body, Draft }
import ./release { Files }

// Ids are 32 bits wide, so a bundle can't hold many more.
pub type ExtraCount = Int where 0 <= it <= 1_000_000_000

pub data Sample { before: Files, after: Files }

const shared_owners = """
  # team NAME BUDGET, where the budget is how many bytes the team may grow by
  team desktop 20000
  team devtools 10000
  team media 50000
  team security 5000
  team translation 1000

  # feature NAME TEAM PATH...
  feature tabs desktop ui/tabs
  feature settings desktop ui/settings
  feature inspector devtools inspector
  feature player media media/player
  feature passwords security passwords ui/settings/passwords
  feature locales translation locales

  """

const owners_before = "feature pdf desktop pdf\nfeature coupons desktop coupons\n"
const owners_after = "feature pdf media pdf\nfeature captions media media/captions\n"

// Stands in for a real file. The same label and size always give the same bytes.
fn asset(label: Str, size: Size) -> Body {
  var rng = random.new(xxh.xxh64(label))
  :payload(rng.bytes(size))
}

fn first_release(build: u32) -> Draft {
  resources = Map.of_pairs<Text, Body>([
    ("coupons/finder.js", asset("coupons", 26_500)),
    ("coupons/tag.svg", :alias("ui/tabs/icons/pin.svg")),
    ("inspector/console.js", asset("console", 88_214)),
    ("inspector/mono.woff", asset("mono", 41_000)),
    ("inspector/title", :string("Developer tools")),
    ("locales/de/cancel", :string("Abbrechen")),
    ("locales/de/ok", :string("OK")),
    ("locales/en/cancel", :string("Cancel")),
    ("locales/en/ok", :string("OK")),
    ("media/player/controls.js", asset("controls", 31_870)),
    ("media/player/play.svg", asset("play", 640)),
    ("passwords/common.txt", asset("common", 52_300)),
    ("passwords/dismiss", :string("Cancel")),
    ("pdf/mono.woff", asset("mono", 41_000)),
    ("pdf/viewer.js", asset("viewer", 64_120)),
    ("ui/settings/icons/cog.svg", asset("gear", 1_204)),
    ("ui/settings/page.js", asset("page", 47_655)),
    ("ui/settings/passwords/key.svg", asset("key", 915)),
    ("ui/settings/sans.woff", :alias("ui/tabs/sans.woff")),
    ("ui/tabs/icons/close.svg", asset("close", 388)),
    ("ui/tabs/icons/pin.svg", asset("pin", 702)),
    ("ui/tabs/sans.woff", asset("sans", 60_000)),
    ("ui/tabs/strip.js", asset("strip", 22_410)),
  ])

  Draft { build, resources }
}

fn second_release(build: u32) -> Draft {
  var draft = first_release(build)
  edit resources = draft.resources

  // Coupons is gone, and captions is new. It borrows a font that two features were paying for.
  resources.retain((path, _) => not path.starts_with("coupons/"))
  resources["media/captions/model.bin"] = asset("model", 120_000)
  resources["media/captions/sans.woff"] = :alias("ui/tabs/sans.woff")
  resources["media/captions/title"] = :string("Live captions")
  resources["locales/fr/cancel"] = :string("Annuler")
  resources["locales/fr/ok"] = :string("OK")

  // Two scripts and a string are edited, and an icon is renamed.
  resources["inspector/console.js"] = asset("console", 93_902)
  resources["ui/tabs/strip.js"] = asset("strip", 21_150)
  resources["inspector/title"] = :string("Inspector")
  _ = resources.swap_remove("ui/settings/icons/cog.svg")
  resources["ui/settings/icons/gear.svg"] = asset("gear", 1_204)

  // The build leaves behind a payload that nothing uses.
  draft.leftovers.push(List.filled(2_048, u8(0xee)))
  draft
}

// Adds small resources at random. About one in ten is added, removed, edited or renamed.
fn add_extras(edit before: Draft, edit after: Draft, count: ExtraCount) {
  homes = ["inspector", "locales", "media/player", "passwords", "pdf", "ui/settings", "ui/tabs"]
  var rng = random.new(before.build)
  for number in 0..count {
    path = "{homes[rng.below(homes.size)]}/extra/{number / 1000}/{number}"
    content = rng.below(count)  // Some are drawn more than once, and so are shared.
    body = if content % 2 == 0 {
      Body.string("Message number {content}")
    } else {
      asset("{content}", 20 + content % 400)
    }

    fate = rng.below(40)
    if fate != 0 { before.resources[path] = body }
    match fate {
      1 => {}
      2 => after.resources[path] = asset(path, rng.below(500))
      3 => after.resources["{path}.new"] = body
      else => after.resources[path] = body
    }
  }
}

fn files_of(draft: Draft, own_lines: Str) -> Files {
  packed = packer.pack(draft)
  Files { bundle: packed.bundle, names: packed.names, owners: shared_owners + own_lines }
}

pub fn invent(seed: u16, extra_count: ExtraCount) -> Sample {
  build = 4100 + 2 * u32(seed)
  var before = first_release(build), after = second_release(build + 1)
  add_extras(edit before, edit after, extra_count)
  Sample { before: files_of(before, owners_before), after: files_of(after, owners_after) }
}

test "both releases can be read, and everything in them has an owner" (seed: u16, extra_count: u8) {
  made = invent(seed, extra_count)
  for files in [made.before, made.after] {
    loaded = release.Release.new(files)
    expect loaded.stale_paths.is_empty()
    expect loaded.ledger.accounts.all(account => not account.owner.team.starts_with("("))
  }
}

expect invent(3, 50) == invent(3, 50)
