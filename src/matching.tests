import random
import ./fixtures { draft_of, ledger_of }
import ./packer { Body }

// Each resource is written as PATH=CONTENT. The two releases are different builds.
fn accounts(resources: Str, build: u32) -> List<Account> {
  bodies = resources.words().map(word => {
    (path, content) = word.cut('=')
    (path, Body.string(content else ""))
  })

  ledger_of(draft_of(bodies, build)).accounts
}

fn fates(before: Str, after: Str) -> Text {
  match_up(accounts(before, 1), accounts(after, 2))
    .map(fate => match fate {
      :removed(was) => "-{was.path}"
      :added(now) => "+{now.path}"
      :kept(was, now) => "{was.path}>{now.path}"
    })
    .join(" ")
}

expect fates("", "") == ""

// The same path is the same resource, whatever its id or its content.
expect fates("a=1 b=2 c=3", "a=1 b=2 c=3") == "a>a b>b c>c"
expect fates("a=1 b=2", "a=2 b=1") == "a>a b>b"

// The same content under a path that's gone is a rename, unless it was edited too.
expect fates("a=1", "tabs/b=1") == "a>tabs/b"
expect fates("a=1", "b=2") == "-a +b"

// Paths are matched first, so a rename isn't seen if either of its paths is in both releases.
expect fates("tabs/a=1 tabs/b=2", "tabs/b=1 tabs/c=2") == "-tabs/a tabs/b>tabs/b +tabs/c"
expect fates("a=1", "a=2 b=1") == "a>a +b"
expect fates("a=1 b=2", "b=1") == "-a b>b"

// A copy is new, and one resource can't be renamed twice.
expect fates("b=1", "a=1 b=1") == "b>b +a"
expect fates("a=1", "b=1 c=1") == "a>b +c"
expect fates("a=1 b=1", "c=1") == "a>c -b"

// Among equal contents, the same feature counts for most, then the same team, and then the same
// last name.
expect fates("menu/ok=1 tabs/yes=1", "tabs/ok=1") == "-menu/ok tabs/yes>tabs/ok"
expect fates("menu/yes=1 video/ok=1", "tabs/ok=1") == "menu/yes>tabs/ok -video/ok"
expect fates("tabs/a=1 tabs/b=1", "tabs/x/b=1 tabs/y/a=1") == "tabs/a>tabs/y/a tabs/b>tabs/x/b"
expect fates("tabs/a=1 tabs/b=1", "video/b=1") == "-tabs/a tabs/b>video/b"

test "a string that's renamed in each language isn't new because a language is added" {
  expect fates("de/ok=1 en/ok=1", "ar/okay=1 de/okay=1 en/okay=1")
    == "de/ok>de/okay en/ok>en/okay +ar/okay"
}

test "nor is one whose table is renamed" {
  expect fates("lang/de/ok=1 lang/en/ok=1", "text/ar/ok=1 text/de/ok=1 text/en/ok=1")
    == "lang/de/ok>text/de/ok lang/en/ok>text/en/ok +text/ar/ok"
}

fn with_name(path: Str, level: Size, name: Str) -> Text {
  var names = path.split('/').list()
  names[level] = name
  names.join("/")
}

// Every resource has the same content and owner, so only the paths show what happened.
test "when one name changes, the renames are told apart from new copies" (seed: u64) {
  var rng = random.new(seed)
  depth = 2 + rng.below(5)
  renamed_level = rng.below(depth)
  copied_level = (renamed_level + 1 + rng.below(depth - 1)) % depth

  var before = "", after = "", expected = Set<Text>()
  for _ in 0..rng.below(12) {
    names = List.filled_by(depth, _ => ["m", "n"][rng.below(2)])
    was = names.join("/")
    now = if names[renamed_level] == "m" { with_name(was, renamed_level, "renamed") } else { was }
    copied = with_name(now, copied_level, ["a", "z"][rng.below(2)])
    before.add("{was}=1 ")
    after.add("{now}=1 {copied}=1 ")
    expected.extend(["{was}>{now}", "+{copied}"])
  }

  expect fates(before, after).words().map(fate => copy fate).sorted() == expected.keys().sorted()
}
