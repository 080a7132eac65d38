import ./bundle { Content }
import ./owners { Owner }

fn icon() -> Account {
  Account {
    path: "icon",
    owner: Owner { team: "ui", feature: "tabs" },
    content: Content { size: 96, digest: [0; 32] },
    feature_count: 1,
    share: 112,
  }
}

fn lines(fate: Fate) -> List<Text> {
  explain(fate)
    .map(each => "{each.team} {each.bytes} {each.cause.label} {each.path}: {each.detail}")
}

expect lines(:kept(icon(), icon())).is_empty()
expect lines(:added(icon())) == ["ui 112 added icon: 96 bytes"]
expect lines(:removed(icon())) == ["ui -112 removed icon: 96 bytes"]

test "an edit is reported even if the size is the same" {
  now = Account { ..icon(), content: Content { size: 96, digest: [1; 32] } }
  expect lines(:kept(icon(), now)) == ["ui 0 edited icon: was 96 bytes; now 96 bytes"]
}

test "a move to another feature of the same team changes nothing" {
  now = Account { ..icon(), owner: Owner { team: "ui", feature: "menu" } }
  expect lines(:kept(icon(), now)).is_empty()
}

test "several things can happen to one resource" {
  owner = Owner { team: "art", feature: "brand" }
  expect lines(:kept(icon(), Account {
    ..icon(),
    path: "logo",
    owner,
    feature_count: 2,
    share: 62,
  }))
    == [
      "ui -112 handed over icon: to art",
      "art 112 taken over logo: from ui",
      "art 0 renamed logo: was icon",
      "art -50 sharing logo: its share went from 112 to 62, as its users went from 1 to 2 features",
    ]
}
