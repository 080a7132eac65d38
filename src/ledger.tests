import ./draft_model { Feature, Item, draft_from, model_share }
import ./fixtures { draft_of, ledger_of, payload }

expect split(11, 3) == [4, 4, 3]
expect split(2, 4) == [1, 1, 0, 0]

fn shares(ledger: Ledger) -> Text {
  ledger.accounts.map(account => "{account.path} {account.share}").join(", ")
}

test "a resource pays for its entry and its content, and the rest is overhead" {
  var draft = draft_of([("tabs/icon", payload(100)), ("video/title", :string("Play"))])
  draft.leftovers.push("leftover".bytes)
  ledger = ledger_of(draft)
  expect shares(ledger) == "tabs/icon 112, video/title 20"

  // The header, the padding, two tables and the leftover.
  expect ledger.overhead() == 24 + (8 + 12 + 4) + 2 * 12 + 12
  expect ledger.size == 216
}

test "features pay equal shares, however many resources they have" (build: u32) {
  font = payload(1001)
  ledger = ledger_of(draft_of([("video/a", font), ("tabs/b", font), ("tabs/a", font)], build))
  expect shares(ledger) == "tabs/a {12 + 251}, tabs/b {12 + 250}, video/a {12 + 500}"
  expect ledger.accounts.all(account => account.feature_count == 2)
}

test "an alias pays for its own entry, and shares its target's entry and content" {
  ledger = ledger_of(draft_of([("tabs/icon", payload(100)), ("video/icon", :alias("tabs/icon"))]))
  expect shares(ledger) == "tabs/icon {6 + 50}, video/icon {12 + 6 + 50}"
}

test "a resource that nobody owns still pays its share" {
  ledger = ledger_of(draft_of([("stray", payload(100)), ("tabs/icon", payload(100))]))
  expect shares(ledger) == "stray 62, tabs/icon 62"
}

test "each feature's share is the model's" (items: List<Item>, build: u32) {
  draft = draft_from(items, build)
  accounts = ledger_of(draft).accounts
  for feature in Feature.all {
    own = accounts.filter(account => account.owner.feature == feature.label)
    expect own.sum(account => account.share) == model_share(draft, feature)
  }
}
