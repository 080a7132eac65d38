import ./fixtures { draft_of, files_of, payload }
import ./packer { Body }
import ./release { Release }

fn bill_for(
  before: [(Str, Body)],
  after: [(Str, Body)],
  new_owners: Str = fixtures.owner_list,
) -> Bill {
  previous = Release.new(files_of(draft_of(before, 1)))
  current = Release.new(files_of(draft_of(after, 2), new_owners))
  bill(previous.ledger, current.ledger, previous.owners, current.owners, none)
}

fn Bill.lines(self) -> List<Text> {
  @teams.values().flat_map(team => {
    team.lines.map(line => "{line.team} {line.bytes} {line.cause.label} {line.path}")
  })
}

test "a team may be billed exactly its budget of 100, and no more" {
  expect bill_for([], [("tabs/title", :string("x".repeat(84)))]).is_within_budgets()
  expect not bill_for([], [("tabs/title", :string("x".repeat(85)))]).is_within_budgets()
}

test "an alias pays for its own entry, and nothing for a copy that was there" {
  font = ("tabs/font", payload(1000))
  expect bill_for([font], [font, ("video/font", :alias("tabs/font"))]).lines()
    == ["media 12 added video/font"]
}

test "an edit that fits in the padding has no line" {
  billed = bill_for([("tabs/icon", payload(17))], [("tabs/icon", payload(32))])
  expect billed.lines().is_empty() and billed.overhead == 0
  expect billed.teams["desktop"].growth == 15
}

test "those who still use an edited copy pay for all of it" {
  font = payload(1024)
  billed =
    bill_for([("tabs/font", font), ("video/font", font)], [("tabs/font", payload(1024, 'y'))])
  expect billed.lines() == ["desktop 512 edited tabs/font", "media -524 removed video/font"]
}

test "a removed resource's credit follows its path, or else its feature" {
  (listing, team) = each(
    ("feature tabs media tabs", "media"),
    ("feature tabs media", "media"),
    ("feature strip media tabs", "media"),
    ("feature strip media tabs/icon", "media"),
    ("feature strip media tab tabs/ tabs/ico tabs/icon/x icon", "desktop"),
    ("team web 0\nfeature tabs web\nfeature strip media tabs", "media"),
    ("team web 0\nfeature tabs media tabs\nfeature strip web tabs/icon", "web"),
    ("", "desktop"),
  )

  expect bill_for([("tabs/icon", payload(16))], [], "team media 0\n{listing}").lines()
    == ["{team} -28 removed tabs/icon"]
}

test "a removed resource that nobody owned is credited to nobody, unless it's listed now" {
  (path, team) = each(("video", "(unowned)"), ("stray", "media"))
  expect bill_for([("stray", payload(16))], [], "team media 0\nfeature video media {path}").lines()
    == ["{team} -28 removed stray"]
}

test "a rename whose old path is used again only pays for its entry" {
  (first, second) = (payload(16), payload(48))
  billed =
    bill_for([("tabs/a", first), ("tabs/b", second)], [("tabs/b", first), ("tabs/c", second)])
  expect billed.lines() == ["desktop 12 added tabs/c", "desktop -12 removed tabs/a"]
}
