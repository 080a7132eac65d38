import ./fixtures { pair_of, payload }

fn Bill.lines(self) -> List<Text> {
  @teams.values().flat_map(team => {
    team.lines.map(line => "{line.team} {line.bytes} {line.cause.label} {line.path}")
  })
}

test "a team may be billed exactly its budget of 100, and no more" {
  expect pair_of([], [("tabs/title", :string("x".repeat(84)))]).bill().is_within_budgets()
  expect not pair_of([], [("tabs/title", :string("x".repeat(85)))]).bill().is_within_budgets()
}

test "an alias pays for its own entry, and nothing for a copy that was there" {
  font = ("tabs/font", payload(1000))
  expect pair_of([font], [font, ("video/font", :alias("tabs/font"))]).bill().lines()
    == ["media 12 added video/font"]
}

test "an edit that fits in the padding has no line" {
  billed = pair_of([("tabs/icon", payload(17))], [("tabs/icon", payload(32))]).bill()
  expect billed.lines().is_empty() and billed.overhead == 0
  expect billed.teams["desktop"].growth == 15
}

test "those who still use an edited copy pay for all of it" {
  font = payload(1024)
  billed =
    pair_of([("tabs/font", font), ("video/font", font)], [("tabs/font", payload(1024, 'y'))]).bill()
  expect billed.lines() == ["desktop 512 edited tabs/font", "media -524 removed video/font"]
}

test "a removed resource's credit follows its path, or else its feature" {
  (listing, team) = each(
    ("feature tabs media tabs", "media"),
    ("feature tabs media", "media"),
    ("feature strip media tabs", "media"),
    ("feature strip media tabs/icon", "media"),
    ("feature strip media tab tabs/ tabs/ico tabs/icon/x icon", "desktop"),
    ("team web 0\nfeature tabs web\nfeature strip media tabs", "media"),
    ("team web 0\nfeature tabs media tabs\nfeature strip web tabs/icon", "web"),
    ("", "desktop"),
  )

  expect pair_of([("tabs/icon", payload(16))], [], "team media 0\n{listing}").bill().lines()
    == ["{team} -28 removed tabs/icon"]
}

test "a removed resource that nobody owned is credited to nobody, unless it's listed now" {
  (path, team) = each(("video", "(unowned)"), ("stray", "media"))
  expect pair_of([("stray", payload(16))], [], "team media 0\nfeature video media {path}")
      .bill()
      .lines()
    == ["{team} -28 removed stray"]
}

test "a rename whose old path is used again only pays for its entry" {
  (first, second) = (payload(16), payload(48))
  billed =
    pair_of([("tabs/a", first), ("tabs/b", second)], [("tabs/b", first), ("tabs/c", second)]).bill()
  expect billed.lines() == ["desktop 12 added tabs/c", "desktop -12 removed tabs/a"]
}
