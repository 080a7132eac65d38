import ./fixtures { Pair, pair_of, payload }
import ./packer { Body }

test "a team may grow by exactly its budget of 100, and no more" {
  before = [("tabs/icon", payload(50))]
  expect pair_of(before, [("tabs/icon", payload(150))]).compare().is_within_budgets()

  over = pair_of(before, [("tabs/icon", payload(151))]).compare()
  expect not over.is_within_budgets() and over.teams["desktop"].excess() == 1
}

test "a team that's left alone with a shared payload grows" {
  font = payload(1000)
  compared = pair_of([("tabs/font", font), ("video/font", font)], [("video/font", font)]).compare()
  expect compared.teams["desktop"].growth() == -512
  expect compared.teams["media"].changes.map(change => (change.cause, change.bytes))
    == [(:sharing, 500)]
}

test "growth that nobody owns is over budget" {
  compared = pair_of([], [("stray", payload(10))]).compare()
  expect compared.teams["(unowned)"].excess() == 22 and not compared.is_within_budgets()
}

test "renumbering changes nothing" {
  resources = [("tabs/a", payload(11)), ("menu/b", payload(11)), ("video/c", Body.alias("tabs/a"))]
  compared = pair_of(resources, resources).compare()
  expect compared.unchanged_count == 3
  expect compared.teams.all((_, team) => team.growth() == 0 and team.changes.is_empty())
}

fn Team.causes(self) -> List<Text> { @changes.map(change => "{change.cause.label} {change.path}") }

test "a renamed feature keeps its font when another team starts to use it" {
  font = payload(1000)
  after = [("strip/font", font), ("captions/font", Body.alias("strip/font"))]
  new_owners =
    "team desktop 0\nteam media 0\nfeature strip desktop strip\nfeature captions media captions"
  compared = pair_of([("tabs/font", font)], after, new_owners).compare()
  expect compared.teams["desktop"].causes() == ["renamed strip/font", "sharing strip/font"]
  expect compared.teams["media"].causes() == ["added captions/font"]
}

test "a font that moves within a team isn't taken over from someone who dropped theirs" {
  font = payload(1000)
  compared = pair_of([("stray/font", font), ("tabs/font", font)], [("menu/font", font)]).compare()
  expect compared.teams["desktop"].causes() == ["renamed menu/font", "sharing menu/font"]
  expect compared.teams["(unowned)"].causes() == ["removed stray/font"]
}

test "renaming a feature that shares 5,000 odd-sized strings doesn't grow another team" {
  var draft = packer.Draft { build: 1 }
  for number in 0..5000 {
    for folder in ["a", "b"] {
      draft.resources["{folder}/{number}"] = :string(number.zero_pad(5))
    }
  }

  owner_list = "team desktop 1000\nteam media 1000\nfeature tabs desktop a\nfeature player media b"
  compared = Pair.new(draft, draft, owner_list, owner_list.replace("player", "video")).compare()
  expect compared.teams["desktop"].growth() == 0 and compared.teams["media"].growth() == 0
  expect compared.is_within_budgets()
}
