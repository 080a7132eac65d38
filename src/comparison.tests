import ./fixtures { draft_of, ledger_of, payload }
import ./packer { Body }

fn compare_resources(before: [(Str, Body)], after: [(Str, Body)]) -> Comparison {
  budgets = owners.parse(fixtures.owner_list).budgets
  compare(ledger_of(draft_of(before, 1)), ledger_of(draft_of(after, 2)), budgets)
}

test "a team may grow by exactly its budget of 100, and no more" {
  before = [("tabs/icon", payload(50))]
  expect compare_resources(before, [("tabs/icon", payload(150))]).is_within_budgets()

  over = compare_resources(before, [("tabs/icon", payload(151))])
  expect not over.is_within_budgets() and over.teams["desktop"].excess() == 1
}

test "a team that's left alone with a shared payload grows" {
  font = payload(1000)
  compared = compare_resources([("tabs/font", font), ("video/font", font)], [("video/font", font)])
  expect compared.teams["desktop"].growth() == -512
  expect compared.teams["media"].changes.map(change => (change.cause, change.bytes))
    == [(:sharing, 500)]
}

test "growth that nobody owns is over budget" {
  compared = compare_resources([], [("stray", payload(10))])
  expect compared.teams["(unowned)"].excess() == 22 and not compared.is_within_budgets()
}

test "renumbering changes nothing" {
  resources = [("tabs/a", payload(11)), ("menu/b", payload(11)), ("video/c", Body.alias("tabs/a"))]
  compared = compare_resources(resources, resources)
  expect compared.unchanged_count == 3
  expect compared.teams.all((_, team) => team.growth() == 0 and team.changes.is_empty())
}
