// Adds up two releases team by team, for both `compare` and `bill`.
import ./ledger { Account }
import ./matching { share_for }
import ./owners { Budget }

// A team's shares of the old and the new release, and what a command lists under it. Those items
// are `compare`'s changes, or the lines of a bill.
pub data Team<Item> { before: Int = 0, after: Int = 0, budget: Budget = 0, items: List<Item> = [] }

// By name, every team that has bytes in either release, or has a budget.
pub type Teams<Item> = Map<Text, Team<Item>>

pub fn Team.growth(self) -> Int { @after - @before }

// Returns how far an amount is over its budget, or 0 if it isn't.
pub fn excess(bytes: Int, budget: Budget) -> Int {
  claim result == max(bytes - budget, 0)

  if bytes > budget { bytes - budget } else { 0 }
}

pub fn team_named<Item>(edit teams: Teams<Item>, name: Str) -> edit Team<Item> {
  teams.get_or_insert(name, Team<Item> {})
}

// True if the item is listed under the team of this name.
pub spec fn is_filed<Item: Equal>(item: Item, name: Str, teams: Teams<Item>) -> Bool {
  teams.get(name) is some(team) and team.items.has(item)
}

pub spec fn total_before<Item: Copy>(teams: Teams<Item>) -> Int {
  teams.values().sum(team => team.before)
}

pub spec fn total_after<Item: Copy>(teams: Teams<Item>) -> Int {
  teams.values().sum(team => team.after)
}

// The shares of a team's own resources.
pub spec fn team_share(name: Str, accounts: [Account]) -> Int {
  accounts.sum(account => share_for(name, account))
}

// A team's old share, new share and budget. One that isn't there has nothing but zeros.
pub spec fn figures<Item>(teams: Teams<Item>, name: Str) -> (Int, Int, Int) {
  team = teams.get(name) else return (0, 0, 0)
  (team.before, team.after, team.budget)
}

// True if each team has the shares of its own resources, and the budget that's listed for it.
pub spec fn are_figures_right<Item>(
  teams: Teams<Item>,
  before: [Account],
  after: [Account],
  budgets: Map<Text, Budget>,
) -> Bool {
  every name: Text {
    figures(teams, name)
      == (team_share(name, before), team_share(name, after), budgets.get(name) else 0)
  }
}

pub fn add_up_shares<Item: Copy>(
  before: [Account],
  after: [Account],
  budgets: Map<Text, Budget>,
) -> Teams<Item> {
  claim total_before(result) == before.sum(account => account.share)
  claim total_after(result) == after.sum(account => account.share)
  claim are_figures_right(result, before, after, budgets)
  claim every _, team in result { team.items.is_empty() }

  var teams = Teams<Item>()
  for name, budget in budgets {
    invariant total_before(teams) == 0 and total_after(teams) == 0
    invariant every _, team in teams { team.items.is_empty() }
    invariant every each: Text {
      figures(teams, each) == (0, 0, if _rest.has(each) { 0 } else { budgets.get(each) else 0 })
    }

    team_named(edit teams, name).budget = budget
  }

  for index, account in before {
    invariant total_before(teams) == before[..index].sum(was => was.share)
    invariant total_after(teams) == 0
    invariant every _, team in teams { team.items.is_empty() }
    invariant are_figures_right(teams, before[..index], [], budgets)

    team_named(edit teams, account.owner.team).before += account.share
  }

  for index, account in after {
    invariant total_before(teams) == before.sum(was => was.share)
    invariant total_after(teams) == after[..index].sum(now => now.share)
    invariant every _, team in teams { team.items.is_empty() }
    invariant are_figures_right(teams, before, after[..index], budgets)

    team_named(edit teams, account.owner.team).after += account.share
  }

  teams
}
