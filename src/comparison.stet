// Adds up two releases team by team, and files each change under its team.
import ./changes { Change, adds, bytes_for }
import ./ledger { Account, Ledger, overhead_in }
import ./matching { Fate, growth_for, has_path, share_for, surplus }
import ./owners { Budget }

pub data Team { before: Int = 0, after: Int = 0, budget: Budget = 0, changes: List<Change> = [] }

pub fn Team.growth(self) -> Int { @after - @before }

// Returns how far the team is over its budget, or 0 if it isn't.
pub fn Team.excess(self) -> Int {
  claim result == max(@after - @before - @budget, 0)

  if @growth() > @budget { @growth() - @budget } else { 0 }
}

pub data Comparison {
  teams: Map<Text, Team>,  // Every team that has bytes in either release, or has a budget.
  unchanged_count: Int,    // The resources with nothing to explain, whatever their ids.
}

pub fn Comparison.is_within_budgets(self) -> Bool {
  claim result == every _, team in @teams { team.after - team.before <= team.budget }

  @teams.all((_, team) => team.excess() == 0)
}

pub type Teams = Map<Text, Team>

fn team_named(edit teams: Teams, name: Str) -> edit Team { teams.get_or_insert(name, Team {}) }

spec fn total_before(teams: Teams) -> Int { teams.values().sum(team => team.before) }
spec fn total_after(teams: Teams) -> Int { teams.values().sum(team => team.after) }

// The part of a team's growth that its changes don't account for.
spec fn unexplained(teams: Teams, name: Str) -> Int {
  team = teams.get(name) else return 0
  team.after - team.before - team.changes.sum(change => change.bytes)
}

// The shares of a team's own resources.
pub spec fn share_of(name: Str, accounts: [Account]) -> Int {
  accounts.sum(account => share_for(name, account))
}

// A team's old share, new share and budget. One that isn't there has nothing but zeros.
spec fn figures(teams: Teams, name: Str) -> (Int, Int, Int) {
  team = teams.get(name) else return (0, 0, 0)
  (team.before, team.after, team.budget)
}

// True if each team has the shares of its own resources, and the budget that's listed for it.
spec fn are_figures_right(
  teams: Teams,
  before: [Account],
  after: [Account],
  budgets: Map<Text, Budget>,
) -> Bool {
  every name: Text {
    figures(teams, name)
      == (share_of(name, before), share_of(name, after), budgets.get(name) else 0)
  }
}

pub fn add_up_shares(before: [Account], after: [Account], budgets: Map<Text, Budget>) -> Teams {
  claim total_before(result) == before.sum(account => account.share)
  claim total_after(result) == after.sum(account => account.share)
  claim are_figures_right(result, before, after, budgets)
  claim every _, team in result { team.changes.is_empty() }

  var teams = Teams()
  for name, budget in budgets {
    invariant total_before(teams) == 0 and total_after(teams) == 0
    invariant every _, team in teams { team.changes.is_empty() }
    invariant every each: Text {
      figures(teams, each) == (0, 0, if _rest.has(each) { 0 } else { budgets.get(each) else 0 })
    }

    team_named(edit teams, name).budget = budget
  }

  for index, account in before {
    invariant total_before(teams) == before[..index].sum(was => was.share)
    invariant total_after(teams) == 0
    invariant every _, team in teams { team.changes.is_empty() }
    invariant are_figures_right(teams, before[..index], [], budgets)

    team_named(edit teams, account.owner.team).before += account.share
  }

  for index, account in after {
    invariant total_before(teams) == before.sum(was => was.share)
    invariant total_after(teams) == after[..index].sum(now => now.share)
    invariant every _, team in teams { team.changes.is_empty() }
    invariant are_figures_right(teams, before, after[..index], budgets)

    team_named(edit teams, account.owner.team).after += account.share
  }

  teams
}

spec fn are_under_their_teams(teams: Teams) -> Bool {
  every name, team in teams {
    every change in team.changes { change.team == name }
  }
}

spec fn is_filed(change: Change, teams: Teams) -> Bool {
  teams.get(change.team) is some(team) and team.changes.has(change)
}

fn file_changes(edit teams: Teams, explanation: [Change]) {
  claim every change: Change {
    is_filed(change, teams) == (is_filed(change, old teams) or explanation.has(change))
  }

  claim if are_under_their_teams(old teams) { are_under_their_teams(teams) }
  claim every name: Text { figures(teams, name) == figures(old teams, name) }
  claim total_before(teams) == total_before(old teams)
  claim total_after(teams) == total_after(old teams)
  claim every name: Text {
    unexplained(teams, name)
      == unexplained(old teams, name) - explanation.sum(change => bytes_for(name, change))
  }

  for index, change in explanation {
    invariant if are_under_their_teams(old teams) { are_under_their_teams(teams) }
    invariant every each: Change {
      is_filed(each, teams) == (is_filed(each, old teams) or explanation[..index].has(each))
    }

    invariant every name: Text { figures(teams, name) == figures(old teams, name) }
    invariant total_before(teams) == total_before(old teams)
    invariant total_after(teams) == total_after(old teams)
    invariant every name: Text {
      unexplained(teams, name)
        == unexplained(old teams, name) - explanation[..index].sum(each => bytes_for(name, each))
    }

    team_named(edit teams, change.team).changes.push(change)
  }
}

// Rule 3. The change adds a resource whose path is new, and whose content is at more new paths than
// renames can explain.
spec fn is_fair_addition(change: Change, before: [Account], after: [Account]) -> Bool {
  any now in after {
    adds(now, change) and not has_path(before, now.path) and surplus(now.content, before, after) > 0
  }
}

// True if the resource at this path has the same content, owner and sharing in both releases.
spec fn is_only_renumbered(path: Str, before: [Account], after: [Account]) -> Bool {
  any now in after { now.path == path and before.has(now) }
}

pub spec fn is_unlike_all(now: Account, before: [Account]) -> Bool {
  every was in before { was.path != now.path and was.content != now.content }
}

spec fn is_listed_as_added(now: Account, teams: Teams) -> Bool {
  teams.get(now.owner.team) is some(team) and any change in team.changes { adds(now, change) }
}

pub fn compare(before: Ledger, after: Ledger, budgets: Map<Text, Budget>) -> Comparison {
  // In each release, the teams' shares plus overhead are the whole file.
  claim total_before(result.teams) + overhead_in(before.parts) == before.size
  claim total_after(result.teams) + overhead_in(after.parts) == after.size

  claim are_figures_right(result.teams, before.accounts, after.accounts, budgets)

  // Nobody gets past the check by being left out of it, and nobody is blamed for another's growth.
  claim result.is_within_budgets() == every name: Text {
    share_of(name, after.accounts) - share_of(name, before.accounts) <= (budgets.get(name) else 0)
  }

  // A team's changes are its whole growth.
  claim every _, team in result.teams {
    team.changes.sum(change => change.bytes) == team.after - team.before
  }

  // What was only renumbered or renamed is never listed as added, and what's really new always is.
  claim every _, team in result.teams {
    every change in team.changes {
      if change.cause == :added { is_fair_addition(change, before.accounts, after.accounts) }
    }
  }

  claim every now in after.accounts {
    if is_unlike_all(now, before.accounts) { is_listed_as_added(now, result.teams) }
  }

  // What was only renumbered isn't listed under any other cause either.
  claim every _, team in result.teams {
    every change in team.changes {
      not is_only_renumbered(change.path, before.accounts, after.accounts)
    }
  }

  var teams = add_up_shares(before.accounts, after.accounts, budgets), unchanged_count = 0
  fates = matching.match_up(before.accounts, after.accounts)
  for index, fate in fates {
    // Filing changes leaves every figure alone.
    invariant are_figures_right(teams, before.accounts, after.accounts, budgets)
    invariant total_after(teams) == after.accounts.sum(account => account.share)
    invariant total_before(teams) == before.accounts.sum(account => account.share)
    invariant every name: Text {
      unexplained(teams, name) == fates[index..].sum(each => growth_for(name, each))
    }

    invariant are_under_their_teams(teams)
    invariant every change: Change {
      if is_filed(change, teams) and change.cause == :added {
        is_fair_addition(change, before.accounts, after.accounts)
      }
    }

    invariant every change: Change {
      if is_filed(change, teams) {
        not is_only_renumbered(change.path, before.accounts, after.accounts)
      }
    }

    invariant every done in fates[..index] {
      if done is :added(now) { is_listed_as_added(now, teams) }
    }

    prove if fate is :added(now) {
      fates.count(each => matching.is_addition_of(now.content, each)) > 0
    }

    prove if fate is :added(now) { surplus(now.content, before.accounts, after.accounts) > 0 }
    explanation = changes.explain(fate)
    if explanation.is_empty() { unchanged_count += 1 }
    file_changes(edit teams, explanation)
  }

  Comparison { teams, unchanged_count }
}
