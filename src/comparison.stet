// Adds up two releases team by team, and files each change under its team.
import ./changes { Change, bytes_for }
import ./ledger { Account, Ledger }
import ./matching { Fate, growth_for, share_for }
import ./owners { Budget }

pub data Team { before: Int = 0, after: Int = 0, budget: Budget = 0, changes: List<Change> = [] }

pub fn Team.growth(self) -> Int { @after - @before }

// Returns how far the team is over its budget, or 0 if it isn't.
pub fn Team.excess(self) -> Int {
  claim result == max(@after - @before - @budget, 0)

  if @growth() > @budget { @growth() - @budget } else { 0 }
}

pub data Comparison {
  teams: Map<Text, Team>,  // Every team that has bytes in either release, or has a budget.
  unchanged_count: Int,    // The resources with nothing to explain, whatever their ids.
}

pub fn Comparison.is_within_budgets(self) -> Bool {
  claim result == every _, team in @teams { team.after - team.before <= team.budget }

  @teams.all((_, team) => team.excess() == 0)
}

type Teams = Map<Text, Team>

fn team_named(edit teams: Teams, name: Str) -> edit Team { teams.get_or_insert(name, Team {}) }

spec fn total_before(teams: Teams) -> Int { teams.values().sum(team => team.before) }
spec fn total_after(teams: Teams) -> Int { teams.values().sum(team => team.after) }

// The part of a team's growth that its changes don't account for.
spec fn unexplained(teams: Teams, name: Str) -> Int {
  team = teams.get(name) else return 0
  team.after - team.before - team.changes.sum(change => change.bytes)
}

fn add_up_shares(before: [Account], after: [Account], budgets: Map<Text, Budget>) -> Teams {
  claim total_before(result) == before.sum(account => account.share)
  claim total_after(result) == after.sum(account => account.share)
  claim every name: Text {
    unexplained(result, name)
      == after.sum(now => share_for(name, now)) - before.sum(was => share_for(name, was))
  }

  var teams = Teams()
  for name, budget in budgets {
    invariant total_before(teams) == 0 and total_after(teams) == 0
    invariant every each: Text { unexplained(teams, each) == 0 }

    team_named(edit teams, name).budget = budget
  }

  for index, account in before {
    invariant total_before(teams) == before[..index].sum(was => was.share)
    invariant total_after(teams) == 0
    invariant every name: Text {
      unexplained(teams, name) == -before[..index].sum(was => share_for(name, was))
    }

    team_named(edit teams, account.owner.team).before += account.share
  }

  for index, account in after {
    invariant total_before(teams) == before.sum(was => was.share)
    invariant total_after(teams) == after[..index].sum(now => now.share)
    invariant every name: Text {
      unexplained(teams, name)
        == after[..index].sum(now => share_for(name, now)) - before.sum(was => share_for(name, was))
    }

    team_named(edit teams, account.owner.team).after += account.share
  }

  teams
}

fn file_changes(edit teams: Teams, explanation: [Change]) {
  claim total_before(teams) == total_before(old teams)
  claim total_after(teams) == total_after(old teams)
  claim every name: Text {
    unexplained(teams, name)
      == unexplained(old teams, name) - explanation.sum(change => bytes_for(name, change))
  }

  for index, change in explanation {
    invariant total_before(teams) == total_before(old teams)
    invariant total_after(teams) == total_after(old teams)
    invariant every name: Text {
      unexplained(teams, name)
        == unexplained(old teams, name) - explanation[..index].sum(each => bytes_for(name, each))
    }

    team_named(edit teams, change.team).changes.push(change)
  }
}

pub fn compare(before: Ledger, after: Ledger, budgets: Map<Text, Budget>) -> Comparison {
  // In each release, the teams' shares plus overhead are the whole file.
  claim total_before(result.teams) + before.overhead() == before.size
  claim total_after(result.teams) + after.overhead() == after.size

  // A team's changes are its whole growth.
  claim every _, team in result.teams {
    team.changes.sum(change => change.bytes) == team.after - team.before
  }

  var teams = add_up_shares(before.accounts, after.accounts, budgets), unchanged_count = 0
  fates = matching.match_up(before.accounts, after.accounts)
  for index, fate in fates {
    // Filing changes leaves both releases' totals alone.
    invariant total_after(teams) == after.accounts.sum(account => account.share)
    invariant total_before(teams) == before.accounts.sum(account => account.share)
    invariant every name: Text {
      unexplained(teams, name) == fates[index..].sum(each => growth_for(name, each))
    }

    explanation = changes.explain(fate)
    if explanation.is_empty() { unchanged_count += 1 }
    file_changes(edit teams, explanation)
  }

  Comparison { teams, unchanged_count }
}
