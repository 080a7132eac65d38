// Explains each team's growth between two releases, by filing each change under its team.
import ./changes { Change, adds, bytes_for }
import ./ledger { Account, Ledger, overhead_in }
import ./matching { Fate, growth_for, has_path, surplus }
import ./owners { Budget }
import ./team_totals {
  Teams, add_up_shares, are_figures_right, excess, figures, is_filed, team_named, team_share,
  total_after, total_before,
}

pub data Comparison {
  teams: Teams<Change>,
  unchanged_count: Int,  // The resources with nothing to explain, whatever their ids.
}

pub fn Comparison.is_within_budgets(self) -> Bool {
  claim result == every _, team in @teams { team.after - team.before <= team.budget }

  @teams.all((_, team) => excess(team.growth(), team.budget) == 0)
}

// The part of a team's growth that its changes don't account for.
spec fn unexplained(teams: Teams<Change>, name: Str) -> Int {
  team = teams.get(name) else return 0
  team.after - team.before - team.items.sum(change => change.bytes)
}

spec fn are_under_their_teams(teams: Teams<Change>) -> Bool {
  every name, team in teams {
    every change in team.items { change.team == name }
  }
}

fn file_changes(edit teams: Teams<Change>, explanation: [Change]) {
  claim every change: Change {
    is_filed(change, change.team, teams)
      == (is_filed(change, change.team, old teams) or explanation.has(change))
  }

  claim if are_under_their_teams(old teams) { are_under_their_teams(teams) }
  claim every name: Text { figures(teams, name) == figures(old teams, name) }
  claim total_before(teams) == total_before(old teams)
  claim total_after(teams) == total_after(old teams)
  claim every name: Text {
    unexplained(teams, name)
      == unexplained(old teams, name) - explanation.sum(change => bytes_for(name, change))
  }

  for index, change in explanation {
    invariant if are_under_their_teams(old teams) { are_under_their_teams(teams) }
    invariant every each: Change {
      is_filed(each, each.team, teams)
        == (is_filed(each, each.team, old teams) or explanation[..index].has(each))
    }

    invariant every name: Text { figures(teams, name) == figures(old teams, name) }
    invariant total_before(teams) == total_before(old teams)
    invariant total_after(teams) == total_after(old teams)
    invariant every name: Text {
      unexplained(teams, name)
        == unexplained(old teams, name) - explanation[..index].sum(each => bytes_for(name, each))
    }

    team_named(edit teams, change.team).items.push(change)
  }
}

// Rule 3. The change adds a resource whose path is new, and whose content is at more new paths than
// renames can explain.
spec fn is_fair_addition(change: Change, before: [Account], after: [Account]) -> Bool {
  any now in after {
    adds(now, change) and not has_path(before, now.path) and surplus(now.content, before, after) > 0
  }
}

// True if the resource at this path has the same content, owner and sharing in both releases.
spec fn is_only_renumbered(path: Str, before: [Account], after: [Account]) -> Bool {
  any now in after { now.path == path and before.has(now) }
}

pub spec fn is_unlike_all(now: Account, before: [Account]) -> Bool {
  every was in before { was.path != now.path and was.content != now.content }
}

spec fn is_listed_as_added(now: Account, teams: Teams<Change>) -> Bool {
  teams.get(now.owner.team) is some(team) and any change in team.items { adds(now, change) }
}

pub fn compare(before: Ledger, after: Ledger, budgets: Map<Text, Budget>) -> Comparison {
  // In each release, the teams' shares plus overhead are the whole file.
  claim total_before(result.teams) + overhead_in(before.parts) == before.size
  claim total_after(result.teams) + overhead_in(after.parts) == after.size

  claim are_figures_right(result.teams, before.accounts, after.accounts, budgets)

  // Nobody gets past the check by being left out of it, and nobody is blamed for another's growth.
  claim result.is_within_budgets() == every name: Text {
    team_share(name, after.accounts) - team_share(name, before.accounts)
      <= (budgets.get(name) else 0)
  }

  // A team's changes are its whole growth.
  claim every _, team in result.teams {
    team.items.sum(change => change.bytes) == team.after - team.before
  }

  // What was only renumbered or renamed is never listed as added, and what's really new always is.
  claim every _, team in result.teams {
    every change in team.items {
      if change.cause == :added { is_fair_addition(change, before.accounts, after.accounts) }
    }
  }

  claim every now in after.accounts {
    if is_unlike_all(now, before.accounts) { is_listed_as_added(now, result.teams) }
  }

  // What was only renumbered isn't listed under any other cause either.
  claim every _, team in result.teams {
    every change in team.items {
      not is_only_renumbered(change.path, before.accounts, after.accounts)
    }
  }

  var teams = add_up_shares<Change>(before.accounts, after.accounts, budgets), unchanged_count = 0
  fates = matching.match_up(before.accounts, after.accounts)
  for index, fate in fates {
    // Filing changes leaves every figure alone.
    invariant are_figures_right(teams, before.accounts, after.accounts, budgets)
    invariant total_after(teams) == after.accounts.sum(account => account.share)
    invariant total_before(teams) == before.accounts.sum(account => account.share)
    invariant every name: Text {
      unexplained(teams, name) == fates[index..].sum(each => growth_for(name, each))
    }

    invariant are_under_their_teams(teams)
    invariant every change: Change {
      if is_filed(change, change.team, teams) and change.cause == :added {
        is_fair_addition(change, before.accounts, after.accounts)
      }
    }

    invariant every change: Change {
      if is_filed(change, change.team, teams) {
        not is_only_renumbered(change.path, before.accounts, after.accounts)
      }
    }

    invariant every done in fates[..index] {
      if done is :added(now) { is_listed_as_added(now, teams) }
    }

    prove if fate is :added(now) {
      fates.count(each => matching.is_addition_of(now.content, each)) > 0
    }

    prove if fate is :added(now) { surplus(now.content, before.accounts, after.accounts) > 0 }
    explanation = changes.explain(fate)
    if explanation.is_empty() { unchanged_count += 1 }
    file_changes(edit teams, explanation)
  }

  Comparison { teams, unchanged_count }
}
