// Bills each team for just the bytes that came or went between two releases.
part proofs/billing

import ./bundle { Content, entry_size }
import ./comparison { is_unlike_all }
import ./copy_costs
import ./ledger { Account, Ledger, copy_count }
import ./matching
import ./owners { Budget, Owners }
import ./pairing
import ./team_totals { Team, Teams, add_up_shares, are_figures_right, excess, figures, is_filed }

// `copies` means that the resource kept its content, but its copy was split or merged.
pub type LineCause = added | removed | edited | copies

// What a team is billed for one resource. A credit is negative.
pub data Line { team: Text, cause: LineCause, bytes: Int, path: Text }

pub data Bill { teams: Teams<Line>, overhead: Int, overhead_budget: Budget? }

spec fn lines_total(team: Team<Line>) -> Int { team.items.sum(line => line.bytes) }

pub fn billed(team: Team<Line>) -> Int {
  claim result == lines_total(team)

  team.items.sum(line => line.bytes)
}

pub fn Bill.is_within_budgets(self) -> Bool {
  claim result
    == ((every _, team in @teams { lines_total(team) <= team.budget })
      and if @overhead_budget is some(limit) { @overhead <= limit })

  @teams.all((_, team) => excess(billed(team), team.budget) == 0)
    and (@overhead_budget is not some(budget) or excess(@overhead, budget) == 0)
}

fn add_line(edit lines: List<Line>, team: Str, cause: LineCause, bytes: Int, path: Str) {
  if bytes != 0 { lines.push(Line { team, cause, bytes, path }) }
}

// True if the line bills the resource's own team for it as new, and for at least its entry.
spec fn bills_as_new(now: Account, line: Line) -> Bool {
  line.cause == :added
    and line.path == now.path
    and line.team == now.owner.team
    and line.bytes >= 12
}

// A removed resource's credit goes with its path, unless the old list had a longer path at or above
// it than the new one has. Otherwise it goes with its feature.
fn credited_team(was: Account, old_owners: Owners, new_owners: Owners) -> Text {
  var path: Str = was.path
  loop {
    if new_owners.listed_owner(path) is some(owner) { return owner.team }
    (parent, name) = path.cut_last('/')
    if name is none or old_owners.features.has(path) { break }
    path = parent
  }

  new_owners.teams.get(was.owner.feature) else was.owner.team
}

// `credits` has what each old resource pays for the unpaired copies, and `charges` each new one.
fn lines_for(
  before: [Account],
  after: [Account],
  partners: [Size?],
  credits: [Int],
  charges: [Int],
  old_owners: Owners,
  new_owners: Owners,
) -> List<Line> {
  proved require matching.is_pairing(partners, before, after)
  proved require credits.size == before.size and charges.size == after.size
  proved require every charge in charges { charge >= 0 }
  proved require every credit in credits { credit >= 0 }

  claim result.sum(line => line.bytes)
    == charges.sum() - credits.sum() + entry_size * (after.size - before.size)

  claim every line in result {
    is_called_for(line, before, after, partners, credits, charges)
  }

  claim every line in result { is_within_copies(line, before, after, credits, charges) }
  claim every index, now in after {
    if partners[index] is none {
      any line in result { bills_as_new(now, line) }
    }
  }

  var lines = List<Line>(), is_matched = List.filled(before.size, false)

  // What each old resource would be credited if it were removed, or 0 once it's matched.
  spec var left = credits.map(credit => entry_size + credit)
  for index, now in after {
    invariant every at, flag in is_matched {
      flag == matching.is_paired(at, partners[..index])
        and left[at] == if flag { 0 } else { entry_size + credits[at] }
    }

    invariant lines.sum(line => line.bytes) - left.sum()
      == charges[..index].sum() - credits.sum() + entry_size * (index - before.size)

    if partners[index] is some(position) {
      spec left[position] = 0
      is_matched[position] = true
      cause: LineCause = if before[position].content == now.content { :copies } else { :edited }
      add_line(edit lines, now.owner.team, cause, charges[index] - credits[position], now.path)
    } else {
      add_line(edit lines, now.owner.team, :added, entry_size + charges[index], now.path)
    }
  }

  spec so_far = lines
  for position, was in before {
    invariant lines.sum(line => line.bytes)
      == so_far.sum(line => line.bytes) - left[..position].sum()

    if is_matched[position] { continue }
    team = credited_team(was, old_owners, new_owners)
    add_line(edit lines, team, :removed, -(entry_size + credits[position]), was.path)
  }

  lines
}

spec fn total_billed(teams: Teams<Line>) -> Int { teams.values().sum(team => lines_total(team)) }

fn file_lines(edit teams: Teams<Line>, lines: [Line]) {
  proved require every _, team in teams { team.items.is_empty() }

  claim total_billed(teams) == lines.sum(line => line.bytes)
  claim has_just(lines, teams)
  claim every name: Text { figures(teams, name) == figures(old teams, name) }

  for index, line in lines {
    invariant total_billed(teams) == lines[..index].sum(each => each.bytes)
    invariant has_just(lines[..index], teams)
    invariant every name: Text { figures(teams, name) == figures(old teams, name) }

    teams[line.team].items.push(line)
  }
}

// All of a release but its resources' entries and its unpaired copies. What's paired is in both
// releases, so only its padding can change.
fn other_bytes(books: Ledger, unpaired_bytes: Int) -> Int {
  books.size - entry_size * books.accounts.size - unpaired_bytes
}

spec fn has_line(path: Str, teams: Teams<Line>) -> Bool {
  any _, team in teams {
    any line in team.items { line.path == path }
  }
}

// True if two resources have this content exactly when they use the same copy.
spec fn is_stored_once(content: Content, books: Ledger) -> Bool {
  every a, first in books.accounts {
    every b, second in books.accounts {
      if first.content == content {
        (second.content == content) == (books.copies.get(a) == books.copies.get(b))
      }
    }
  }
}

// What a line has for the resource's own entry. The rest of it is for copies.
spec fn entry_bytes(line: Line) -> Int {
  match line.cause {
    :added => 12
    :removed => -12
    else => 0
  }
}

// True if the new resource at this path has a content that gained a copy.
spec fn has_gained_copy(path: Str, before: Ledger, after: Ledger) -> Bool {
  any now in after.accounts {
    now.path == path and copy_count(now.content, after) > copy_count(now.content, before)
  }
}

// True if the resource at this path, in either release, has a content that lost a copy.
spec fn has_lost_copy(path: Str, before: Ledger, after: Ledger) -> Bool {
  any account in before.accounts + after.accounts {
    account.path == path
      and copy_count(account.content, after) < copy_count(account.content, before)
  }
}

pub fn bill(
  before: Ledger,
  after: Ledger,
  old_owners: Owners,
  new_owners: Owners,
  overhead_budget: Budget?,
) -> Bill {
  // Rule 2.
  claim total_billed(result.teams) + result.overhead == after.size - before.size

  // Rule 8. Whatever the paths and the matching, only a content that gained a copy is billed, and
  // only one that lost a copy is credited.
  claim every _, team in result.teams {
    every line in team.items {
      (line.bytes <= entry_bytes(line) or has_gained_copy(line.path, before, after))
        and (line.bytes >= entry_bytes(line) or has_lost_copy(line.path, before, after))
    }
  }

  // And a resource whose own copy was neither split nor merged is always free.
  claim if matching.find_partners(before.accounts, after.accounts) returns partners {
    every was, old_account in before.accounts {
      every now, new_account in after.accounts {
        if pairing.keeps_copy(was, now, before, after, partners) {
          not has_line(old_account.path, result.teams)
            and not has_line(new_account.path, result.teams)
        }
      }
    }
  }

  // Nobody pays for a resource that stays put, if neither release stores its content twice.
  claim every was in before.accounts {
    every now in after.accounts {
      if was.path == now.path
          and was.content == now.content
          and is_stored_once(was.content, before)
          and is_stored_once(now.content, after) {
        not has_line(now.path, result.teams)
      }
    }
  }

  // What's really new never escapes its team's bill.
  claim every now in after.accounts {
    if is_unlike_all(now, before.accounts) {
      result.teams.get(now.owner.team) is some(team)
        and any line in team.items { bills_as_new(now, line) }
    }
  }

  claim result.overhead_budget == overhead_budget
  claim are_figures_right(result.teams, before.accounts, after.accounts, new_owners.budgets)

  partners = matching.find_partners(before.accounts, after.accounts)
  paired = pairing.pair_copies(before, after, partners)
  gone = copy_costs.divide_unpaired(before, paired.before)
  come = copy_costs.divide_unpaired(after, paired.after)
  lines = lines_for(
    before.accounts, after.accounts, partners, gone.shares, come.shares, old_owners, new_owners,
  )

  var teams = add_up_shares<Line>(before.accounts, after.accounts, new_owners.budgets)
  file_lines(edit teams, lines)
  overhead = other_bytes(after, come.total) - other_bytes(before, gone.total)
  Bill { teams, overhead, overhead_budget }
}
