// Bills each team for just the bytes that came or went between two releases.
//
// The terms that the public functions' claims use are at the end of this file, since they're part
// of what's promised. Those that only the private functions' proofs need are in proofs/billing.
part proofs/billing

import ./bundle { Content, entry_size }
import ./comparison { is_unlike_all }
import ./copy_costs { CopyCosts }
import ./ledger { Account, Ledger, copy_count }
import ./matching
import ./owners { Budget, Owners }
import ./pairing
import ./release { Release }
import ./team_totals { Team, Teams, add_up_shares, are_figures_right, excess, figures, is_filed }

// `copies` means that the resource kept its content, but its copy was split or merged.
pub type LineCause = added | removed | edited | copies

// What a team is billed for one resource. A credit is negative.
pub data Line { team: Text, cause: LineCause, bytes: Int, path: Text }

pub data Bill { teams: Teams<Line>, overhead: Int, overhead_budget: Budget? }

pub fn billed(team: Team<Line>) -> Int {
  claim result == lines_total(team)

  team.items.sum(line => line.bytes)
}

pub fn Bill.is_within_budgets(self) -> Bool {
  claim result
    == ((every _, team in @teams { lines_total(team) <= team.budget })
      and if @overhead_budget is some(limit) { @overhead <= limit })

  @teams.all((_, team) => excess(billed(team), team.budget) == 0)
    and (@overhead_budget is not some(budget) or excess(@overhead, budget) == 0)
}

// The old release or the new one. What its resources pay for unpaired copies is credited in the old
// one, and billed in the new one.
data Side { books: read Ledger, owners: read Owners, unpaired: CopyCosts }

fn side_of(loaded: Release, is_paired: [Bool]) -> Side {
  unpaired = copy_costs.divide_unpaired(loaded.ledger, is_paired)
  Side { books: loaded.ledger, owners: loaded.owners, unpaired }
}

// All of a release but its resources' entries and its unpaired copies. What's paired is in both
// releases, so only its padding can change.
fn Side.other_bytes(self) -> Int {
  @books.size - entry_size * @books.accounts.size - @unpaired.total
}

fn add_line(edit lines: List<Line>, team: Str, cause: LineCause, bytes: Int, path: Str) {
  if bytes != 0 { lines.push(Line { team, cause, bytes, path }) }
}

// A removed resource's credit goes with its path, unless the old list had a longer path at or above
// it than the new one has. Otherwise it goes with its feature.
fn credited_team(was: Account, before: Side, after: Side) -> Text {
  var path: Str = was.path
  loop {
    if after.owners.listed_owner(path) is some(owner) { return owner.team }
    (parent, name) = path.cut_last('/')
    if name is none or before.owners.features.has(path) { break }
    path = parent
  }

  after.owners.teams.get(was.owner.feature) else was.owner.team
}

fn lines_for(before: Side, after: Side, partners: [Size?]) -> List<Line> {
  proved require matching.is_pairing(partners, before.books.accounts, after.books.accounts)
  proved require has_costs(before) and has_costs(after)

  claim result.sum(line => line.bytes)
    == after.unpaired.total
      - before.unpaired.total
      + entry_size * (after.books.accounts.size - before.books.accounts.size)

  claim every line in result { is_called_for(line, before, after, partners) }

  claim every line in result { is_within_copies(line, before, after) }
  claim every index, now in after.books.accounts {
    if partners[index] is none {
      any line in result { bills_as_new(now, line) }
    }
  }

  olds = before.books.accounts
  news = after.books.accounts
  credits = before.unpaired.shares
  charges = after.unpaired.shares
  var lines = List<Line>(), is_matched = List.filled(olds.size, false)

  // What each old resource would be credited if it were removed, or 0 once it's matched.
  spec var left = credits.map(credit => entry_size + credit)
  for index, now in news {
    invariant every at, flag in is_matched {
      flag == matching.is_paired(at, partners[..index])
        and left[at] == if flag { 0 } else { entry_size + credits[at] }
    }

    invariant lines.sum(line => line.bytes) - left.sum()
      == charges[..index].sum() - credits.sum() + entry_size * (index - olds.size)

    if partners[index] is some(position) {
      spec left[position] = 0
      is_matched[position] = true
      cause: LineCause = if olds[position].content == now.content { :copies } else { :edited }
      add_line(edit lines, now.owner.team, cause, charges[index] - credits[position], now.path)
    } else {
      add_line(edit lines, now.owner.team, :added, entry_size + charges[index], now.path)
    }
  }

  spec so_far = lines
  for position, was in olds {
    invariant lines.sum(line => line.bytes)
      == so_far.sum(line => line.bytes) - left[..position].sum()

    if is_matched[position] { continue }
    team = credited_team(was, before, after)
    add_line(edit lines, team, :removed, -(entry_size + credits[position]), was.path)
  }

  lines
}

fn file_lines(edit teams: Teams<Line>, lines: [Line]) {
  proved require every _, team in teams { team.items.is_empty() }

  claim total_billed(teams) == lines.sum(line => line.bytes)
  claim has_just(lines, teams)
  claim every name: Text { figures(teams, name) == figures(old teams, name) }

  for index, line in lines {
    invariant total_billed(teams) == lines[..index].sum(each => each.bytes)
    invariant has_just(lines[..index], teams)
    invariant every name: Text { figures(teams, name) == figures(old teams, name) }

    teams[line.team].items.push(line)
  }
}

pub fn bill(before: Release, after: Release, overhead_budget: Budget?) -> Bill {
  spec olds = before.ledger.accounts
  spec news = after.ledger.accounts

  // Rule 2. `billed` claims the rest of it, that a team's lines add up to its bill.
  claim total_billed(result.teams) + result.overhead == after.ledger.size - before.ledger.size

  // Rule 8 takes three claims. The first is about contents: whatever the paths and the matching,
  // only one that gained a copy is billed, and only one that lost a copy is credited. It doesn't
  // say which of such a content's users pay, and it allows a line for an entry.
  claim every _, team in result.teams {
    every line in team.items {
      (line.bytes <= entry_bytes(line) or has_gained_copy(line.path, before.ledger, after.ledger))
        and (line.bytes >= entry_bytes(line)
          or has_lost_copy(line.path, before.ledger, after.ledger))
    }
  }

  // The second adds who never pays, even if the content gained or lost a copy elsewhere. A matched
  // resource whose own copy was neither split nor merged has no line at all.
  claim if matching.find_partners(olds, news) returns partners {
    every was, old_account in olds {
      every now, new_account in news {
        if pairing.keeps_copy(was, now, before.ledger, after.ledger, partners) {
          not has_line(old_account.path, result.teams)
            and not has_line(new_account.path, result.teams)
        }
      }
    }
  }

  // The second would hold even if nothing were ever matched. So the third covers the usual case
  // without naming the matching: a resource that stays put has no line, if neither release stores
  // its content twice.
  claim every was in olds {
    every now in news {
      if was.path == now.path
          and was.content == now.content
          and is_stored_once(was.content, before.ledger)
          and is_stored_once(now.content, after.ledger) {
        not has_line(now.path, result.teams)
      }
    }
  }

  // What's really new never escapes its team's bill.
  claim every now in news {
    if is_unlike_all(now, olds) {
      result.teams.get(now.owner.team) is some(team)
        and any line in team.items { bills_as_new(now, line) }
    }
  }

  claim result.overhead_budget == overhead_budget
  claim are_figures_right(result.teams, olds, news, after.owners.budgets)

  partners = matching.find_partners(before.ledger.accounts, after.ledger.accounts)
  paired = pairing.pair_copies(before.ledger, after.ledger, partners)
  old_side = side_of(before, paired.before)
  new_side = side_of(after, paired.after)
  lines = lines_for(old_side, new_side, partners)

  var teams =
    add_up_shares<Line>(before.ledger.accounts, after.ledger.accounts, after.owners.budgets)
  file_lines(edit teams, lines)
  Bill { teams, overhead: new_side.other_bytes() - old_side.other_bytes(), overhead_budget }
}

// The terms of the public functions' claims.

// What a team is billed.
spec fn lines_total(team: Team<Line>) -> Int { team.items.sum(line => line.bytes) }

spec fn total_billed(teams: Teams<Line>) -> Int { teams.values().sum(team => lines_total(team)) }

// True if the line bills the resource's own team for it as new, and for at least its entry.
spec fn bills_as_new(now: Account, line: Line) -> Bool {
  line.cause == :added
    and line.path == now.path
    and line.team == now.owner.team
    and line.bytes >= 12
}

spec fn has_line(path: Str, teams: Teams<Line>) -> Bool {
  any _, team in teams {
    any line in team.items { line.path == path }
  }
}

// True if two resources have this content exactly when they use the same copy.
spec fn is_stored_once(content: Content, books: Ledger) -> Bool {
  every a, first in books.accounts {
    every b, second in books.accounts {
      if first.content == content {
        (second.content == content) == (books.copies.get(a) == books.copies.get(b))
      }
    }
  }
}

// What a line has for the resource's own entry. The rest of it is for copies.
spec fn entry_bytes(line: Line) -> Int {
  match line.cause {
    :added => 12
    :removed => -12
    else => 0
  }
}

// True if the new resource at this path has a content that gained a copy.
spec fn has_gained_copy(path: Str, before: Ledger, after: Ledger) -> Bool {
  any now in after.accounts {
    now.path == path and copy_count(now.content, after) > copy_count(now.content, before)
  }
}

// True if the resource at this path, in either release, has a content that lost a copy.
spec fn has_lost_copy(path: Str, before: Ledger, after: Ledger) -> Bool {
  any account in before.accounts + after.accounts {
    account.path == path
      and copy_count(account.content, after) < copy_count(account.content, before)
  }
}
