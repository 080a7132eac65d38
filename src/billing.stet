// Bills each team for just the bytes that came or went between two releases.
import ./bundle { entry_size }
import ./changes { Cause, Change }
import ./comparison
import ./ledger { Account, Ledger }
import ./matching
import ./owners { Budget, Owners }
import ./pairing

pub data Team { growth: Int, budget: Budget, billed: Int = 0, lines: List<Change> = [] }

pub data Bill {
  teams: Map<Text, Team>,  // The same teams as in a comparison.
  overhead: Int,
  overhead_budget: Budget?,
}

// Returns how far a bill is over its budget, or 0 if it isn't.
pub fn excess(billed: Int, budget: Budget) -> Int {
  if billed > budget { billed - budget } else { 0 }
}

pub fn Bill.is_within_budgets(self) -> Bool {
  @teams.all((_, team) => excess(team.billed, team.budget) == 0)
    and (@overhead_budget is not some(budget) or excess(@overhead, budget) == 0)
}

fn add_line(edit lines: List<Change>, team: Str, cause: Cause, bytes: Int, path: Str) {
  if bytes != 0 { lines.push(Change { team, cause, bytes, path, detail: "" }) }
}

// `credits` has what each old resource pays for the unpaired copies, and `charges` each new one.
fn lines_for(
  before: [Account],
  after: [Account],
  partners: [Size?],
  credits: [Int],
  charges: [Int],
  new_owners: Owners,
) -> List<Change> {
  var lines = List<Change>(), is_matched = List.filled(before.size, false)
  for index, now in after {
    if partners[index] is some(position) {
      is_matched[position] = true
      cause: Cause = if before[position].content == now.content { :copies } else { :edited }
      add_line(edit lines, now.owner.team, cause, charges[index] - credits[position], now.path)
    } else {
      add_line(edit lines, now.owner.team, :added, entry_size + charges[index], now.path)
    }
  }

  for position, was in before {
    if is_matched[position] { continue }
    team = new_owners.teams.get(was.owner.feature) else was.owner.team
    add_line(edit lines, team, :removed, -(entry_size + credits[position]), was.path)
  }

  lines
}

// All of a release but its resources' entries and its unpaired copies. What's paired is in both
// releases, so only its padding can change.
fn other_bytes(books: Ledger, unpaired_bytes: Int) -> Int {
  books.size - entry_size * books.accounts.size - unpaired_bytes
}

pub fn bill(before: Ledger, after: Ledger, new_owners: Owners, overhead_budget: Budget?) -> Bill {
  partners = matching.find_partners(before.accounts, after.accounts)
  paired = pairing.pair_copies(before, after, partners)
  gone = before.divide_copies(paired.before)
  come = after.divide_copies(paired.after)
  lines = lines_for(before.accounts, after.accounts, partners, gone.shares, come.shares, new_owners)

  var teams = Map<Text, Team>()
  for name, team in comparison.add_up_shares(before.accounts, after.accounts, new_owners.budgets) {
    teams[name] = Team { growth: team.growth(), budget: team.budget }
  }

  for line in take lines {
    edit team = teams[line.team]
    team.billed += line.bytes
    team.lines.push(line)
  }

  overhead = other_bytes(after, come.total) - other_bytes(before, gone.total)
  Bill { teams, overhead, overhead_budget }
}
