// Lays out a comparison or a bill for people to read.
import unicode
import ./billing { Bill, Line }
import ./bundle { Kind }
import ./changes { Cause, Change }
import ./comparison { Comparison }
import ./ledger { Account }
import ./owners { Budget, Owner }
import ./release { Release }
import ./team_totals { Team }

type Row = List<Text>

fn signed(bytes: Int) -> Text {
  if bytes > 0 { "+{bytes.with_commas()}" } else { bytes.with_commas() }
}

fn headline(before: Release, after: Release) -> Text {
  growth = after.ledger.size - before.ledger.size
  "From build {before.build} to build {after.build}: {signed(growth)} bytes\n"
}

fn budget_cells(bytes: Int, budget: Budget) -> Row {
  excess = team_totals.excess(bytes, budget)
  [budget.with_commas(), if excess == 0 { "ok" } else { "OVER by {excess.with_commas()}" }]
}

fn growth_row(label: Str, before: Int, after: Int) -> Row {
  [label, before.with_commas(), after.with_commas(), signed(after - before)]
}

fn team_table(before: Release, after: Release, teams: [(Text, Team<Change>)]) -> Text {
  var rows: List<Row> = [["Team", "Old", "New", "Growth", "Budget", "Verdict"]]
  for (name, team) in teams {
    rows.push(growth_row(name, team.before, team.after) + budget_cells(team.growth(), team.budget))
  }

  rows.push(growth_row("(overhead)", before.ledger.overhead(), after.ledger.overhead()))
  rows.push(growth_row("Total", before.ledger.size, after.ledger.size))
  unicode.format_table(rows, [:left, :right, :right, :right, :right, :left])
}

fn cause_table(before: Release, after: Release, compared: Comparison) -> Text {
  var rows: List<Row> = [["Cause", "Resources", "Growth"]]
  for cause in Cause.all {
    var count = 0, bytes = 0
    for _, team in compared.teams {
      for change in team.items {
        if change.cause != cause { continue }
        count += 1
        bytes += change.bytes
      }
    }

    if count > 0 { rows.push([cause.label, count.with_commas(), signed(bytes)]) }
  }

  rows.push(["unchanged", compared.unchanged_count.with_commas(), "0"])
  rows.push(["(overhead)", "", signed(after.ledger.overhead() - before.ledger.overhead())])
  rows.push(["Total", "", signed(after.ledger.size - before.ledger.size)])
  unicode.format_table(rows, [:left, :right, :right])
}

// The empty first column indents the rows.
fn section(title: Str, growth: Int, rows: [Row]) -> Text {
  "{title}: {signed(growth)}\n" + unicode.format_table(rows, [:left, :right])
}

// How a team's section shows a change, or a line of a bill.
data Listed { bytes: Int, cause: Str, path: Str, detail: Str = "" }

fn listed_change(change: Change) -> Listed {
  Listed {
    bytes: change.bytes,
    cause: change.cause.label,
    path: change.path,
    detail: change.detail,
  }
}

fn listed_line(line: Line) -> Listed {
  Listed { bytes: line.bytes, cause: line.cause.name, path: line.path }
}

// Lists the `top` largest, and then one row for the rest so that the column still adds up.
fn largest_rows(take all: List<Listed>, top: Size) -> List<Row> {
  all.sort_by(each => (-each.bytes.abs(), each.path))
  shown = all.first_items(top)
  var rows = List<Row>()
  for each in shown {
    detail = if each.detail.is_empty() { "" } else { " ({each.detail})" }
    rows.push(["", signed(each.bytes), each.cause, each.path + detail])
  }

  rest = all[shown.size..]
  if not rest.is_empty() {
    note = "{rest.size.with_noun("change")} that --all would list"
    rows.push(["", signed(rest.sum(each => each.bytes)), "other", note])
  }

  rows
}

table overhead_label(kind: Kind) -> Str {
  :header      => "header"
  :padding     => "padding"
  :table_entry => "tables"
  :entry       => "unused entries"
  :string      => "unused strings"
  :payload     => "unused payloads"
}

fn overhead_rows(before: Release, after: Release) -> List<Row> {
  var rows = List<Row>()
  for kind in Kind.all {
    growth = after.ledger.overhead_of(kind) - before.ledger.overhead_of(kind)
    if growth != 0 { rows.push(["", signed(growth), overhead_label(kind)]) }
  }

  rows
}

spec fn feature_share(owner: Owner, accounts: [Account]) -> Int {
  accounts.sum(account => if account.owner == owner { account.share } else { 0 })
}

data Feature { owner: Owner, share: Int, saved: Int }

// Returns each feature that has a resource, with the one that would save most first.
fn features_of(current: Release) -> List<Feature> {
  claim every feature in result {
    feature.share == feature_share(feature.owner, current.ledger.accounts)
      and feature.saved == (current.savings.get(feature.owner.feature) else 0)
  }

  claim every account in current.ledger.accounts {
    any feature in result { feature.owner == account.owner }
  }

  accounts = current.ledger.accounts
  var shares = Map<Owner, Int>()
  for index, account in accounts {
    invariant every owner: Owner {
      (shares.get(owner) else 0) == feature_share(owner, accounts[..index])
    }

    invariant every done in accounts[..index] { shares.has(done.owner) }

    shares.get_or_insert(account.owner, 0) += account.share
  }

  // A feature has no savings if others use all that it has.
  var features = shares.map((owner, share) => {
    Feature { owner, share, saved: current.savings.get(owner.feature) else 0 }
  })

  features.sort_by(feature => (-feature.saved, feature.owner.feature[..]))
  features
}

fn savings_table(current: Release) -> Text {
  var rows: List<Row> = [["Feature", "Team", "Share", "Removing it saves"]]
  for feature in features_of(current) {
    owner = feature.owner
    rows.push([owner.feature, owner.team, feature.share.with_commas(), feature.saved.with_commas()])
  }

  unicode.format_table(rows, [:left, :left, :right, :right])
}

// `top` is how many changes to list for each team.
pub fn render(before: Release, after: Release, compared: Comparison, top: Size) -> Text {
  var teams = compared.teams.map((name, team) => (copy name, copy team))
  teams.sort_by(((name, team)) => (-team.growth(), name[..]))

  var blocks: List<Text> = [
    headline(before, after),
    team_table(before, after, teams),
    cause_table(before, after, compared),
  ]
  for (name, team) in teams {
    if team.items.is_empty() { continue }
    blocks.push(section(name, team.growth(), largest_rows(team.items.map(listed_change), top)))
  }

  overhead = overhead_rows(before, after)
  if not overhead.is_empty() {
    blocks.push(section("(overhead)", after.ledger.overhead() - before.ledger.overhead(), overhead))
  }

  blocks.push(savings_table(after))
  blocks.join("\n")
}

data BilledTeam { name: Str, team: read Team<Line>, billed: Int }

fn bill_table(before: Release, after: Release, bill: Bill, teams: [BilledTeam]) -> Text {
  var rows: List<Row> = [["Team", "Growth", "Billed", "Budget", "Verdict"]]
  for each in teams {
    row: Row = [each.name, signed(each.team.growth()), signed(each.billed)]
    rows.push(row + budget_cells(each.billed, each.team.budget))
  }

  overhead_growth = after.ledger.overhead() - before.ledger.overhead()
  var overhead: Row = ["(overhead)", signed(overhead_growth), signed(bill.overhead)]
  if bill.overhead_budget is some(budget) { overhead += budget_cells(bill.overhead, budget) }

  rows.push(overhead)

  total = teams.sum(each => each.billed) + bill.overhead
  rows.push(["Total", signed(after.ledger.size - before.ledger.size), signed(total)])
  unicode.format_table(rows, [:left, :right, :right, :right, :left])
}

// `top` is how many lines to list for each team.
pub fn render_bill(before: Release, after: Release, bill: Bill, top: Size) -> Text {
  var teams =
    bill.teams.map((name, team) => BilledTeam { name, team, billed: billing.billed(team) })
  teams.sort_by(each => (-each.billed, each.name))

  var blocks: List<Text> = [headline(before, after), bill_table(before, after, bill, teams)]
  for each in teams {
    if each.team.items.is_empty() { continue }
    blocks.push(
      section(each.name, each.billed, largest_rows(each.team.items.map(listed_line), top))
    )
  }

  blocks.join("\n")
}
