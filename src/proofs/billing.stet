// The terms that the proofs of rules 2 and 8 go through. No public function's claim uses them.
part of billing

// True if each resource has a share of the unpaired copies, and those make up their total.
spec fn has_costs(side: Side) -> Bool {
  shares = side.unpaired.shares
  shares.size == side.books.accounts.size
    and shares.sum() == side.unpaired.total
    and every share in shares { share >= 0 }
}

// True if the line is for a new resource that's added or whose bill and credit differ, or for an
// old one that has no match.
spec fn is_called_for(line: Line, before: Side, after: Side, partners: [Size?]) -> Bool {
  (any index, now in after.books.accounts {
    line.path == now.path
      and if partners.get(index) is some(some(position)) {
        after.unpaired.shares.get(index) != before.unpaired.shares.get(position)
      }
  })
    or any position, was in before.books.accounts {
      line.path == was.path and not matching.is_paired(position, partners)
    }
}

// True if the line only goes beyond its entry's bytes for a resource that has a charge or a credit.
spec fn is_within_copies(line: Line, before: Side, after: Side) -> Bool {
  news = after.books.accounts
  (line.bytes <= entry_bytes(line) or any index, now in news {
    now.path == line.path and after.unpaired.shares.get(index) != 0
  })
    and (line.bytes >= entry_bytes(line) or any position, was in before.books.accounts {
      before.unpaired.shares.get(position) != 0
        and (was.path == line.path
          or any now in news { now.path == line.path and now.content == was.content })
    })
}

// True if each of these lines is under its team, and no team has any other.
spec fn has_just(lines: [Line], teams: Teams<Line>) -> Bool {
  (every line in lines { is_filed(line, line.team, teams) }) and every _, team in teams {
    every line in team.items { lines.has(line) }
  }
}
