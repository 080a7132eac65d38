// The terms that the proofs of rules 2 and 8 go through.
part of billing

// True if the line is for a new resource that's added or whose bill and credit differ, or for an
// old one that has no match.
spec fn is_called_for(
  line: Line,
  before: [Account],
  after: [Account],
  partners: [Size?],
  credits: [Int],
  charges: [Int],
) -> Bool {
  (any index, now in after {
    line.path == now.path
      and if partners.get(index) is some(some(position)) {
        charges.get(index) != credits.get(position)
      }
  })
    or any position, was in before {
      line.path == was.path and not matching.is_paired(position, partners)
    }
}

// True if the line only goes beyond its entry's bytes for a resource that has a charge or a credit.
spec fn is_within_copies(
  line: Line,
  before: [Account],
  after: [Account],
  credits: [Int],
  charges: [Int],
) -> Bool {
  (line.bytes <= entry_bytes(line)
      or any index, now in after { now.path == line.path and charges.get(index) != 0 })
    and (line.bytes >= entry_bytes(line) or any position, was in before {
      credits.get(position) != 0
        and (was.path == line.path
          or any now in after { now.path == line.path and now.content == was.content })
    })
}

// True if each of these lines is under its team, and no team has any other.
spec fn has_just(lines: [Line], teams: Teams<Line>) -> Bool {
  (every line in lines { is_filed(line, line.team, teams) }) and every _, team in teams {
    every line in team.items { lines.has(line) }
  }
}
