// Works out which stored copies of the old release are still there in the new one.
import ./ledger { Ledger }

// A resource that kept its content, by its positions in the old and the new release's accounts.
data Kept { was: Size, now: Size }

// For each part of each release, whether it's a copy that's paired with one in the other.
pub data Paired { before: List<Bool>, after: List<Bool> }

fn kept_contents(before: Ledger, after: Ledger, partners: [Size?]) -> List<Kept> {
  var kept = List<Kept>()
  for now, partner in partners {
    if partner is some(was) and before.accounts[was].content == after.accounts[now].content {
      kept.push(Kept { was, now })
    }
  }

  kept
}

// Where a copy was split or merged, the resource that comes first by its new path makes the pair.
pub fn pair_copies(before: Ledger, after: Ledger, partners: [Size?]) -> Paired {
  var kept = kept_contents(before, after, partners)
  kept.sort_by(each => after.accounts[each.now].path[..])

  var paired = Paired {
    before: List.filled(before.parts.size, false),
    after: List.filled(after.parts.size, false),
  }

  for each in kept {
    old_copy = before.copies[each.was]
    new_copy = after.copies[each.now]
    if paired.before[old_copy] or paired.after[new_copy] { continue }
    paired.before[old_copy] = true
    paired.after[new_copy] = true
  }

  paired
}
