// Works out which stored copies of the old release are still there in the new one.
import ./ledger { Ledger }

// A resource that kept its content, by its positions in the old and the new release's accounts.
data Kept { was: Size, now: Size }

// For each part of each release, whether it's a copy that's paired with one in the other.
pub data Paired { before: List<Bool>, after: List<Bool> }

// True if the new resource at `now` is matched to the old one at `was`, and has its content.
spec fn keeps_content(
  was: Int,
  now: Int,
  before: Ledger,
  after: Ledger,
  partners: [Size?],
) -> Bool {
  partners.get(now) is some(some(partner))
    and partner == was
    and before.accounts.get(was) is some(old_account)
    and after.accounts.get(now) is some(new_account)
    and old_account.content == new_account.content
}

// True if the resource keeps its content, and its copy was neither split nor merged. That is, any
// other that keeps its content shares that copy in both releases, or in neither.
pub spec fn keeps_copy(
  was: Int,
  now: Int,
  before: Ledger,
  after: Ledger,
  partners: [Size?],
) -> Bool {
  keeps_content(was, now, before, after, partners) and every other_was, old_copy in before.copies {
    every other_now, new_copy in after.copies {
      if keeps_content(other_was, other_now, before, after, partners) {
        (before.copies.get(was) == old_copy) == (after.copies.get(now) == new_copy)
      }
    }
  }
}

fn kept_contents(before: Ledger, after: Ledger, partners: [Size?]) -> List<Kept> {
  claim every each in result { keeps_content(each.was, each.now, before, after, partners) }
  claim every now, partner in partners {
    if partner is some(was) and keeps_content(was, now, before, after, partners) {
      result.has(Kept { was, now })
    }
  }

  var kept = List<Kept>()
  for now, partner in partners {
    if partner is some(was) and before.accounts[was].content == after.accounts[now].content {
      kept.push(Kept { was, now })
    }
  }

  kept
}

// Where a copy was split or merged, the resource that comes first by its new path makes the pair.
pub fn pair_copies(before: Ledger, after: Ledger, partners: [Size?]) -> Paired {
  claim every was, old_copy in before.copies {
    every now, new_copy in after.copies {
      if keeps_copy(was, now, before, after, partners) {
        result.before.get(old_copy) == true and result.after.get(new_copy) == true
      }
    }
  }

  var kept = kept_contents(before, after, partners)
  kept.sort_by(each => after.accounts[each.now].path[..])

  var paired = Paired {
    before: List.filled(before.parts.size, false),
    after: List.filled(after.parts.size, false),
  }

  for index, each in kept {
    invariant every was, old_at in before.copies {
      every now, new_at in after.copies {
        if keeps_copy(was, now, before, after, partners) {
          (paired.before.get(old_at) == true) == (paired.after.get(new_at) == true)
            and if kept[..index].has(Kept { was, now }) { paired.before.get(old_at) == true }
        }
      }
    }

    old_copy = before.copies[each.was]
    new_copy = after.copies[each.now]
    if paired.before[old_copy] or paired.after[new_copy] { continue }
    paired.before[old_copy] = true
    paired.after[new_copy] = true
  }

  paired
}
