// Works out which stored copies of the old release are still there in the new one.
part proofs/pairing

import ./bundle { Content }
import ./ledger { Ledger, copy_count, is_copy_of }

// A resource that kept its content, by its positions in the old and the new release's accounts.
data Kept { was: Size, now: Size }

// For each part of each release, whether it's a copy that's paired with one in the other.
pub data Paired { before: List<Bool>, after: List<Bool> }

// True if the new resource at `now` is matched to the old one at `was`, and has its content.
spec fn keeps_content(
  was: Int,
  now: Int,
  before: Ledger,
  after: Ledger,
  partners: [Size?],
) -> Bool {
  partners.get(now) is some(some(partner))
    and partner == was
    and before.accounts.get(was) is some(old_account)
    and after.accounts.get(now) is some(new_account)
    and old_account.content == new_account.content
}

// True if the resource keeps its content, and its copy was neither split nor merged. That is, any
// other that keeps its content shares that copy in both releases, or in neither.
pub spec fn keeps_copy(
  was: Int,
  now: Int,
  before: Ledger,
  after: Ledger,
  partners: [Size?],
) -> Bool {
  keeps_content(was, now, before, after, partners) and every other_was, old_copy in before.copies {
    every other_now, new_copy in after.copies {
      if keeps_content(other_was, other_now, before, after, partners) {
        (before.copies.get(was) == old_copy) == (after.copies.get(now) == new_copy)
      }
    }
  }
}

fn kept_contents(before: Ledger, after: Ledger, partners: [Size?]) -> List<Kept> {
  claim every each in result { keeps_content(each.was, each.now, before, after, partners) }
  claim every now, partner in partners {
    if partner is some(was) and keeps_content(was, now, before, after, partners) {
      result.has(Kept { was, now })
    }
  }

  var kept = List<Kept>()
  for now, partner in partners {
    if partner is some(was) and before.accounts[was].content == after.accounts[now].content {
      kept.push(Kept { was, now })
    }
  }

  kept
}

// Where a copy was split or merged, the resource that comes first by its new path makes the pair.
fn pair_by_resource(before: Ledger, after: Ledger, partners: [Size?]) -> Paired {
  claim every was, old_copy in before.copies {
    every now, new_copy in after.copies {
      if keeps_copy(was, now, before, after, partners) {
        result.before.get(old_copy) == true and result.after.get(new_copy) == true
      }
    }
  }

  claim result.before.size == before.parts.size and result.after.size == after.parts.size
  claim is_even(result, before, after)

  var kept = kept_contents(before, after, partners)
  kept.sort_by(each => after.accounts[each.now].path[..])

  var paired = Paired {
    before: List.filled(before.parts.size, false),
    after: List.filled(after.parts.size, false),
  }

  for index, each in kept {
    invariant is_even(paired, before, after)
    invariant every was, old_at in before.copies {
      every now, new_at in after.copies {
        if keeps_copy(was, now, before, after, partners) {
          (paired.before.get(old_at) == true) == (paired.after.get(new_at) == true)
            and if kept[..index].has(Kept { was, now }) { paired.before.get(old_at) == true }
        }
      }
    }

    old_copy = before.copies[each.was]
    new_copy = after.copies[each.now]
    if paired.before[old_copy] or paired.after[new_copy] { continue }
    proof one_fewer(each.was, before, paired.before)
    proof one_fewer(each.now, after, paired.after)
    paired.before[old_copy] = true
    paired.after[new_copy] = true
  }

  paired
}

// Returns each content's unpaired copies, in order of the first path that uses each.
fn unpaired_copies(books: Ledger, is_paired: [Bool]) -> Map<Content, List<Size>> {
  proved require is_paired.size == books.parts.size

  claim every content: Content {
    listed_under(content, result).size == unpaired_count(content, books, is_paired)
  }

  claim every user, position in books.copies {
    is_paired.get(position) == true
      or listed_under(books.accounts[user].content, result).has(position)
  }

  var users = List<Size>()
  for user, position in books.copies {
    invariant every earlier in 0..user {
      is_paired.get(books.copies[earlier]) == true or users.has(earlier)
    }

    if not is_paired[position] { users.push(user) }
  }

  users.sort_by(user => books.accounts[user].path[..])

  var found = Map<Content, List<Size>>(), is_done = copy is_paired
  for index, user in users {
    invariant every content: Content {
      listed_under(content, found).size + unpaired_count(content, books, is_done)
        == unpaired_count(content, books, is_paired)
    }

    invariant every each in users[..index] { is_done.get(books.copies[each]) == true }
    invariant every each, at in books.copies {
      (is_done.get(at) == true)
        == (is_paired.get(at) == true or listed_under(books.accounts[each].content, found).has(at))
    }

    position = books.copies[user]
    if is_done[position] { continue }
    proof one_fewer(user, books, is_done)
    is_done[position] = true
    found.get_or_insert(books.accounts[user].content, []).push(position)
  }

  prove every user, position in books.copies { is_paired.get(position) == true or users.has(user) }
  prove are_paired(books.copies, is_done)
  prove every content: Content { unpaired_count(content, books, is_done) == 0 }
  found
}

fn mark_paired(edit is_paired: List<Bool>, copies: [Size]) {
  claim keeps_flags(old is_paired, is_paired) and are_paired(copies, is_paired)

  for position in copies { is_paired[position] = true }
}

// True if a copy in `books` is only unpaired if the other release uses fewer copies of its content.
pub spec fn has_only_surplus_left(is_paired: [Bool], books: Ledger, other: Ledger) -> Bool {
  every user, account in books.accounts {
    is_paired.get(books.copies[user]) == true
      or copy_count(account.content, books) > copy_count(account.content, other)
  }
}

// A copy follows a resource that keeps its content. Those that are left are paired by content.
pub fn pair_copies(before: Ledger, after: Ledger, partners: [Size?]) -> Paired {
  claim every was, old_copy in before.copies {
    every now, new_copy in after.copies {
      if keeps_copy(was, now, before, after, partners) {
        result.before.get(old_copy) == true and result.after.get(new_copy) == true
      }
    }
  }

  claim has_only_surplus_left(result.before, before, after)
  claim has_only_surplus_left(result.after, after, before)

  var paired = pair_by_resource(before, after, partners)
  old_leftovers = unpaired_copies(before, paired.before)
  new_leftovers = unpaired_copies(after, paired.after)
  spec first = paired
  for content, new_copies in new_leftovers {
    invariant keeps_flags(first.before, paired.before) and keeps_flags(first.after, paired.after)
    invariant every each, news in new_leftovers {
      if not _rest.has(each) {
        olds = listed_under(each, old_leftovers)
        (olds.size > news.size or are_paired(olds, paired.before))
          and (news.size > olds.size or are_paired(news, paired.after))
      }
    }

    old_copies = old_leftovers.get(content) else continue
    count = min(old_copies.size, new_copies.size)
    mark_paired(edit paired.before, old_copies[..count])
    mark_paired(edit paired.after, new_copies[..count])
  }

  paired
}
