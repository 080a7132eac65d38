// Works out which resource of the old release became which of the new one. It never sees an id.
import ./bundle { Content }
import ./ledger { Account }

pub type Fate = removed(Account) | added(Account) | kept(before: Account, after: Account)

// For each new account, the position of the old one that it continues, if any.
type Partners = List<Size?>

spec fn has_unique_paths(accounts: [Account]) -> Bool {
  accounts.all_distinct(account => account.path)
}

// True if equal paths are paired, any other pair has the same content, and nothing is paired twice.
spec fn is_pairing(partners: [Size?], before: [Account], after: [Account]) -> Bool {
  partners.size == after.size
    and (every index, now in after {
      every position, was in before {
        if was.path == now.path { partners[index] == position }
      }
    })
    and (every index, partner in partners {
      if partner is some(position) {
        position < before.size
          and (before[position].path == after[index].path
            or before[position].content == after[index].content)
      }
    })
    and every index, partner in partners {
      every earlier in 0..index { partner is none or partners[earlier] != partner }
    }
}

spec fn is_paired(position: Int, partners: [Size?]) -> Bool {
  any partner in partners { partner is some(each) and each == position }
}

fn partners_by_path(before: [Account], after: [Account]) -> Partners {
  proved require has_unique_paths(before) and has_unique_paths(after)

  claim is_pairing(result, before, after)

  var positions = Map<Text, Size>()
  for position, account in before {
    invariant every at in 0..position { positions.get(before[at].path) == at }
    invariant every path, at in positions { at < position and before[at].path == path }

    positions[account.path] = position
  }

  after.map(account => positions.get(account.path))
}

// A renamed resource has the same content as before. Several may have that content, so the
// likeliest pairs are made first.
table Likeness           | needs_feature: Bool | needs_name: Bool {
  moved_within_feature   | true                | true
  renamed_within_feature | true                | false
  moved                  | false               | true
  renamed                | false               | false
}

data Clue { content: Content, feature: Text, name: Text }

fn Likeness.clue(self, account: Account) -> Clue {
  (whole, last_name) = account.path.cut_last('/')
  Clue {
    content: account.content,
    feature: if @needs_feature { account.owner.feature } else { "" },
    name: if @needs_name { last_name else whole } else { "" },
  }
}

// True if each candidate has no partner yet, and is listed once, under its own clue.
spec fn are_waiting(
  candidates: Map<Clue, List<Size>>,
  partners: [Size?],
  before: [Account],
  likeness: Likeness,
) -> Bool {
  every clue, waiting in candidates {
    every at, position in waiting {
      position < before.size
        and not is_paired(position, partners)
        and likeness.clue(before[position]) == clue
        and every earlier in 0..at { waiting[earlier] > position }
    }
  }
}

// Pairs accounts that have no partner yet. Equally good candidates are taken in order.
fn add_renames(edit partners: Partners, before: [Account], after: [Account], likeness: Likeness) {
  proved require is_pairing(partners, before, after)

  claim is_pairing(partners, before, after)

  var is_taken = List.filled(before.size, false)
  for index, partner in partners {
    invariant is_taken.size == before.size
    invariant every position, flag in is_taken { flag == is_paired(position, partners[..index]) }

    if partner is some(position) { is_taken[position] = true }
  }

  var candidates = Map<Clue, List<Size>>()
  for position, account in reverse before {
    invariant are_waiting(candidates, partners, before, likeness)
    invariant every _, waiting in candidates {
      every each in waiting { each >= position }
    }

    if not is_taken[position] {
      candidates.get_or_insert(likeness.clue(account), []).push(position)
    }
  }

  for index, account in after {
    invariant is_pairing(partners, before, after)
    invariant are_waiting(candidates, partners, before, likeness)

    if partners[index] is not none { continue }
    edit waiting = candidates.get(likeness.clue(account)) else continue
    partners[index] = waiting.pop()
  }
}

pub spec fn share_for(team: Str, account: Account) -> Int {
  if account.owner.team == team { account.share } else { 0 }
}

pub spec fn growth_for(team: Str, fate: Fate) -> Int {
  match fate {
    :removed(was) => -share_for(team, was)
    :added(now) => share_for(team, now)
    :kept(was, now) => share_for(team, now) - share_for(team, was)
  }
}

pub fn match_up(before: [Account], after: [Account]) -> List<Fate> {
  proved require has_unique_paths(before) and has_unique_paths(after)

  // Each old resource has exactly one fate.
  claim result.size >= before.size
  claim every position, fate in result {
    match fate {
      :removed(was) | :kept(was, _) => before.get(position) == was
      :added(_) => position >= before.size
    }
  }

  // A resource whose path was in the old release is never new.
  claim every fate in result {
    if fate is :added(now) {
      every was in before { was.path != now.path }
    }
  }

  // No team's bytes are lost or counted twice.
  claim every team: Text {
    result.sum(fate => growth_for(team, fate))
      == after.sum(now => share_for(team, now)) - before.sum(was => share_for(team, was))
  }

  var partners = partners_by_path(before, after)
  for likeness in Likeness.all {
    invariant is_pairing(partners, before, after)

    add_renames(edit partners, before, after, likeness)
  }

  var fates = before.map(was => Fate.removed(was))
  for index, now in after {
    invariant fates.size >= before.size
    invariant every position, fate in fates {
      match fate {
        :removed(was) => before.get(position) == was and not is_paired(position, partners[..index])
        :kept(was, _) => before.get(position) == was and is_paired(position, partners[..index])
        :added(added) => position >= before.size and every was in before { was.path != added.path }
      }
    }

    invariant every team: Text {
      fates.sum(fate => growth_for(team, fate))
        == after[..index].sum(each => share_for(team, each))
          - before.sum(was => share_for(team, was))
    }

    if partners[index] is some(position) {
      prove fates[position] == :removed(before[position])
      fates[position] = :kept(before[position], now)
    } else {
      fates.push(:added(now))
    }
  }

  fates
}
