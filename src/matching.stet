// Works out which resource of the old release became which of the new one. It never sees an id.
part proofs/matching

import ./bundle { Content }
import ./ledger { Account }

pub type Fate = removed(Account) | added(Account) | kept(before: Account, after: Account)

// For each new account, the position of the old one that it continues, if any.
pub type Partners = List<Size?>

fn partners_by_path(before: [Account], after: [Account]) -> Partners {
  proved require has_unique_paths(before) and has_unique_paths(after)

  claim is_pairing(result, before, after)

  var positions = Map<Text, Size>()
  for position, account in before {
    invariant every at in 0..position { positions.get(before[at].path) == at }
    invariant every path, at in positions { at < position and before[at].path == path }

    positions[account.path] = position
  }

  after.map(account => positions.get(account.path))
}

// Where to look for a renamed resource, with the nearest first.
type Scope = feature | team | anywhere

// What a rename left of a path. Level 0 is the resource's own name, 1 is its table's, and so on.
type Remnant = all_names_but(level: Size) | last_name | nothing

// Returns what to look for in paths of up to `depth` names, with the most telling first.
fn remnants(depth: Size) -> List<Remnant> {
  var all = List<Remnant>()
  for level in 1..depth { all.push(:all_names_but(level)) }
  all + [:last_name, :all_names_but(0)]
}

// Returns none if the path has no name at that level.
fn Remnant.in_path(self, path: Str) -> Text? {
  match self {
    :all_names_but(level) => {
      position = try Size.of(path.count("/") - level)
      var names = path.split('/').list()
      names[position] = ""
      names.join("/")
    }
    :last_name => path.cut_last('/').1 else path
    :nothing => ""
  }
}

// What a renamed resource has to have in common with its old self, besides its content.
data Likeness { scope: Scope, remnant: Remnant }

data Clue { content: Content, owner: Text, remnant: Text }

fn Likeness.clue(self, account: Account) -> Clue? {
  Clue {
    content: account.content,
    owner: match @scope {
      :feature => account.owner.feature
      :team => account.owner.team
      :anywhere => ""
    },
    remnant: try @remnant.in_path(account.path),
  }
}

// Pairs accounts that have no partner yet. Equally good candidates are taken in order.
fn add_renames(edit partners: Partners, before: [Account], after: [Account], likeness: Likeness) {
  proved require is_pairing(partners, before, after)

  claim is_pairing(partners, before, after)
  claim adds_pairs_within(Int(likeness.scope), old partners, partners, before, after)
  claim has_every_rename(likeness, partners, before, after)

  var is_taken = List.filled(before.size, false)
  for index, partner in partners {
    invariant is_taken.size == before.size
    invariant every position, flag in is_taken { flag == is_paired(position, partners[..index]) }

    if partner is some(position) { is_taken[position] = true }
  }

  var candidates = Map<Clue, List<Size>>()
  for position, account in reverse before {
    invariant every at in position..before.size {
      is_paired(at, partners) or is_listed(at, likeness.clue(before[at]), candidates)
    }

    invariant are_waiting(candidates, partners, before, likeness)
    invariant every _, waiting in candidates {
      every each in waiting { each >= position }
    }

    if not is_taken[position] and likeness.clue(account) is some(clue) {
      candidates.get_or_insert(clue, []).push(position)
    }
  }

  for index, account in after {
    invariant is_pairing(partners, before, after)
    invariant adds_pairs_within(Int(likeness.scope), old partners, partners, before, after)
    invariant are_waiting(candidates, partners, before, likeness)
    invariant every at, was in before {
      is_paired(at, partners) or is_listed(at, likeness.clue(was), candidates)
    }

    invariant every done in 0..index {
      if partners[done] is none
          and likeness.clue(after[done]) is some(sought)
          and candidates.get(sought) is some(left) {
        left.size == 0
      }
    }

    if partners[index] is not none { continue }
    clue = likeness.clue(account) else continue
    edit waiting = candidates.get(clue) else continue
    partners[index] = waiting.pop()
  }
}

// Several resources may have the same content, so the likeliest pairs are made first.
pub fn find_partners(before: [Account], after: [Account]) -> Partners {
  proved require has_unique_paths(before) and has_unique_paths(after)

  claim is_pairing(result, before, after)
  claim has_nearest_pairs(2, result, before, after)

  depth = after.map(now => now.path.count("/") + 1).max() else 0
  var partners = partners_by_path(before, after)
  for step, scope in Scope.all {
    invariant is_pairing(partners, before, after)
    invariant are_pairs_within(step, partners, before, after)
    invariant has_nearest_pairs(step - 1, partners, before, after)

    for remnant in remnants(depth) {
      invariant is_pairing(partners, before, after)
      invariant are_pairs_within(step, partners, before, after)
      invariant has_nearest_pairs(step - 1, partners, before, after)

      add_renames(edit partners, before, after, Likeness { scope, remnant })
    }

    add_renames(edit partners, before, after, Likeness { scope, remnant: :nothing })
  }

  partners
}

pub spec fn share_for(team: Str, account: Account) -> Int {
  if account.owner.team == team { account.share } else { 0 }
}

pub spec fn growth_for(team: Str, fate: Fate) -> Int {
  match fate {
    :removed(was) => -share_for(team, was)
    :added(now) => share_for(team, now)
    :kept(was, now) => share_for(team, now) - share_for(team, was)
  }
}

spec fn has_unique_paths(accounts: [Account]) -> Bool {
  accounts.all_distinct(account => account.path)
}

pub spec fn has_path(accounts: [Account], path: Str) -> Bool {
  any account in accounts { account.path == path }
}

// 1 if the account has this content, at a path that the other release doesn't have.
spec fn unmatched(account: Account, content: Content, others: [Account]) -> Int {
  if account.content == content and not has_path(others, account.path) { 1 } else { 0 }
}

// How many more resources have this content at new paths than had it at paths that are gone. A
// rename puts one on each side, so it leaves this alone.
pub spec fn surplus(content: Content, before: [Account], after: [Account]) -> Int {
  after.sum(now => unmatched(now, content, before))
    - before.sum(was => unmatched(was, content, after))
}

pub spec fn ends_as(account: Account, fate: Fate) -> Bool {
  match fate {
    :removed(_) => false
    :added(now) | :kept(_, now) => now == account
  }
}

pub spec fn is_addition_of(content: Content, fate: Fate) -> Bool {
  fate is :added(now) and now.content == content
}

// True if only a path that's gone is removed, only a new one is added, and a rename goes from the
// first kind to the second with the same content.
pub spec fn is_possible(fate: Fate, before: [Account], after: [Account]) -> Bool {
  match fate {
    :removed(was) => before.has(was) and not has_path(after, was.path)
    :added(now) => after.has(now) and not has_path(before, now.path)
    :kept(was, now) => before.has(was)
      and after.has(now)
      and (was.path == now.path
        or (was.content == now.content
          and not has_path(after, was.path)
          and not has_path(before, now.path)))
  }
}

// How far a resource would have to move to become the other: 0 if it keeps its path or its feature,
// 1 if it stays in its team, and otherwise 2.
spec fn distance(was: Account, now: Account) -> Int {
  if was.path == now.path or was.owner.feature == now.owner.feature { return 0 }
  if was.owner.team == now.owner.team { 1 } else { 2 }
}

spec fn is_kept_within(limit: Int, fate: Fate) -> Bool {
  fate is :kept(was, now) and distance(was, now) <= limit
}

pub fn match_up(before: [Account], after: [Account]) -> List<Fate> {
  proved require has_unique_paths(before) and has_unique_paths(after)

  // Each old resource has exactly one fate.
  claim result.size >= before.size
  claim every position, fate in result {
    match fate {
      :removed(was) | :kept(was, _) => before.get(position) == was
      :added(_) => position >= before.size
    }
  }

  // And each new one has a fate.
  claim every now in after {
    any fate in result { ends_as(now, fate) }
  }

  // A resource whose path was in the old release is never new.
  claim every fate in result { is_possible(fate, before, after) }

  // Nor is one that a rename can explain.
  claim every content: Content {
    result.count(fate => is_addition_of(content, fate)) == max(surplus(content, before, after), 0)
  }

  // A feature or a team never both loses and gains the same content, unless a path or a feature
  // itself changes hands.
  claim every a in result {
    every b in result {
      if a is :removed(was) | :kept(was, _)
          and b is :added(now) | :kept(_, now)
          and was.content == now.content {
        is_kept_within(distance(was, now), a) or is_kept_within(distance(was, now), b)
      }
    }
  }

  // No team's bytes are lost or counted twice.
  claim every team: Text {
    result.sum(fate => growth_for(team, fate))
      == after.sum(now => share_for(team, now)) - before.sum(was => share_for(team, was))
  }

  partners = find_partners(before, after)
  var fates = before.map(was => Fate.removed(was))
  for index, now in after {
    invariant every done in after[..index] {
      any fate in fates { ends_as(done, fate) }
    }

    invariant every position, fate in fates {
      match fate {
        :removed(was) => before.get(position) == was and not is_paired(position, partners[..index])
        :kept(was, kept) => before.get(position) == was
          and any at in 0..index { partners[at] == position and after[at] == kept }
        :added(added) => position >= before.size
          and any at in 0..index { partners[at] is none and after[at] == added }
      }
    }

    invariant every content: Content {
      fates.sum(fate => surplus_from(fate, content, before, after))
        == after[..index].sum(each => unmatched(each, content, before))
          - before.sum(was => unmatched(was, content, after))
    }

    if partners[index] is some(position) {
      // Nothing has taken this old resource yet, since no position is paired twice.
      prove fates[position] == :removed(before[position])
      fates[position] = :kept(before[position], now)
    } else {
      fates.push(:added(now))
    }
  }

  prove every a in fates {
    every b in fates {
      if a is :added(now) and b is :removed(was) { now.content != was.content }
    }
  }

  prove every content: Content {
    fates.count(fate => is_addition_of(content, fate)) == max(surplus(content, before, after), 0)
  } by {
    surplus_is_added(fates, content, before, after)
  }

  fates
}
