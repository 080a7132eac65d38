// Works out which resource of the old release became which of the new one. It never sees an id.
import ./bundle { Content }
import ./ledger { Account }

pub type Fate = removed(Account) | added(Account) | kept(before: Account, after: Account)

// For each new account, the position of the old one that it continues, if any.
type Partners = List<Size?>

fn partners_by_path(before: [Account], after: [Account]) -> Partners {
  claim result.size == after.size
  claim every index, account in after {
    if result[index] is none {
      every was in before { was.path != account.path }
    }
  }

  var positions = Map<Text, Size>()
  for position, account in before { positions[account.path] = position }
  after.map(account => positions.get(account.path))
}

// A renamed resource has the same content as before. Several may have that content, so the
// likeliest pairs are made first.
table Likeness           | needs_feature: Bool | needs_name: Bool {
  moved_within_feature   | true                | true
  renamed_within_feature | true                | false
  moved                  | false               | true
  renamed                | false               | false
}

data Clue { content: Content, feature: Text, name: Text }

fn Likeness.clue(self, account: Account) -> Clue {
  (whole, last_name) = account.path.cut_last('/')
  Clue {
    content: account.content,
    feature: if @needs_feature { account.owner.feature } else { "" },
    name: if @needs_name { last_name else whole } else { "" },
  }
}

// Pairs accounts that have no partner yet. Equally good candidates are taken in order.
fn add_renames(edit partners: Partners, before: [Account], after: [Account], likeness: Likeness) {
  claim partners.size == (old partners).size
  claim every index, partner in old partners { partner is none or partners[index] == partner }

  var is_taken = List.filled(before.size, false)
  for partner in partners {
    if partner is some(position) { is_taken[position] = true }
  }

  var candidates = Map<Clue, List<Size>>()
  for position, account in reverse before {
    if not is_taken[position] {
      candidates.get_or_insert(likeness.clue(account), []).push(position)
    }
  }

  for index, account in after {
    if partners[index] is not none { continue }
    edit waiting = candidates.get(likeness.clue(account)) else continue
    partners[index] = waiting.pop()
  }
}

pub spec fn share_for(team: Str, account: Account) -> Int {
  if account.owner.team == team { account.share } else { 0 }
}

pub spec fn growth_for(team: Str, fate: Fate) -> Int {
  match fate {
    :removed(was) => -share_for(team, was)
    :added(now) => share_for(team, now)
    :kept(was, now) => share_for(team, now) - share_for(team, was)
  }
}

// No two accounts of one release may have the same path, which `naming` makes sure of.
pub fn match_up(before: [Account], after: [Account]) -> List<Fate> {
  // A resource whose path was in the old release is never new.
  claim every fate in result {
    if fate is :added(now) {
      every was in before { was.path != now.path }
    }
  }

  // No team's bytes are lost or counted twice.
  claim every team: Text {
    result.sum(fate => growth_for(team, fate))
      == after.sum(now => share_for(team, now)) - before.sum(was => share_for(team, was))
  }

  var partners = partners_by_path(before, after)
  for likeness in Likeness.all { add_renames(edit partners, before, after, likeness) }

  var fates = before.map(was => Fate.removed(was))
  for index, now in after {
    if partners[index] is some(position) {
      :removed(was) = fates[position] else panic("an old resource has at most one partner")
      fates[position] = :kept(was, now)
    } else {
      fates.push(:added(now))
    }
  }

  fates
}
