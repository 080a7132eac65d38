// Explains what happened to one resource, as changes to its teams' shares.
import ./ledger { Account }
import ./matching { Fate, growth_for }

pub table Cause | label: Str {
  added         | "added"
  removed       | "removed"
  edited        | "edited"
  renamed       | "renamed"
  sharing       | "sharing"
  taken_over    | "taken over"
  handed_over   | "handed over"
}

pub data Change { team: Text, cause: Cause, bytes: Int, path: Text, detail: Text }

pub spec fn bytes_for(team: Str, change: Change) -> Int {
  if change.team == team { change.bytes } else { 0 }
}

// True if the change charges the account's team for it, as a new resource.
pub spec fn adds(account: Account, change: Change) -> Bool {
  change.cause == :added
    and change.path == account.path
    and change.team == account.owner.team
    and change.bytes == account.share
}

// True if something happened to the resource, and the change has its old or its new path.
pub spec fn is_about(fate: Fate, change: Change) -> Bool {
  match fate {
    :added(account) | :removed(account) => change.path == account.path
    :kept(was, now) => was != now and (change.path == was.path or change.path == now.path)
  }
}

fn change_to(account: Account, cause: Cause, bytes: Int, detail: Str) -> Change {
  Change { team: account.owner.team, cause, bytes, path: account.path, detail }
}

fn describe_content(account: Account) -> Text {
  size = account.content.size.with_noun("byte")
  if account.feature_count > 1 {
    "{size}, shared by {account.feature_count} features"
  } else {
    size
  }
}

fn describe_sharing(was: Account, now: Account) -> Text {
  shares = "its share went from {was.share.with_commas()} to {now.share.with_commas()}"
  if was.feature_count == now.feature_count { return shares }
  "{shares}, as its users went from {was.feature_count} to {now.feature_count.with_noun("feature")}"
}

// A resource changes hands at its old share, and whatever else happened to it is the new team's.
fn explain_kept(was: Account, now: Account) -> List<Change> {
  claim every team: Text {
    result.sum(change => bytes_for(team, change))
      == matching.share_for(team, now) - matching.share_for(team, was)
  }

  claim every change in result { change.cause != :added and is_about(:kept(was, now), change) }

  var changes = List<Change>()
  if was.owner.team != now.owner.team {
    changes.push(change_to(was, :handed_over, -was.share, "to {now.owner.team}"))
    changes.push(change_to(now, :taken_over, was.share, "from {was.owner.team}"))
  }

  if was.path != now.path { changes.push(change_to(now, :renamed, 0, "was {was.path}")) }

  growth = now.share - was.share
  if was.content != now.content {
    detail = "was {describe_content(was)}; now {describe_content(now)}"
    changes.push(change_to(now, :edited, growth, detail))
  } else if growth != 0 {
    changes.push(change_to(now, :sharing, growth, describe_sharing(was, now)))
  }

  changes
}

pub fn explain(fate: Fate) -> List<Change> {
  claim every team: Text {
    result.sum(change => bytes_for(team, change)) == growth_for(team, fate)
  }

  claim every change in result { is_about(fate, change) }
  claim if fate is :added(now) {
    result.size == 1 and adds(now, result[0])
  } else {
    every change in result { change.cause != :added }
  }

  match fate {
    :added(now) => [change_to(now, :added, now.share, describe_content(now))]
    :removed(was) => [change_to(was, :removed, -was.share, describe_content(was))]
    :kept(was, now) => explain_kept(was, now)
  }
}
