// Reads an ownership list: the teams, their budgets, their features and what those own.
import ./word_lines { BadList, Label, max_label_bytes }

pub data Owner { team: Label, feature: Label }

// The team and the feature for whatever the list leaves out. A list can't declare this name.
pub const unowned = "(unowned)"

pub type Budget = Int where it >= 0

pub type Owners {
  pub readonly budgets: Map<Text, Budget> = Map(),  // By team.
  pub readonly teams: Map<Text, Label> = Map(),     // By feature.
  pub readonly features: Map<Text, Label> = Map(),  // By path.
}
  claim not @teams.has(unowned)

const no_team_message = "no team is declared"

pub fn nobody() -> Owner { Owner { team: unowned, feature: unowned } }

// True if the owner's team is the one that has its feature.
pub spec fn Owners.agrees_with(self, owner: Owner) -> Bool {
  owner.team == (@teams.get(owner.feature) else unowned)
}

// Returns the owner that's listed for exactly this path.
pub fn Owners.listed_owner(self, path: Str) -> Owner? {
  feature = try @features.get(path)
  Owner { team: @teams[feature], feature }
}

fn Owners.add_team(edit self, line: Int, team: Str, digits: Str) {
  if @budgets.has(team) {
    fail BadList { line, message: "team {team} is declared twice" }
  }

  @budgets[team] = parse_budget(digits)
    else fail BadList { line, message: "{digits} isn't a number of bytes" }
}

fn parse_budget(digits: Str) -> Budget? { Budget.of(try digits.to_int()) }

fn Owners.add_feature(edit self, line: Int, owner: Owner, paths: [Str]) {
  proved require owner.feature != unowned

  if not @budgets.has(owner.team) {
    reason = if @budgets.is_empty() { ": {no_team_message} above it" } else { "" }
    fail BadList { line, message: "team {owner.team} hasn't been declared{reason}" }
  }

  team = @teams.get_or_insert(owner.feature, owner.team)
  if team != owner.team {
    fail BadList { line, message: "feature {owner.feature} already belongs to {team}" }
  }

  for path in paths {
    if @features.get(path) is some(feature) {
      fail BadList { line, message: "{path} already belongs to {feature}" }
    }

    @features[path] = owner.feature
  }
}

fn parse_name(line: Int, word: Str) -> Label {
  if word.starts_with("(") { fail BadList { line, message: "a name can't begin with (" } }

  Label.of(word)
    else fail BadList { line, message: "a name is longer than {max_label_bytes.with_noun("byte")}" }
}

// Any word may begin a comment, which isn't so in a name list.
fn before_comment(words: [Str]) -> [Str] {
  words[..words.find_where(word => word.starts_with("#")) else words.size]
}

pub fn parse(text: Str) -> Owners {
  claim if succeeds { not result.budgets.is_empty() }

  var owners = Owners {}
  word_lines.each_line(text, (line, all_words) => {
    words = before_comment(all_words)
    match words {
      ["team", team, budget] => owners.add_team(line, parse_name(line, team), budget)
      ["feature", feature, team, ..] => {
        owner = Owner { feature: parse_name(line, feature), team: parse_name(line, team) }
        owners.add_feature(line, owner, words[3..])
      }
      else => {
        fail BadList { line, message: "expected `team NAME BUDGET` or `feature NAME TEAM PATH...`" }
      }
    }
  })

  // A list with no team would pool everyone's bytes, so one team's savings could hide another's
  // growth.
  if owners.budgets.is_empty() { fail BadList { line: none, message: no_team_message } }

  owners
}

test "a feature owns the paths on all of its lines" {
  owners = parse("team ui 500\nfeature tabs ui a b/c\nfeature tabs ui d\nfeature planned ui")
  expect owners.budgets["ui"] == 500 and owners.teams["planned"] == "ui"
  expect owners.listed_owner(each("a", "b/c", "d")) == Owner { team: "ui", feature: "tabs" }
  expect owners.listed_owner("b") is none
}

test "a mistake is reported with its line" {
  line = each(
    "team ui 1",
    "team net -1",
    "team net 5k",
    "team net",
    "team (unowned) 1",
    "feature (unowned) ui b",
    "feature sync net b",
    "feature tabs media b",
    "feature menu ui a",
    "tabs ui b",
    "team #net 1",
    "team net 1#one",
    "feature #sync ui b",
    "feature sync # ui b",
    "feature sync ui b # \u{1b}[2J",
  )
  expect parse("team ui 5\nteam media 5\nfeature tabs ui a\n{line}") fails BadList { line: 4, .. }
}
