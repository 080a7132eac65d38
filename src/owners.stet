// Reads an ownership list: the teams, their budgets, their features and what those own.
import ./word_lines { BadLine, Label, max_label_bytes }

pub data Owner { team: Label, feature: Label }

// The team and the feature for whatever the list leaves out. A list can't declare this name.
pub const unowned = "(unowned)"

pub type Budget = Int where it >= 0

pub type Owners {
  pub readonly budgets: Map<Text, Budget> = Map(),  // By team.
  pub readonly teams: Map<Text, Label> = Map(),     // By feature.
  pub readonly features: Map<Text, Label> = Map(),  // By path.
}
  claim not @teams.has(unowned)

// A list with no team would pool everyone's bytes, so that one team's savings hid another's growth.
pub data NoTeam {}
pub const no_team_message = "no team is declared"

pub fn nobody() -> Owner { Owner { team: unowned, feature: unowned } }

// True if the owner's team is the one that has its feature.
pub spec fn Owners.agrees_with(self, owner: Owner) -> Bool {
  owner.team == (@teams.get(owner.feature) else unowned)
}

// Returns the owner that's listed for exactly this path.
pub fn Owners.listed_owner(self, path: Str) -> Owner? {
  feature = try @features.get(path)
  Owner { team: @teams[feature], feature }
}

fn Owners.add_team(edit self, number: Int, team: Str, digits: Str) {
  if @budgets.has(team) {
    fail BadLine { number, message: "team {team} is declared twice" }
  }

  @budgets[team] = parse_budget(digits)
    else fail BadLine { number, message: "{digits} isn't a number of bytes" }
}

fn parse_budget(digits: Str) -> Budget? { Budget.of(try digits.to_int()) }

fn Owners.add_feature(edit self, number: Int, owner: Owner, paths: [Str]) {
  proved require owner.feature != unowned

  if not @budgets.has(owner.team) {
    reason = if @budgets.is_empty() { ": {no_team_message} above it" } else { "" }
    fail BadLine { number, message: "team {owner.team} hasn't been declared{reason}" }
  }

  team = @teams.get_or_insert(owner.feature, owner.team)
  if team != owner.team {
    fail BadLine { number, message: "feature {owner.feature} already belongs to {team}" }
  }

  for path in paths {
    if @features.get(path) is some(feature) {
      fail BadLine { number, message: "{path} already belongs to {feature}" }
    }

    @features[path] = owner.feature
  }
}

fn parse_name(number: Int, word: Str) -> Label {
  if word.starts_with("(") {
    fail BadLine { number, message: "a name can't begin with (" }
  }

  Label.of(word) else fail BadLine {
    number,
    message: "a name is longer than {max_label_bytes.with_noun("byte")}",
  }
}

// Any word may begin a comment, which isn't so in a name list.
fn before_comment(words: [Str]) -> [Str] {
  words[..words.find_where(word => word.starts_with("#")) else words.size]
}

pub fn parse(text: Str) -> Owners {
  claim if succeeds { not result.budgets.is_empty() }

  var owners = Owners {}
  word_lines.each_line(text, (number, line) => {
    words = before_comment(line)
    match words {
      ["team", team, budget] => owners.add_team(number, parse_name(number, team), budget)
      ["feature", feature, team, ..] => {
        owner = Owner { feature: parse_name(number, feature), team: parse_name(number, team) }
        owners.add_feature(number, owner, words[3..])
      }
      else => {
        fail BadLine {
          number,
          message: "expected `team NAME BUDGET` or `feature NAME TEAM PATH...`",
        }
      }
    }
  })

  if owners.budgets.is_empty() { fail NoTeam {} }
  owners
}

test "a feature owns the paths on all of its lines" {
  owners = parse("team ui 500\nfeature tabs ui a b/c\nfeature tabs ui d\nfeature planned ui")
  expect owners.budgets["ui"] == 500 and owners.teams["planned"] == "ui"
  expect owners.listed_owner(each("a", "b/c", "d")) == Owner { team: "ui", feature: "tabs" }
  expect owners.listed_owner("b") is none
}

test "a mistake is reported with its line" {
  line = each(
    "team ui 1",
    "team net -1",
    "team net 5k",
    "team net",
    "team (unowned) 1",
    "feature (unowned) ui b",
    "feature sync net b",
    "feature tabs media b",
    "feature menu ui a",
    "tabs ui b",
    "team #net 1",
    "team net 1#one",
    "feature #sync ui b",
    "feature sync # ui b",
    "feature sync ui b # \u{1b}[2J",
  )
  expect parse("team ui 5\nteam media 5\nfeature tabs ui a\n{line}") fails BadLine { number: 4, .. }
}
