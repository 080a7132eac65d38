// A slow model of the accounting, written from README.md and NOTES.md. It works on plans, and calls
// none of the code that it checks. draft_model.tests has a second, smaller model of just the
// shares.
import ./plans { Plan, last_name, parent_of }

// The model of one release, and of `map`.

// A run of bytes, and the paths of the resources that read it.
data Stretch { kind: Text, size: Int, readers: List<Text> = [] }

// The nearest listed path at or above this one decides.
pub fn feature_of(plan: Plan, path: Str) -> Text {
  if path.is_empty() { return "(unowned)" }
  plan.features.get(path) else feature_of(plan, parent_of(path))
}

fn team_of(plan: Plan, feature: Str) -> Text { plan.teams.get(feature) else "(unowned)" }

// These are in order of team, then of feature and then of path, which is how ties are settled.
fn resource_paths(plan: Plan) -> List<Text> {
  plan.entries
    .filter(entry => entry.value != :nested_table)
    .map(entry => copy entry.path)
    .sorted_by(path => (team_of(plan, feature_of(plan, path)), feature_of(plan, path), copy path))
}

// Returns the entry that holds a resource's content, which is its own unless it's an alias.
pub fn target_of(plan: Plan, path: Str) -> plans.Entry {
  entry = plan.entry_at(path)
  if entry.value is :alias(target) { plan.entry_at(target) } else { entry }
}

fn add_padding(edit stretches: List<Stretch>, alignment: u32) {
  over = stretches.sum(stretch => stretch.size) % alignment
  if over > 0 {
    stretches.push(Stretch { kind: "padding", size: alignment - over })
  }
}

fn stretches_of(plan: Plan) -> List<Stretch> {
  paths = resource_paths(plan)
  var stretches: List<Stretch> = [Stretch { kind: "header", size: 24 }]
  add_padding(edit stretches, plan.alignment)
  for position, content in plan.payloads {
    readers = paths.filter(path => target_of(plan, path).value == :payload(position))
    stretches.push(Stretch { kind: "payload", size: 4 + content.size, readers })
    add_padding(edit stretches, plan.alignment)
  }

  for position, content in plan.strings {
    readers = paths.filter(path => target_of(plan, path).value == :string(position))
    stretches.push(Stretch { kind: "string", size: 4 + content.size, readers })
  }

  for entry in plan.entries {
    readers = paths.filter(path => path == entry.path or target_of(plan, path).path == entry.path)
    kind = if entry.value == :nested_table { "table" } else { "entry" }
    stretches.push(Stretch { kind, size: 12, readers })
  }

  stretches
}

// How many bytes this name gets, if they're dealt out one at a time among the names.
fn dealt_to(name: Str, names: [Text], bytes: Int) -> Int {
  var count = 0
  for byte in 0..bytes {
    if names[byte % names.size] == name { count += 1 }
  }

  count
}

fn features_reading(plan: Plan, stretch: Stretch) -> List<Text> {
  features = Set.of(stretch.readers.map(path => feature_of(plan, path))).keys()
  features.sorted_by(feature => (team_of(plan, feature), copy feature))
}

// What one of a stretch's readers pays for it.
fn payment(plan: Plan, stretch: Stretch, path: Str) -> Int {
  feature = feature_of(plan, path)
  siblings = stretch.readers.filter(reader => feature_of(plan, reader) == feature)
  dealt_to(path, siblings, dealt_to(feature, features_reading(plan, stretch), stretch.size))
}

// What `map` prints.
pub fn byte_map(plan: Plan) -> Text {
  var text = "offset size kind share team feature resource\n", offset = 0
  for stretch in stretches_of(plan) {
    place = "{offset} {stretch.size} {stretch.kind}"
    if stretch.readers.is_empty() { text.add("{place} {stretch.size} (overhead) - -\n") }
    for path in stretch.readers {
      feature = feature_of(plan, path)
      share = payment(plan, stretch, path)
      text.add("{place} {share} {team_of(plan, feature)} {feature} {path}\n")
    }

    offset += stretch.size
  }

  text.replace(" ", "\t")
}

// The warnings about listed paths that aren't in the bundle.
pub fn warnings(plan: Plan, folder: Str) -> Text {
  plan.features.keys()
    .filter(path => plan.entries.all(entry => entry.path != path))
    .map(path => "accountant: {folder}/owners.txt: warning: {path} isn't in the bundle\n")
    .join("")
}

// The model of `compare`.

// A resource, and what it pays in all.
data Holding { path: Text, feature: Text, team: Text, content: Text, users: Int, share: Int }

fn holdings_of(plan: Plan) -> List<Holding> {
  stretches = stretches_of(plan)
  resource_paths(plan).map(path => {
    // The first of these is its content, since the entries end the file.
    needed = stretches.filter(stretch => stretch.readers.has(path))
    feature = feature_of(plan, path)
    Holding {
      path,
      feature,
      team: team_of(plan, feature),
      content: match target_of(plan, path).value {
        :payload(position) => plan.payloads[position]
        :string(position) => plan.strings[position]
        :nested_table | :alias(_) => panic("an alias points at a payload's or a string's entry")
      },
      users: features_reading(plan, needed[0]).size,
      share: needed.sum(stretch => payment(plan, stretch, path)),
    }
  })
}

fn signed(bytes: Int) -> Text {
  (if bytes > 0 { "+" } else { "" }) + bytes.with_commas()
}

fn growth_line(label: Str, before: Int, after: Int) -> Text {
  "{label} {before.with_commas()} {after.with_commas()} {signed(after - before)}"
}

fn size_of(plan: Plan) -> Int { stretches_of(plan).sum(stretch => stretch.size) }

fn unread_size(stretches: [Stretch]) -> Int {
  stretches.sum(stretch => if stretch.readers.is_empty() { stretch.size } else { 0 })
}

fn overhead_of(plan: Plan) -> Int { unread_size(stretches_of(plan)) }

data TeamRow { name: Text, before: Int, after: Int, budget: Int }

// The team that grew most comes first.
fn team_rows(before: Plan, after: Plan) -> List<TeamRow> {
  olds = holdings_of(before)
  news = holdings_of(after)
  names = Set.of((olds + news).map(holding => copy holding.team) + after.budgets.keys()).keys()
  rows = names.map(name => TeamRow {
    name,
    before: olds.filter(holding => holding.team == name).sum(holding => holding.share),
    after: news.filter(holding => holding.team == name).sum(holding => holding.share),
    budget: after.budgets.get(name) else 0,
  })

  rows.sorted_by(row => (row.before - row.after, copy row.name))
}

pub fn exit_code(before: Plan, after: Plan) -> u8 {
  if team_rows(before, after).any(row => row.after > row.before + row.budget) { 1 } else { 0 }
}

fn team_table(before: Plan, after: Plan) -> List<Text> {
  var lines: List<Text> = ["Team Old New Growth Budget Verdict"]
  for row in team_rows(before, after) {
    excess = row.after - row.before - row.budget
    verdict = if excess > 0 { "OVER by {excess.with_commas()}" } else { "ok" }
    growth = growth_line(row.name, row.before, row.after)
    lines.push("{growth} {row.budget.with_commas()} {verdict}")
  }

  lines.push(growth_line("(overhead)", overhead_of(before), overhead_of(after)))
  lines.push(growth_line("Total", size_of(before), size_of(after)))
  lines
}

// True if nothing in the table belongs to another feature, or is the target of another's alias.
fn goes_with(plan: Plan, table_path: Str, feature: Str) -> Bool {
  plan.entries.all(entry => {
    is_tied = entry.path.starts_with("{table_path}/")
      or (entry.value is :alias(target) and target.starts_with("{table_path}/"))
    not is_tied or feature_of(plan, entry.path) == feature
  })
}

fn savings_of(plan: Plan, feature: Str) -> Int {
  table_count = plan.entries.count(entry => {
    entry.value == :nested_table
      and feature != "(unowned)"
      and feature_of(plan, entry.path) == feature
      and goes_with(plan, entry.path, feature)
  })

  12 * table_count
    + stretches_of(plan)
      .filter(stretch => features_reading(plan, stretch) == [copy feature])
      .sum(stretch => {
        if stretch.kind == "payload" { stretch.size.round_up(plan.alignment) } else { stretch.size }
      })
}

fn feature_table(plan: Plan) -> List<Text> {
  holdings = holdings_of(plan)
  features = Set.of(holdings.map(holding => copy holding.feature)).keys()
  var lines: List<Text> = ["Feature Team Share Removing it saves"]
  for feature in features.sorted_by(each => (-savings_of(plan, each), copy each)) {
    share = holdings.filter(holding => holding.feature == feature).sum(holding => holding.share)
    saved = savings_of(plan, feature)
    lines.push("{feature} {team_of(plan, feature)} {share.with_commas()} {saved.with_commas()}")
  }

  lines
}

// If two paths differ in just one name, returns how many names come after it.
fn changed_level(first: Str, second: Str) -> Int? {
  if first.is_empty() or second.is_empty() { return none }
  if parent_of(first) == parent_of(second) { return 0 }
  if last_name(first) != last_name(second) { return none }
  1 + try changed_level(parent_of(first), parent_of(second))
}

// Of two possible renames, the one with the lower rank is likelier.
fn rank(was: Holding, now: Holding) -> (Int, Bool, Int) {
  owners_apart = if was.feature == now.feature { 0 } else if was.team == now.team { 1 } else { 2 }
  level = changed_level(was.path, now.path) else Int.max_value()
  (owners_apart, last_name(was.path) != last_name(now.path), level)
}

// Returns the old resource that each new path continues, if there is one.
fn predecessors(olds: [Holding], news: [Holding]) -> Map<Text, Holding> {
  var found = Map<Text, Holding>()
  for now in news {
    if olds.first_where(was => was.path == now.path) is some(was) { found[now.path] = was }
  }

  renames = news.flat_map(now => {
    olds.filter(was => was.content == now.content).map(was => (copy was, copy now))
  })

  for (was, now) in renames.sorted_by(pair => rank(pair.0, pair.1)) {
    if not found.has(now.path) and not found.values().has(was) { found[now.path] = was }
  }

  found
}

data Event { team: Text, bytes: Int, cause: Text, path: Text, detail: Text }

fn Holding.event(self, bytes: Int, cause: Str, detail: Str) -> Event {
  Event { team: @team, bytes, cause, path: @path, detail }
}

fn Holding.size_text(self) -> Text {
  @content.size.with_noun("byte") + if @users == 1 { "" } else { ", shared by {@users} features" }
}

fn events_between(was: Holding, now: Holding) -> List<Event> {
  var events = List<Event>()
  if was.team != now.team {
    events.push(was.event(-was.share, "handed over", "to {now.team}"))
    events.push(now.event(was.share, "taken over", "from {was.team}"))
  }

  if was.path != now.path { events.push(now.event(0, "renamed", "was {was.path}")) }
  if was.content != now.content {
    detail = "was {was.size_text()}; now {now.size_text()}"
    events.push(now.event(now.share - was.share, "edited", detail))
  } else if was.share != now.share {
    var detail = "its share went from {was.share.with_commas()} to {now.share.with_commas()}"
    if was.users != now.users {
      detail.add(", as its users went from {was.users} to {now.users.with_noun("feature")}")
    }

    events.push(now.event(now.share - was.share, "sharing", detail))
  }

  events
}

// Returns what happened to each resource, which may be nothing.
fn histories(before: Plan, after: Plan) -> List<List<Event>> {
  olds = holdings_of(before)
  news = holdings_of(after)
  found = predecessors(olds, news)
  var all = List<List<Event>>()
  for was in olds {
    all.push(match news.first_where(now => found.get(now.path) == was) {
      some(now) => events_between(was, now)
      none => [was.event(-was.share, "removed", was.size_text())]
    })
  }

  for now in news {
    if not found.has(now.path) { all.push([now.event(now.share, "added", now.size_text())]) }
  }

  all
}

const causes: List<Text> = [
  "added", "removed", "edited", "renamed", "sharing", "taken over", "handed over",
]

fn cause_table(before: Plan, after: Plan) -> List<Text> {
  all = histories(before, after)
  var lines: List<Text> = ["Cause Resources Growth"]
  for cause in causes {
    events = all.flat_map(history => history.filter(event => event.cause == cause))
    if events.is_empty() { continue }
    lines.push("{cause} {events.size} {signed(events.sum(event => event.bytes))}")
  }

  lines + [
    "unchanged {all.count(history => history.is_empty())} 0",
    "(overhead) {signed(overhead_of(after) - overhead_of(before))}",
    "Total {signed(size_of(after) - size_of(before))}",
  ]
}

fn team_section(name: Str, total: Int, events: [Event], top: Size) -> List<Text> {
  var lines: List<Text> = ["{name}: {signed(total)}"]
  var left = events.sorted_by(event => (-event.bytes.abs(), copy event.path))
  while not left.is_empty() and lines.size <= top {
    event = left.remove(0)
    line = "{signed(event.bytes)} {event.cause} {event.path}"
    lines.push(if event.detail.is_empty() { line } else { "{line} ({event.detail})" })
  }

  if not left.is_empty() {
    bytes = left.sum(event => event.bytes)
    lines.push("{signed(bytes)} other {left.size.with_noun("change")} that --all would list")
  }

  lines
}

fn unread_bytes(plan: Plan, kind: Str) -> Int {
  stretches_of(plan)
    .filter(stretch => stretch.kind == kind and stretch.readers.is_empty())
    .sum(stretch => stretch.size)
}

fn overhead_section(before: Plan, after: Plan) -> List<Text> {
  var lines: List<Text> = ["(overhead): {signed(overhead_of(after) - overhead_of(before))}"]
  for (kind, label) in [
    ("padding", "padding"),
    ("table", "tables"),
    ("string", "unused strings"),
    ("payload", "unused payloads"),
  ] {
    growth = unread_bytes(after, kind) - unread_bytes(before, kind)
    if growth != 0 { lines.push("{signed(growth)} {label}") }
  }

  lines
}

// What `compare` prints, as tables of lines with one space between their words.
pub fn report(before: Plan, after: Plan, top: Size) -> List<List<Text>> {
  growth = signed(size_of(after) - size_of(before))
  all = histories(before, after)
  var sections = team_rows(before, after).map(row => {
    events = all.flat_map(history => history.filter(each => each.team == row.name))
    team_section(row.name, row.after - row.before, events, top)
  })

  sections.push(overhead_section(before, after))

  var tables: List<List<Text>> = [
    ["From build {before.build} to build {after.build}: {growth} bytes"],
  ]
  tables.push(team_table(before, after))
  tables.push(cause_table(before, after))
  tables.append(sections.filter(section => section.size > 1))
  tables.push(feature_table(after))
  tables
}

// The model of `bill`.

// A copy is known by its position among the stretches, where it comes before its readers' entries.
fn copy_of(stretches: [Stretch], path: Str) -> Size {
  stretches.find_where(stretch => stretch.readers.has(path)) else panic("a resource has a content")
}

// These are in order of the first path that uses each.
fn copies_with(content: Str, plan: Plan) -> List<Size> {
  users = holdings_of(plan).filter(holding => holding.content == content)
  paths = users.map(holding => copy holding.path).sorted()
  Set.of(paths.map(path => copy_of(stretches_of(plan), path))).keys()
}

// Each pair has an old copy and a new one.
fn copy_pairs(before: Plan, after: Plan) -> List<(Size, Size)> {
  news = holdings_of(after)
  found = predecessors(holdings_of(before), news)
  var pairs = List<(Size, Size)>()
  for now in news.sorted_by(holding => copy holding.path) {
    was = found.get(now.path) else continue
    pair = (copy_of(stretches_of(before), was.path), copy_of(stretches_of(after), now.path))
    if was.content == now.content and pairs.all(made => made.0 != pair.0 and made.1 != pair.1) {
      pairs.push(pair)
    }
  }

  for content in Set.of(news.map(holding => copy holding.content)).keys() {
    gone = copies_with(content, before).filter(at => pairs.all(made => made.0 != at))
    come = copies_with(content, after).filter(at => pairs.all(made => made.1 != at))
    for place, at in gone {
      if come.get(place) is some(partner) { pairs.push((at, partner)) }
    }
  }

  pairs
}

// Moves each unpaired copy's padding into it, and empties the paired copies.
fn billable_stretches(plan: Plan, paired: [Size]) -> List<Stretch> {
  var stretches = stretches_of(plan)
  for at in Set.of(resource_paths(plan).map(path => copy_of(stretches, path))).keys() {
    if paired.has(at) {
      stretches[at].size = 0
    } else if stretches[at + 1].kind == "padding" {
      stretches[at].size += stretches[at + 1].size
      stretches[at + 1].size = 0
    }
  }

  stretches
}

fn longest_listed(plan: Plan, path: Str) -> Text? {
  above = plan.features.keys().filter(listed => "{path}/".starts_with("{listed}/"))
  above.max_by(listed => listed.size)
}

fn credited_team(was: Holding, before: Plan, after: Plan) -> Text {
  if longest_listed(after, was.path) is some(listed)
      and not (longest_listed(before, was.path) is some(other) and other.size > listed.size) {
    return after.teams[after.features[listed]]
  }

  // A plan's list only has the features that own a path.
  if after.features.values().has(was.feature) { after.teams[was.feature] } else { was.team }
}

// Returns what each resource is billed or credited, unless that's 0, and the overhead's bill.
fn billed_amounts(before: Plan, after: Plan) -> (List<Event>, Int) {
  pairs = copy_pairs(before, after)
  gone = billable_stretches(before, pairs.map(pair => pair.0))
  come = billable_stretches(after, pairs.map(pair => pair.1))
  olds = holdings_of(before)
  news = holdings_of(after)
  found = predecessors(olds, news)
  var events = List<Event>()
  for now in news {
    charge = payment(after, come[copy_of(come, now.path)], now.path)
    events.push(match found.get(now.path) {
      none => now.event(12 + charge, "added", "")
      some(was) => {
        credit = payment(before, gone[copy_of(gone, was.path)], was.path)
        now.event(charge - credit, if was.content == now.content { "copies" } else { "edited" }, "")
      }
    })
  }

  for was in olds.filter(each => not found.values().has(each)) {
    credit = 12 + payment(before, gone[copy_of(gone, was.path)], was.path)
    team = credited_team(was, before, after)
    events.push(Event { ..was.event(-credit, "removed", ""), team })
  }

  (events.filter(event => event.bytes != 0), unread_size(come) - unread_size(gone))
}

fn bill_line(name: Str, growth: Int, billed: Int, budget: Int?) -> Text {
  line = "{name} {signed(growth)} {signed(billed)}"
  limit = budget else return line
  verdict = if billed > limit { "OVER by {(billed - limit).with_commas()}" } else { "ok" }
  "{line} {limit.with_commas()} {verdict}"
}

// What `bill` prints, in the same form as `report`.
pub fn bill(before: Plan, after: Plan, top: Size, overhead_budget: Int?) -> List<List<Text>> {
  (events, overhead) = billed_amounts(before, after)
  rows = team_rows(before, after)
    .map(row => (copy row, events.filter(event => event.team == row.name)))
    .sorted_by(((row, own)) => (-own.sum(event => event.bytes), copy row.name))

  var lines: List<Text> = ["Team Growth Billed Budget Verdict"], sections = List<List<Text>>()
  for (row, own) in rows {
    billed = own.sum(event => event.bytes)
    lines.push(bill_line(row.name, row.after - row.before, billed, row.budget))
    if not own.is_empty() { sections.push(team_section(row.name, billed, own, top)) }
  }

  growth = size_of(after) - size_of(before)
  overhead_growth = overhead_of(after) - overhead_of(before)
  lines.push(bill_line("(overhead)", overhead_growth, overhead, overhead_budget))
  lines.push(bill_line("Total", growth, growth, none))

  headline = "From build {before.build} to build {after.build}: {signed(growth)} bytes"
  tables: List<List<Text>> = [[headline], lines]
  tables + sections
}

// These check that the generated releases reach each part of the model.

test "the first hundred pairs of seeds have each cause, and each verdict" {
  var seen = Set<Text>(), exit_codes = Set<u8>()
  for seed in 0..100 {
    before = plans.draw(u64(seed))
    after = plans.draw(u64(seed + 1))
    _ = exit_codes.add(exit_code(before, after))
    for history in histories(before, after) { seen.extend(history.map(event => copy event.cause)) }
  }

  expect seen == Set.of(causes) and exit_codes.size == 2
}

test "the first hundred pairs of seeds have bills with each cause, and splits and merges" {
  events = List
    .filled_by(100, seed => {
      billed_amounts(plans.draw(u64(seed)), plans.draw(u64(seed + 1))).0
    })
    .flat_map(each => copy each)

  expect Set.of(events.map(event => copy event.cause)).size == 4
  expect events.any(event => event.cause == "copies" and event.bytes > 0)
  expect events.any(event => event.cause == "copies" and event.bytes < 0)
}
