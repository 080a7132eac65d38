# Notes

## Open questions
None.

## Rules that must always hold
The source's comments cite these by number.

1. The teams' shares plus overhead add up to the file's exact size.
2. In `compare` and in `bill`, the teams' amounts plus the overhead's add up to the file's exact growth,
   and what's listed under a team adds up to that team's amount.
3. A resource that was only renumbered never counts as new. Nor does one that was only renamed, unless
   the new release uses its old path for another resource, because paths are matched first, or has a
   new resource with the same content that's as good a match, by the order below.
4. What removing a feature would save never includes bytes that another feature still uses. That
   goes for a table's entry too, if the table holds, at any depth, another feature's resource or table, or
   an entry that another feature's alias points at.
5. Features that share some bytes pay for all of them, in shares that differ by a byte at most, and
   nobody else pays for them.
6. A bad release is refused, and never gives a report, a bill or a map. It's bad if its bundle is
   damaged, if its name list has another build's number or doesn't name exactly the ids of the bundle's
   tables and resources, or if its ownership list declares no team.
7. In `compare`, giving a feature a name that no other feature has changes no team's share, growth or
   verdict.
8. If both releases use equally many copies of some content, nobody is billed or credited for them,
   whatever happens to their users' ids, paths, owners or sharers. When that number changes, the paths
   decide who's billed or credited, but it's never a resource that's matched to one with the same
   content, unless its copy was split or merged with another.
9. A comment in an ownership list changes no answer.

## Other rules

### Shares and budgets
- A feature pays one share of some bytes, however many of its resources use them. So a team with two
  such features pays two shares.
- A feature's share is divided equally among its own resources, and the odd bytes go to those that come
  first by path. So a rename can move a byte between two of them, which shows as `sharing`.
- A resource that nobody owns is charged to a team called `(unowned)`.
- The new release's ownership list gives the budgets, and a team that it doesn't declare, such as
  `(unowned)`, has 0. A row may reach its budget exactly.
- Wherever teams, features and paths are put in order, their names compare byte by byte, and
  `(unowned)` counts as a team of that name.
- `map` lists the lines of one byte range by team, then by feature, and then by path.

### Matching
- Where several removed resources have a new one's content, it's matched to one of the same feature
  if possible, or else of the same team. Among those, the same last name counts for most, then a path
  that differs in just one name (the nearer its end the better), and then being first by team,
  feature and path. Where several new resources have a removed one's content, the same order picks the
  one that was renamed, and the others are added.
- A resource that's renamed and edited at once shows as one removal and one addition.

### `compare`
- Renaming a team hands all of its resources over to the new name. A resource that moves between two
  features of one team isn't listed for that alone.
- When a shared copy is split or merged, the change in its users' shares shows as `sharing`.
- A feature with no resources in the new release isn't in the table of savings, even if it owns tables.

### `bill`
- Copies are paired by taking NEW's resources in order of path. Where one's match has the same
  content, their two copies are paired, unless either already is. Then, for each content, each
  release's copies that are still unpaired are listed in order of the first path that uses each. The
  first is paired with the first, and so on, until either list ends.
- An unpaired copy and its padding are divided as one amount, with the owners of its own release.
- A matched resource's bill, less its credit, goes to its team in NEW, as an added one's bill does.
- A removed resource's credit goes to the team of the longest path that NEW's ownership list has at or
  above it, even one that's not in the bundle. If there's none, or OLD's list had a longer one, it goes
  to the team that NEW's list gives its feature, even on a line with no paths, or to its old team if
  that feature isn't listed. So renaming a feature can change a bill.
- A bill has `compare`'s teams, with the highest bill first and then by name. A resource whose net
  amount is 0 has no line, and a team with no lines has no section.

### Warnings and refusals
- A path in the ownership list that isn't in the bundle gets a warning, and doesn't change the exit
  code.
- An ownership list with no team is refused with `no team is declared`. A line that can't be read is
  reported instead.
- A name list with ids that aren't in its bundle is refused with `id N isn't in the bundle`, for the
  lowest of them. Any other fault in either release is reported instead. If both lists have such ids,
  the old release's is reported.
- A release's file that's a link to somewhere outside its folder is refused.
- `sample` refuses a folder that already has anything in it, or whose parent is missing. It also
  refuses `.`, even if that's empty.
