# Notes

## Open questions
SPEC.md is a short brief, so these were decided without the owner.

- **Is a budget a limit on growth or on size?** On growth: the bytes that a team may add between the
  two releases. The new release's ownership list gives it.
- **Who are a shared payload's "users"?** Features. Each pays an equal share, however many of its
  resources point at the payload. So a team with two such features pays two shares.
- **What about a resource that's renamed and edited in the same release?** Nothing ties its two
  versions together, so it shows as one removal and one addition. The teams' totals are the same
  either way.
- **Do bytes that a team didn't add count against its budget?** Yes. Its growth is the whole change in
  its share, including resources that it took over and payloads that others stopped sharing. The
  report names those causes. Renaming a team hands all of its resources over to the new name.
- **What about a resource that nobody owns?** It's charged to a team called `(unowned)`, whose
  budget is 0, so that leaving a resource off the list can't get growth past the budgets.
- **Should a bundle have a checksum?** It has none, so rule 6 can only mean damage that breaks
  FORMAT.md. A changed byte inside a payload makes another valid bundle, and shows as an edit.
- **Should a payload's padding count as its own?** It's overhead, so it's in no budget and no saving.
  That matters with a large alignment: at 4,096, a feature with three 1-byte payloads is said to save
  51 bytes, and with their padding it would be 12,324.
- **Should storing the same content twice be a cause of its own?** It shows as `sharing`. So if a build
  stops pooling a payload, the report has the right bytes but doesn't say that there's a second copy.
- **May a release's files be links to somewhere outside its folder?** No, they're refused, so that a
  downloaded release can't make the command read other files. That also stops two releases from linking
  to one ownership list.

## Rules that must always hold
1. The teams' shares plus overhead add up to the file's exact size.
2. The teams' changes plus the change in overhead add up to the file's exact growth, and the reasons
   given for a team add up to that team's growth.
3. A resource that was only renumbered never counts as new. Nor does one that was only renamed, unless
   the new release uses its old path for another resource, because paths are matched first, or has a
   new copy of it that's as good a match, by the order below.
4. What removing a feature would save never includes bytes that another feature still uses.
5. Features that share some bytes pay for all of them, in shares that differ by a byte at most, and
   nobody else pays for them.
6. A damaged bundle is refused and never guessed at. So is a name list that has another build's
   number, or doesn't name exactly the ids of its bundle's tables and resources. It never gives a
   report or a map.
7. Giving a feature a name that no other feature has changes no team's share, growth or verdict.

## Other rules
- Wherever teams, features and paths are put in order, their names compare byte by byte, and
  `(unowned)` counts as a team of that name.
- `map` lists the lines of one byte range by team, then by feature, and then by path.
- A feature's share is divided in the same way among its own resources, in order of path. So a rename
  can move a byte between two of them, which shows as `sharing`.
- Where several removed resources have a new one's content, it's matched to one of the same feature
  if possible, or else of the same team. Among those, the same last name counts for most, then a path
  that differs in just one name (the nearer its end the better), and then being first by team,
  feature and path.
- Where several new resources have a removed one's content, the same order picks the one that was
  renamed, and the others are added.
- A feature with no resources in the new release isn't in the table of savings.
- A resource that moves between two features of one team isn't listed for that alone.
- A team may grow by exactly its budget. One that the new list doesn't declare has a budget of 0.
  Overhead has no budget.
- A path in the ownership list that isn't in the bundle gets a warning, and doesn't change the exit
  code.
- A name list with ids that aren't in its bundle is refused with `id N isn't in the bundle`, for the
  lowest of them. Any other fault in either release is reported instead. If both lists have such ids,
  the old release's is reported.
- `sample` refuses a folder that already has anything in it, or whose parent is missing. It also
  refuses `.`, even if that's empty.
