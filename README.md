# Release Size Accountant

Assigns every byte of a resource bundle to a team, and explains why one release is larger than
another.

    stet build                            # writes tmp/main
    tmp/main sample tmp/demo              # invents two releases
    tmp/main compare tmp/demo/old tmp/demo/new
    tmp/main bill tmp/demo/old tmp/demo/new
    tmp/main map tmp/demo/new

A release is a folder with a bundle (`bundle.rsb`), its name list (`names.txt`) and its ownership
list (`owners.txt`). [FORMAT.md](FORMAT.md) describes all three. A name list is refused unless it has
its bundle's build number and names exactly its ids. Nothing else ties the two together, so a list with
the right number and exactly the right ids is believed, even if it was made for another bundle.
An ownership list is refused if it declares no team, but one that's cut short after its first team may
still be believed.

- `sample FOLDER` creates a new folder that holds `old` and `new`. `--seed N` gives other ids, and
  `--extra N` adds about N small resources. Each million of them takes about 0.9 GB of memory.
- `compare OLD NEW` prints each team's growth against its budget, the causes, each team's 10 largest
  changes (or `--top N`, or `--all`), and what removing each feature from NEW would save. Two
  releases of a million resources each take about 7 seconds and 1.3 GB.
- `bill OLD NEW` bills each team for just the bytes that came or went, and holds that against its
  budget. It lists changes as `compare` does, and takes about as long. `--overhead N` gives the
  overhead a budget too.
- `map RELEASE` lists every byte range and who pays for it, as tab-separated values.

Use `bill` to gate a release: within [its limits](#reading-a-bill), moves and handovers cost nothing
there, nor does being left alone with a shared font, and a new payload's padding counts. Use `compare`
to see who holds the file's bytes, why each team's share moved, and what removing a feature would save.
Its budgets limit the whole change in a share, including what a team took over or others stopped sharing.

It exits with 1 if a row is over its budget, 2 for a bad argument or input, and 3 if it can't write
its output. A closed pipe, as with `| head`, ends it with 141.

## Reading a report
The sample's begins like this. [Here is all of it.](test/sample-report.txt)

    From build 4100 to build 4101: +100,086 bytes

    Team             Old      New    Growth  Budget  Verdict
    media         32,542  257,254  +224,712  50,000  OVER by 174,712
    devtools     108,775  114,457    +5,682  10,000  ok
    translation       72      107       +35   1,000  ok
    security      53,264   53,264         0   5,000  ok
    desktop      243,645  111,202  -132,443  20,000  ok
    (overhead)       318    2,418    +2,100
    Total        438,616  538,702  +100,086

A resource uses its 12-byte entry, and its payload or string with that one's 4-byte size. An alias
also uses the entry that it points at. Bytes that several features use are divided equally among
them. *Overhead* is the header, the padding, the tables' own entries, and whatever no resource uses.

Bytes that don't divide evenly go, one each, to the features that come first by their team's name, and
within a team by their own. So renaming a feature can only move a byte within its team, where it shows
as `sharing`. But renaming a team, or handing a feature to another team, can still move odd bytes
between teams. Over thousands of shared strings, that can be enough to break a budget.

Resources are matched by path, and those that are left over by identical content. So a rename isn't
seen if its old path is used again. Rename `tabs/a` to `tabs/b` and `tabs/b` to `tabs/c`, and the
report has `tabs/a` removed, `tabs/b` edited and `tabs/c` added. The teams' totals are still right.
Where several resources have the same content, their owners and paths decide the pairs, in the order
that [NOTES.md](NOTES.md) gives. Equal content is all the evidence there is, so one team dropping an
"OK" while another adds one reads as a rename and a handover.

| Cause | What happened to the resource |
|-|-|
| added, removed | It has no match in the other release |
| edited | Its content changed |
| renamed | Its path changed, which costs nothing |
| sharing | Its content is the same, but its bytes are divided differently |
| handed over, taken over | It went from one team to another, at its old share |

What removing a feature *saves* is counted in NEW. It's the sum of:

- the entries, strings and payloads that only this feature uses, each payload with the padding after it
- 12 bytes for each table that the feature owns. A table's owner is found as a resource's is, so that
  includes the tables nested in a listed one, even empty ones.

These don't count:

- bytes that another feature still uses, and a shared payload's padding
- a table that has to stay for another feature, because it holds, at any depth, that feature's resource
  or table, or an entry that its alias points at. Here `(unowned)` counts as a feature.
- a table that nobody owns, even for `(unowned)`
- the header and its padding, a string that no resource uses, and such a payload with its padding

Padding and tables are still overhead everywhere else, so a saving may be larger than the feature's Share.

## Reading a bill
The sample's begins like this. Growth is `compare`'s, and the verdict is on Billed.

    From build 4100 to build 4101: +100,086 bytes

    Team           Growth    Billed  Budget  Verdict
    media        +224,712  +120,069  50,000  OVER by 70,069
    devtools       +5,682    +5,690  10,000  ok
    translation       +35       +35   1,000  ok
    security            0         0   5,000  ok
    desktop      -132,443   -27,784  20,000  ok
    (overhead)     +2,100    +2,076
    Total        +100,086  +100,086

    media: +120,069
      +120,028  added  media/captions/model.bin
           +29  added  media/captions/title
           +12  added  media/captions/sans.woff

Resources are matched as in `compare`. An added one is billed 12 bytes for its entry, and a removed one
is credited 12. A *copy* is a stored payload or string that some resource uses, with its size and its
padding. A resource that keeps its content pairs its old copy with its new one, and the copies that are
left are paired by content. Paired copies cost no team anything. Each other copy is billed to its users
in NEW, or credited to its users in OLD, and is divided like any shared bytes. The change in all other
bytes, such as the padding of paired copies, is billed to `(overhead)`. [NOTES.md](NOTES.md) says which
copies are paired, and which team gets each amount.

A line's cause is `added`, `removed`, `edited`, or `copies` if the resource kept its content but its
copy was split or merged with another. There are four limits:

- When the number of a content's copies changes, the bundles can't show who did it, so the paths decide
  who's billed or credited. If a shared copy is split in two, the resource that comes first by path
  keeps the old copy, and the other copy's users are billed.
- An edited copy is a new copy, so those who still use it pay for all of it, even if others just left.
  They're only credited their own share of the old one.
- A rename whose old path is used again doesn't pay for its copy, but its entries show as removed and
  added. Rename `tabs/a` to `tabs/b` and `tabs/b` to `tabs/c`, and `tabs/a` is credited 12 bytes and
  `tabs/c` is billed 12.
- A removed resource's credit follows its listed path, so a file whose name changes with its content
  can be handed over for free. But a handover that only drops a listed path isn't seen here. If NEW
  drops `ui/pdf` and leaves it to the owner of `ui`, that team is billed for such a file in full, and
  the credit goes with the old feature.

## What's proved, and what's only tested
The proofs are about the computed figures, for every run that gets as far as a result. The steps before
and after that are only tested:

- reading the files, which finds the budgets, each resource's path, owner, stored bytes and padding, and
  each table's owner and what it holds
- passing on the new release's budgets and `--overhead`, printing the figures, and the exit code

Two contents count as the same if they have the same size and SHA-256.

### Shares and savings
- In each release, the teams' shares plus overhead are exactly the file's size. So their changes add
  up to its exact growth.
- The features that use some bytes pay for all of them, in shares that differ by at most one byte,
  and nobody else pays. Bytes are overhead only if no resource uses them. The odd bytes go to the
  features that come first by team and then by name. How a feature's share is divided among its own
  resources is only tested.
- A team's Old, New and Growth, and a feature's Share, come from just what its own resources pay. A
  team's budget is the listed one, or 0.
- A feature's savings are exactly the bytes that only it uses, the padding after those, and 12 for each
  table that it owns. A table is left out if another feature uses an entry or owns a table inside it,
  and `(unowned)` saves no table. So a feature whose bytes would all have to stay is promised nothing.

### `compare`
- The budget check passes exactly when no team grew by more than its budget.
- The changes listed for a team add up to exactly that team's growth.
- A resource that keeps its path, content, owner and share, and is shared by as many features as
  before, isn't listed under any cause. Its id makes no difference.
- A resource whose path and content are both new is always listed as added, under its own team.
- A resource is never listed as added if the old release had its path, or if renames could explain
  every new path that has its content. A rename here goes from a path that's gone to one that's new. So
  this doesn't cover a rename whose old path is used again.
- No old resource is matched twice.
- If a feature loses a path and gains another with the same content, at least one of the two is matched
  within that feature. If a team does, at least one is matched within that team, or within its own
  feature. Which of several candidates is chosen is only tested.

### `bill`
- The teams' bills plus the overhead's add up to the file's exact growth, and a team's lines add up to
  its bill.
- The budget check passes exactly when no team is billed more than its budget, nor the overhead if it
  has one.
- Apart from the 12 bytes of an added or removed entry, a line only bills a resource if NEW uses more
  copies of its new content than OLD did, and only credits one if NEW uses fewer copies of its old or
  new content. That holds for any renames and moves, however they're matched.
- A resource that's matched to one with the same content is never billed or credited, unless its copy
  was split or merged with another. So one that keeps its path and content is free, if neither release
  stores that content twice.
- A resource whose path and content are both new is billed to its own team as added, for at least the
  12 bytes of its entry.

**That a team is billed the right amount is only tested.** No proof says that a new or edited payload
is billed to its users and not to the overhead, how it's divided, who gets a credit, or who pays
when the number of a content's copies changes.

### Files
- A name list is refused unless it has the bundle's build number, and names exactly the ids of its
  tables and resources. So is one that gives two resources the same path.
- An ownership list is refused unless a team was read from it.
- Only `sample` writes files.

### The tests
The whole report, bill and map are tested against a slow model (src/model.tests), on generated releases
that have any alignment, repeated and unused contents, and changing owners. The causes other than
"added", and the parts of the overhead, are only checked by tests.

These are only tested too: that renaming a feature changes no team's share, growth or verdict in
`compare`, that a bundle is refused exactly if it breaks the format, that valid lists are accepted, that
a comment in an ownership list changes no answer, that really removing a feature frees what was
promised, and that a sample appears whole or not at all. A bundle has no checksum, so damage that keeps
to the format, such as a changed byte in a payload, isn't noticed.

Positions in lists, and sums that might overflow, are checked as the program runs. No proof rules out
a crash.
