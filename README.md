# Release Size Accountant

This command tells a release manager why a download grew. It assigns every byte of a resource bundle
to a team, and holds each team's growth between two releases against its budget.

## Try it
These commands build the program, invent two releases in a new folder, and bill the teams for the
difference.

    stet build
    tmp/main sample tmp/demo
    tmp/main bill tmp/demo/old tmp/demo/new

The bill begins like this.

    From build 4100 to build 4101: +100,086 bytes

    Team           Growth    Billed  Budget  Verdict
    media        +224,712  +120,069  50,000  OVER by 70,069
    devtools       +5,682    +5,690  10,000  ok
    translation       +35       +35   1,000  ok
    security            0         0   5,000  ok
    desktop      -132,443   -27,784  20,000  ok
    (overhead)     +2,100    +2,076
    Total        +100,086  +100,086

    media: +120,069
      +120,028  added  media/captions/model.bin
           +29  added  media/captions/title
           +12  added  media/captions/sans.woff

*Growth* is the whole change in a team's share of the file, including what it took over or others
stopped sharing. *Billed* is just the bytes that came or went, and decides the verdict. To see why each
share moved, run `tmp/main compare tmp/demo/old tmp/demo/new`, which prints
[this report](test/sample-report.txt). On the sample, both `bill` and `compare` exit with 1, because
media is over its budget.

## The commands
A release is a folder with a bundle (`bundle.rsb`), a name list (`names.txt`) and an ownership list
(`owners.txt`), which [FORMAT.md](FORMAT.md) describes.

- `bill OLD NEW` holds what each team is billed against its budget. `--overhead N` gives the overhead
  a budget too.
- `compare OLD NEW` holds each team's growth against its budget, and says what removing each feature
  would save.
- `map RELEASE` lists every byte range and who pays for it, as tab-separated values.
- `sample FOLDER` invents `old` and `new`. `--seed N` gives other ids, and `--extra N` adds about N
  small resources, at about 0.9 GB of memory a million.

`bill` and `compare` list each team's 10 largest changes, unless you give `--top N` or `--all`. On two
releases of a million resources, each takes about 7 seconds and 1.3 GB.

The exit code is 1 if a row is over its budget, 2 for a bad argument or input, 3 if the output can't be
written, and 141 for a closed pipe.

## Gating a release
Gate a release with `bill`. Moves and handovers cost nothing there, nor does being left alone with a
shared font, and a new payload's padding counts. It has these limits, where a *copy* is a stored payload
or string that some resource uses.

- Without `--overhead`, a build that leaves an unused payload in passes.
- A team that starts to use such a payload is billed for it, though the file already held it.
- When the number of a content's copies changes, the bundles can't show who did it, so the paths decide.
  If a shared copy is split in two, the first resource by path keeps the old copy, and the other copy's
  users are billed.
- An edited copy is a new copy, so those who still use it pay for all of it, even if others just left.
  They're only credited their own share of the old one.
- A rename whose old path is used again pays nothing for its copy, but its entries show. Rename `tabs/a`
  to `tabs/b` and `tabs/b` to `tabs/c`, and `tabs/a` is credited 12 bytes and `tabs/c` is billed 12.
- A removed resource's credit follows its listed path, so a file whose name changes with its content
  can be handed over for free. But if NEW only drops the path `ui/pdf`, and leaves it to the owner of
  `ui`, that team is billed for such a file in full, and the credit goes with the old feature.

## The fine points
[NOTES.md](NOTES.md) has the remaining rules, such as how ties are settled and who gets a credit.

**Shares.** A resource uses its 12-byte entry, and its copy with that one's 4-byte size. An alias also
uses the entry that it points at. Features that use the same bytes divide them equally. *Overhead* is
the header, the padding, the tables' own entries, and whatever no resource uses.

Odd bytes go to the features that come first by team and then by name. So renaming a team, or handing
a feature over, can move them between teams, which over thousands of shared strings can break a budget.

**Matching.** Resources are matched by path, and those that are left by content, which means the same
size and SHA-256. So a rename isn't seen if its old path is used again, though the teams' totals are
still right. For the two renames above, `compare` has `tabs/a` removed, `tabs/b` edited and `tabs/c`
added. And one team dropping an "OK" while another adds one reads as a rename and a handover.

| Cause | What happened to the resource |
|-|-|
| added, removed | It has no match in the other release. |
| edited | Its content changed. |
| renamed | Its path changed, which costs nothing. |
| sharing | Its content is the same, but its bytes are divided differently. |
| handed over, taken over | It went to another team, at its old share. |
| copies (only in `bill`) | It kept its content, but its copy was split or merged. |

**Bills.** An added resource is billed for its entry, and a removed one is credited. Old and new copies
of one content are paired, and cost no team anything. Each other copy, with its padding, is billed to
its users in NEW or credited to its users in OLD. Any other change is billed to `(overhead)`.

**Savings.** Removing a feature from NEW saves the bytes that only it uses, the padding after those, and
12 bytes for each table that it owns, even a nested or empty one. So a saving may exceed the feature's
share. A shared payload's padding doesn't count, nor does a table that nobody owns, or any other
overhead. Nor does a table that has to stay for another feature, or for an unowned resource.

**Damage that isn't noticed.** A bundle has no checksum, so damage that keeps to the format, such as a
changed byte in a payload, passes. Another bundle's name list is believed if it has the right build
number and exactly the right ids. An ownership list that is cut short after its first team may be
believed too.

## What's proved, and what's only tested
The proofs are about the computed figures, in every run that gets as far as a result. No proof rules
out a crash, since positions in lists and sums that might overflow are checked as the program runs.

These are proved of shares and savings:

- The teams' shares plus overhead are exactly the file's size, so their changes add up to its growth.
- The features that use some bytes pay for all of them, in shares within a byte of each other, with the
  odd bytes in the order above. Nobody else pays, and only bytes that no resource uses are overhead.
- A team's or a feature's share is just what its own resources pay. A team's budget is the listed one,
  or 0.
- Savings are exactly as above, so a feature whose bytes would all have to stay is promised nothing.

These are proved of both `compare` and `bill`:

- The budget check passes exactly when no row is over its budget.
- What's listed for a team adds up to its growth or its bill.
- A resource whose path and content are both new is listed as added under its own team, and billed at
  least 12 bytes.
- No old resource is matched twice.

These are proved of `compare`:

- A resource that keeps its path, content, owner, share and number of sharing features isn't listed,
  whatever its id.
- A resource is never listed as added if OLD had its path, or if renames from paths that are gone could
  explain every new path with its content.
- If a feature loses a path and gains another with the same content, at least one of the two is matched
  within that feature. If a team does, at least one is matched within that team or its own feature.

These are proved of `bill`:

- The teams' bills plus the overhead's add up to the file's exact growth.
- Apart from an added or removed entry, a resource is only billed if its new content gained a copy, and
  only credited if its old or new content lost one, however things are matched.
- A resource that's matched to one with the same content is free, unless its copy was split or merged.
  So is one that keeps its path and content, if neither release stores that content twice.

These are proved of files:

- A name list is refused unless it has the bundle's build number, names exactly its ids, and gives each
  resource a different path. An ownership list is refused unless a team was read from it.
- Only `sample` writes files.

**That a team is billed the right amount is only tested.** No proof says that a new or edited payload is
billed to its users and not to the overhead, how it's divided, who gets a credit, or who pays when the
number of a content's copies changes. The rest is only tested too, largely by comparing whole reports,
bills and maps of generated releases with a slow model (src/model.tests). That includes:

- reading the files, which finds the budgets, paths, owners, stored bytes, padding and tables
- passing on the budgets and `--overhead`, printing the figures, and the exit code
- how a feature's share is divided among its resources, which of several candidates is matched, the
  causes other than "added", and the parts of the overhead
- that a bundle is refused exactly if it breaks the format, that valid lists are accepted, and that a
  comment in an ownership list changes no answer
- that renaming a feature changes no team's figures in `compare`, that removing one frees what was
  promised, and that a sample appears whole or not at all
