# Reviews

## 2027-01-07, of 6afc299
**No bug found.**

### What was tried
- 10,000 drawn pairs of releases, against a new model of README.md and NOTES.md. They had aliases,
  repeated contents, renames, handovers, empty tables and four alignments. Every line of `map`, every
  listed change, every line of a bill and every exit code agreed. Each saving was exactly what the
  bundle lost when it was rebuilt without the feature.
- Each of those new bundles with a byte changed or its end cut off. None caused a panic, and a refusal
  never printed a report.
- The edges: 64 and 65 levels, 1,024 and 1,025 bytes of path, the largest budget and id, a 4 GiB
  payload, an alignment of 2^31, an empty bundle, a byte-order mark, and unusual characters in names.
- Files: links, a named pipe, a release inside another, lists cut short, a full or closed output, and
  `sample` on things that exist, or killed as it writes.
- Size: a million resources (8 to 9 s), and 200,000 aliases, equal contents or teams (under 3 s each).

### For the owner to decide
Each of these was seen, and each could hurt a user. The first ones matter most. Below, `desktop` owns
`tabs`, `media` owns `player`, both have a budget of 100, and the alignment is 1.

1. **A move onto a path that already exists is billed in full.** OLD has `tabs/font` (50,000 bytes) and
   `player/font` (10). NEW has just the large one, at `player/font`. The file shrinks by 38 bytes, but
   `bill` charges `media` 49,990 for an edit, credits `desktop` 50,016 and exits with 1. The same move to
   an unused path is free. That follows from "the matching decides", but rule 9 and the three limits in
   README.md only name a rename whose *old* path is used again. Is this a fourth limit, or should it be free?
2. **The three limits of `bill` can each fail a release, over a team that added little or nothing.**
   - `player/font` stops being an alias of `tabs/font` (50,000 bytes), and gets its own copy. `desktop`,
     which changed nothing, is billed 50,004, and `media` 0.
   - `media` drops that alias, as `desktop` adds one byte to the font. `desktop` is billed 25,003.
   - `tabs/a` (50,000 bytes) moves to `player/a`, and a new `tabs/a` has 10 bytes. The file grows by 38,
     and `media` is billed 50,016.
3. **Unused payloads pass the gate, unless `bill --overhead` is given.** `desktop` replaces `tabs/a`
   with another 50,000 bytes at `tabs/b`, and the build leaves the old payload in. The file grows by
   50,004, but `desktop` is credited for bytes that never left, and `bill` and `compare` exit with 0.
   README.md's advice to gate a release with `bill` doesn't mention the option. Should it be on by default?
4. **Another bundle's name list is believed, if it has the same build number and ids.** With two bundles
   that hold the same two resources under swapped ids, `media` is billed 49,990 for an edit that never
   happened. A list that's cut inside its last name passes too, and gives a rename of `player/video` to
   `player/vid`. Neither gets a warning, and nor does a changed byte in a payload. Should the list hold
   the bundle's digest, and end with a line break?
5. **Renaming one team can put another over its budget in `compare`.** The two teams share 1,000 strings
   of 5 bytes, and `desktop` is renamed to `ui`. In an identical bundle, `media` grows by 1,000 odd bytes
   and is "OVER by 900". `bill` charges nothing.
6. **A `#` later in a line doesn't begin a comment.** `feature tabs desktop # not player/v` gives
   `player/v` to `desktop`, which is then billed for its growth. The only signs are warnings that `#` and
   `not` aren't in the bundle. FORMAT.md allows this reading. Should such a line be refused?
7. **Matching is slow when many deep paths change.** A million resources with paths of 9 names take 6 s
   if they stay put, and 31 s if they all move to another team's folder. The worst that was found is
   200,000 resources in 64 nested tables, all renamed and edited: 93 s, against 2 s if unchanged. No real
   release is likely to have that shape.
8. **A table that has to stay isn't counted in its owner's savings,** though the ticket counts each
   table that a feature owns. If `shell` owns `ui` and another feature owns `ui/tabs`, `shell` is promised
   12 bytes less, which is what its removal really frees. This is the open question in NOTES.md.
9. **Releases can't share one ownership list by a link.** `new/owners.txt -> ../owners.txt` is refused,
   as NOTES.md says. The message begins with advice on package.stet, which a user can't follow.
10. **An interrupted `sample` leaves a hidden folder,** `.partial-tree-of-NAME`, even after Ctrl-C. It
    was 21 MB with `--extra 300000`. Running `sample NAME` again removes it.
