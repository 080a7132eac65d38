# Reviews

## 2027-01-07, of 76997b1
**One bug found.** This review looked where the one below didn't, and that one's ten points still stand.

In the examples, the alignment is 1, and both releases have this ownership list unless it says otherwise:

    team desktop 100
    team media 100
    feature tabs desktop tabs
    feature video media video

### Bug: renames alone can fail `bill`, over a team that did nothing, if a content is stored more than once
**Input.** Both releases have the same `bundle.rsb`, byte for byte. It has three payloads, each with the
same 50,000 bytes, and five resources with tag 1. Only four lines of `names.txt` differ:

| Payload | Path in OLD | Path in NEW |
|-|-|-|
| 0 | `tabs/a` | `tabs/y` |
| 1 | `tabs/b` | `tabs/w` |
| 1 | `tabs/c` | `tabs/z` |
| 2 | `tabs/d` | `tabs/x` |
| 0 | `video/font` | `video/font` |

**The right answer** is a bill of 0 for both teams, with no lines, and exit code 0. By rule 9, a resource
that keeps its content is never billed or credited, whatever happens to its path, unless its copy was
split or merged. No copy was, and no old path is used again. The matching agrees that all five keep their
content, and `compare` gives both teams 0.

**What it did.** `bill OLD NEW` gave no warning, exited with 1, and printed:

    Team        Growth   Billed  Budget  Verdict
    media            0  +25,002     100  OVER by 24,902
    desktop          0  -25,002     100  ok
    (overhead)       0        0
    Total            0        0

    media: +25,002
      +25,002  copies  video/font

    desktop: -25,002
      -50,004  copies  tabs/z
      +25,002  copies  tabs/y

If the new names are `w`, `x`, `y` and `z`, in that order, it bills nothing. Two stored copies are enough
to show it:

- `tabs/a` and `tabs/b` share one copy, and `tabs/c` has the other. They become `tabs/x`, `video/y` and
  `tabs/z`, and keep their copies. The file's size is the same, but `desktop` is billed 50,004 for `tabs/z`,
  and the exit code is 1.
- `tabs/i` has one copy, and `tabs/z` shares the other with `player/x`, which is `media`'s. They become
  `tabs/h` and `tabs/e`. The totals are 0, but `tabs/h` is billed 50,004 and `tabs/e` is credited as much.

It never happened when each content was stored once, as in `sample`, or when the resources kept their last
names. These figures are what NOTES.md's rules for ties and for pairing copies give, and the owner chose
those. So they conflict with rule 9 here, and the owner may prefer a new limit to a change. It's listed as a
bug since the owner called it a fault before, when a rename failed another team in an identical bundle.

### What was tried
- 57,000 drawn pairs in which resources were only renamed or moved. These found the bug.
- 8,000 drawn pairs against a new model of the *whole text* of `compare` and `bill`: the order of rows, the
  table of causes, each line's detail, the overhead's section, `--top`, `--overhead`, and the columns with
  wide and combining characters. Every byte and exit code agreed.
- Every printable ASCII character, and every character from U+00A0 up, in a name. Only the line separators,
  the direction marks and 128 private-use characters are refused.
- Odd options and arguments, odd folder names, folders reached through links, and links between releases.
- Four runs of `sample` on one folder at once (just one ever wins, and its folder is whole), a user's files
  under its temporary name (kept), and a limit on file size (exit code 3, and nothing is left).
- A reader that waits over five minutes, a run that's suspended for 70 s, a closed or full standard error,
  200,000 warnings, and a release that's replaced during a run (see point 3).
- Half a million each of ids with equal low bits, features, listed paths, equal copies and deep empty
  tables, and 200,000 paths of 1,000 bytes. None took over 8 s. The last took 4 GB with `compare --all`.

### For the owner to decide
Each of these was seen, and follows from the written rules.

1. **A handover isn't free in `bill` if a file's name changes with its content,** as it does with a hash in
   the name. The path `pdf` goes from feature `tabs` to `video`, and `pdf/v-1a.js` (50,000 bytes) becomes
   `pdf/v-2b.js` (50,001). The file grows by 1, but `media` is billed 50,017, `desktop` is credited 50,016,
   and the exit code is 1. README.md says that "handovers cost nothing there", with no limit. Should the
   credit go to whoever owns the removed path in NEW?
2. **A team is billed for bytes that were already in the file, if nothing used them.** OLD has an unused
   payload of 50,000 bytes, and NEW adds `tabs/b` to point at it. The file grows by 12, but `desktop` is
   billed 50,016. README.md says that `bill` is for "just the bytes that came or went".
3. **An empty ownership list is accepted with no warning.** Everything goes to `(unowned)`, so any growth
   fails the gate under that name. While a script kept copying releases over NEW, 17 of 300 runs printed
   such a report. The others were right or were refused. Should a list with no team be refused?
4. **A release can raise its own budget, and the report doesn't say that it changed.** `tabs/a` grows by
   49,999 as NEW's list takes `desktop` from 100 to 100,000. `bill` shows only the new budget, and exits
   with 0. Should it show the old one too?

## 2027-01-07, of 6afc299
**No bug found.**

### What was tried
- 10,000 drawn pairs of releases, against a new model of README.md and NOTES.md. They had aliases,
  repeated contents, renames, handovers, empty tables and four alignments. Every line of `map`, every
  listed change, every line of a bill and every exit code agreed. Each saving was exactly what the
  bundle lost when it was rebuilt without the feature.
- Each of those new bundles with a byte changed or its end cut off. None caused a panic, and a refusal
  never printed a report.
- The edges: 64 and 65 levels, 1,024 and 1,025 bytes of path, the largest budget and id, a 4 GiB
  payload, an alignment of 2^31, an empty bundle, a byte-order mark, and unusual characters in names.
- Files: links, a named pipe, a release inside another, lists cut short, a full or closed output, and
  `sample` on things that exist, or killed as it writes.
- Size: a million resources (8 to 9 s), and 200,000 aliases, equal contents or teams (under 3 s each).

### For the owner to decide
Each of these was seen, and each could hurt a user. The first ones matter most. Below, `desktop` owns
`tabs`, `media` owns `player`, both have a budget of 100, and the alignment is 1.

1. **A move onto a path that already exists is billed in full.** OLD has `tabs/font` (50,000 bytes) and
   `player/font` (10). NEW has just the large one, at `player/font`. The file shrinks by 38 bytes, but
   `bill` charges `media` 49,990 for an edit, credits `desktop` 50,016 and exits with 1. The same move to
   an unused path is free. That follows from "the matching decides", but rule 9 and the three limits in
   README.md only name a rename whose *old* path is used again. Is this a fourth limit, or should it be free?
2. **The three limits of `bill` can each fail a release, over a team that added little or nothing.**
   - `player/font` stops being an alias of `tabs/font` (50,000 bytes), and gets its own copy. `desktop`,
     which changed nothing, is billed 50,004, and `media` 0.
   - `media` drops that alias, as `desktop` adds one byte to the font. `desktop` is billed 25,003.
   - `tabs/a` (50,000 bytes) moves to `player/a`, and a new `tabs/a` has 10 bytes. The file grows by 38,
     and `media` is billed 50,016.
3. **Unused payloads pass the gate, unless `bill --overhead` is given.** `desktop` replaces `tabs/a`
   with another 50,000 bytes at `tabs/b`, and the build leaves the old payload in. The file grows by
   50,004, but `desktop` is credited for bytes that never left, and `bill` and `compare` exit with 0.
   README.md's advice to gate a release with `bill` doesn't mention the option. Should it be on by default?
4. **Another bundle's name list is believed, if it has the same build number and ids.** With two bundles
   that hold the same two resources under swapped ids, `media` is billed 49,990 for an edit that never
   happened. A list that's cut inside its last name passes too, and gives a rename of `player/video` to
   `player/vid`. Neither gets a warning, and nor does a changed byte in a payload. Should the list hold
   the bundle's digest, and end with a line break?
5. **Renaming one team can put another over its budget in `compare`.** The two teams share 1,000 strings
   of 5 bytes, and `desktop` is renamed to `ui`. In an identical bundle, `media` grows by 1,000 odd bytes
   and is "OVER by 900". `bill` charges nothing.
6. **A `#` later in a line doesn't begin a comment.** `feature tabs desktop # not player/v` gives
   `player/v` to `desktop`, which is then billed for its growth. The only signs are warnings that `#` and
   `not` aren't in the bundle. FORMAT.md allows this reading. Should such a line be refused?
7. **Matching is slow when many deep paths change.** A million resources with paths of 9 names take 6 s
   if they stay put, and 31 s if they all move to another team's folder. The worst that was found is
   200,000 resources in 64 nested tables, all renamed and edited: 93 s, against 2 s if unchanged. No real
   release is likely to have that shape.
8. **A table that has to stay isn't counted in its owner's savings,** though the ticket counts each
   table that a feature owns. If `shell` owns `ui` and another feature owns `ui/tabs`, `shell` is promised
   12 bytes less, which is what its removal really frees. This is the open question in NOTES.md.
9. **Releases can't share one ownership list by a link.** `new/owners.txt -> ../owners.txt` is refused,
   as NOTES.md says. The message begins with advice on package.stet, which a user can't follow.
10. **An interrupted `sample` leaves a hidden folder,** `.partial-tree-of-NAME`, even after Ctrl-C. It
    was 21 MB with `--extra 300000`. Running `sample NAME` again removes it.
