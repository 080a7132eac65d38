# File formats

## The bundle
Every number is an unsigned little-endian 32-bit integer. These sections follow one another, and the
file ends with the last one.

| Section | What it holds |
|-|-|
| Header | `RSB1`, the build number, the alignment (a power of two), and the numbers of payloads, of strings and of entries in the top table |
| Payloads | For each, its size and then its bytes. The header and each payload are followed by zeros up to a multiple of the alignment |
| String pool | For each string, its size and then its bytes, in UTF-8 |
| Top table | Its entries |

An entry has three numbers: an id that no other entry has, a tag and a value.

| Tag | The entry is | Its value is |
|-|-|-|
| 0 | a table | how many entries it holds. They come right after it, and tables nest up to 64 deep |
| 1 | a resource | the position of its payload, from 0 |
| 2 | a resource | the position of its string in the pool, from 0 |
| 3 | a resource that's an alias | the id of an entry with tag 1 or 2, in any table |

Any number of entries may point at the same payload, string or entry.

## The name list
The first line gives the bundle's build number, and each other line names an id.

    build 4100
    17 settings
    903 gear.svg

A name is one word with no slash. Every table and resource in the bundle needs one, and the list can't
name any other id. A *path* is the names of the tables above an entry and then its own, as in
`settings/gear.svg`. No two entries can have the same path, and a path has at most 1,024 bytes.

## The ownership list
    team desktop 20000
    feature settings desktop settings locales/en/settings.title

- `team NAME BUDGET` declares a team, and how many bytes it may grow by (0 or more). A list has to
  declare at least one.
- `feature NAME TEAM PATH...` gives a feature to a team that's declared above it, and lists the
  resources and tables that the feature owns. A table's owner owns all that's in it, unless a longer
  path says otherwise. A feature may take several lines, and a path can only be listed once.

The name of a team or a feature has at most 1,024 bytes, and can't begin with `(`.

## Lines and comments in both lists
Both lists are in UTF-8, and their lines end in LF or CR LF. No line, not even a comment, can have a
control character other than a tab, or a mark that changes the direction of text. Blank lines are
skipped.

A comment begins with a word that begins with `#`, and runs to the line's end.

- In a name list, only a line's first word can begin a comment. So a name may begin with `#`.
- In an ownership list, any word can. So no team, feature or listed path can begin with `#`, though
  `tabs/#1` is still a path.
