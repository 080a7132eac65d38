#!/bin/sh
# Adds up what the built program prints for two large releases, and compares that with the real sizes
# of their files.
set -eu

expect_equal() {
  [ "$2" = "$3" ] || { echo "$1: expected $3, but got $2"; exit 1; }
}

"$PROGRAM" sample big --extra 300000
old_size=$(($(wc -c < big/old/bundle.rsb)))
new_size=$(($(wc -c < big/new/bundle.rsb)))
growth=$((new_size - old_size))

code=0
"$PROGRAM" compare big/old big/new --all > printed || code=$?
expect_equal "exit code" "$code" 1
tr -d , < printed > report

# Adds up a column of the table whose first heading is $1, without its total. A negative $2 counts
# from the right.
column_sum() {
  awk -v heading="$1" -v column="$2" '
    $1 == "Total" { inside = 0 }
    inside { sum += $(column > 0 ? column : NF + 1 + column) }
    $1 == heading { inside = 1 }
    END { printf "%d", sum }' report
}

expect_equal "old shares" "$(column_sum Team 2)" "$old_size"
expect_equal "new shares" "$(column_sum Team 3)" "$new_size"
expect_equal "teams' growth" "$(column_sum Team 4)" "$growth"
expect_equal "causes" "$(column_sum Cause -1)" "$growth"
expect_equal "changes" "$(awk '/^ / { sum += $1 } END { printf "%d", sum }' report)" "$growth"

# The indented lines add up to the heading above them.
wrong_sections() {
  awk '
    /^[^ ]+: / { left = $2 }
    /^ / { left -= $1 }
    /^$/ && left != 0 { wrong++ }
    END { print wrong + (left != 0) }' report
}

expect_equal "sections that don't add up" "$(wrong_sections)" 0

# In the map, each part begins where the shares before it end.
"$PROGRAM" map big/new > map
expect_equal "mapped bytes" "$(awk -F '\t' '
  NR == 1 { next }
  $1 != offset && $1 != sum { gaps++ }
  { offset = $1; sum += $4 }
  END { printf "%d with %d gaps", sum, gaps }' map)" "$new_size with 0 gaps"

# The map says who uses each part, which is enough to work out the features' table again. No table of
# the sample's is empty, so the paths give those. Other features' aliases point into ui/tabs.
awk -F '\t' '
  $3 == "padding" { padding[previous] = $2 }
  { previous = $1 }
  NR == 1 || $5 == "(overhead)" { next }
  { share[$6] += $4; team[$6] = $5; size[$1] = $2 }
  !($1 in user) { user[$1] = $6 }
  user[$1] != $6 { is_shared[$1] = 1 }
  $3 == "entry" {
    for (table = $7; sub("/[^/]*$", "", table);) {
      if (!(table in holder)) holder[table] = $6
      if (holder[table] != $6 || table == "ui/tabs") stays[table] = 1
    }
  }
  END {
    for (table in holder) if (!(table in stays)) saved[holder[table]] += 12
    for (offset in user) {
      if (!(offset in is_shared)) saved[user[offset]] += size[offset] + padding[offset]
    }
    for (name in share) printf "%s %s %d %d\n", name, team[name], share[name], saved[name]
  }' map | sort > mapped_features
expect_equal "features" "$(awk '
  inside { print $1, $2, $3, $4 }
  $1 == "Feature" { inside = 1 }' report | sort)" "$(cat mapped_features)"

expect_equal "teams' shares" "$(awk '
  $1 == "(overhead)" { exit }
  inside { print $1, $3 }
  $1 == "Team" { inside = 1 }' report | sort)" "$(awk '
  { share[$2] += $3 }
  END { for (name in share) printf "%s %d\n", name, share[name] }' mapped_features | sort)"

# Prints each row's name and column $1, from the table of teams.
team_column() {
  awk -v column="$1" '
    $1 == "Total" { exit }
    inside { print $1, $column }
    $1 == "Team" { inside = 1 }' report | sort
}

compared_growth=$(team_column 4)

code=0
"$PROGRAM" bill big/old big/new --all > printed || code=$?
expect_equal "bill's exit code" "$code" 1
tr -d , < printed > report

expect_equal "bill's growth" "$(team_column 2)" "$compared_growth"
expect_equal "bills" "$(column_sum Team 3)" "$growth"
expect_equal "bill's sections that don't add up" "$(wrong_sections)" 0
expect_equal "bill's lines and overhead" "$(awk '
  /^ / { sum += $1 }
  $1 == "(overhead)" { sum += $3 }
  END { printf "%d", sum }' report)" "$growth"
