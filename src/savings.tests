import ./fixtures { draft_of, files_of, payload }
import ./packer { Body }
import ./plans
import ./release { Files, Release }

fn savings_in(files: Files) -> Text {
  Release.new(files).savings.map((feature, bytes) => "{feature} {bytes}").sorted().join(", ")
}

fn savings_for(resources: [(Str, Body)]) -> Text { savings_in(files_of(draft_of(resources))) }

// A payload that one feature uses twice is saved once, with its 12 bytes of padding and the
// feature's table.
expect savings_for([("tabs/a", payload(100)), ("tabs/b", payload(100))]) == "tabs 148"

// One that another feature uses stays with its padding, even if that's in the same team or has no
// owner.
expect savings_for([("tabs/a", payload(100)), ("menu/b", payload(100))]) == "menu 24, tabs 24"
expect savings_for([("tabs/a", :string("OK")), ("b", :string("OK"))]) == "(unowned) 12, tabs 24"

// Another feature's alias keeps the payload, the entry that it points at and that entry's table.
expect savings_for([("tabs/a", payload(100)), ("video/b", :alias("tabs/a"))]) == "video 24"
expect savings_for([("tabs/a", payload(100)), ("tabs/b", :alias("tabs/a"))]) == "tabs 148"

// A payload that nobody owns counts with its padding, but a table that nobody owns doesn't count.
expect savings_for([("misc/a", payload(100))]) == "(unowned) 124"

test "a table stays if another feature has something in it, at any depth" {
  entries: List<(Str, plans.Body)> = [
    ("ui", :nested_table),
    ("ui/before", :nested_table),
    ("ui/bar", :nested_table),
    ("ui/bar/guest", each(plans.Body.nested_table, plans.Body.string(0))),
    ("ui/after", :nested_table),
  ]
  owners = "team desktop 0\nfeature shell desktop ui\nfeature tabs desktop ui/bar/guest"
  guest_bytes = if entries[3].1 == :nested_table { 12 } else { 12 + 6 }

  // Only ui/before and ui/after go with shell.
  expect savings_in(plans.spelled_out(1, entries, owners, strings: ["OK"]))
    == "shell 24, tabs {guest_bytes}"
}
