import ./fixtures { draft_of, files_of, payload }
import ./packer { Body }
import ./release { Release }

fn savings_for(resources: [(Str, Body)]) -> Text {
  savings = Release.new(files_of(draft_of(resources))).savings
  savings.map((feature, bytes) => "{feature} {bytes}").sorted().join(", ")
}

// A payload that one feature uses twice is saved once, with its 12 bytes of padding.
expect savings_for([("tabs/a", payload(100)), ("tabs/b", payload(100))]) == "tabs 136"

// One that another feature uses stays with its padding, even if that's in the same team or has no
// owner.
expect savings_for([("tabs/a", payload(100)), ("menu/b", payload(100))]) == "menu 12, tabs 12"
expect savings_for([("tabs/a", :string("OK")), ("b", :string("OK"))]) == "(unowned) 12, tabs 12"

// Another feature's alias keeps both the payload and the entry that it points at.
expect savings_for([("tabs/a", payload(100)), ("video/b", :alias("tabs/a"))]) == "video 12"
expect savings_for([("tabs/a", payload(100)), ("tabs/b", :alias("tabs/a"))]) == "tabs 136"

// A payload that nobody owns has padding too.
expect savings_for([("a", payload(100))]) == "(unowned) 124"
