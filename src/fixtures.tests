// Builds small releases for the tests.
import ./bundle
import ./ledger { Ledger }
import ./names
import ./naming
import ./owners
import ./packer { Body, Draft }

// Each feature owns the table of the same name.
pub const owner_list = """
  team desktop 100
  team media 0
  feature menu desktop menu
  feature tabs desktop tabs
  feature video media video
  """

// A payload that takes `stored_size` bytes of the file, counting its size field.
pub fn payload(stored_size: Size, fill: u8 = 'x') -> Body {
  :payload(List.filled(stored_size - 4, fill))
}

pub fn draft_of(resources: [(Str, Body)], build: u32 = 1) -> Draft {
  var draft = Draft { build }
  for (path, body) in resources { draft.resources[path] = body }
  draft
}

pub fn ledger_of(draft: Draft) -> Ledger {
  packed = packer.pack(draft)
  parsed = bundle.parse(packed.bundle)
  named = naming.name_resources(parsed, names.parse(packed.names), owners.parse(owner_list))
  Ledger.new(parsed, named.resources)
}
