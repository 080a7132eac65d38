// Builds small releases for the tests.
import ./ledger { Ledger }
import ./packer { Body, Draft }
import ./release { Files, Release }

// Each feature owns the table of the same name.
pub const owner_list = """
  team desktop 100
  team media 0
  feature menu desktop menu
  feature tabs desktop tabs
  feature video media video
  """

// A payload that takes `stored_size` bytes of the file, counting its size field.
pub fn payload(stored_size: Size, fill: u8 = 'x') -> Body {
  :payload(List.filled(stored_size - 4, fill))
}

pub fn draft_of(resources: [(Str, Body)], build: u32 = 1) -> Draft {
  var draft = Draft { build }
  for (path, body) in resources { draft.resources[path] = body }
  draft
}

pub fn files_of(draft: Draft, owners: Str = owner_list) -> Files {
  packed = packer.pack(draft)
  Files { bundle: packed.bundle, names: packed.names, owners }
}

pub fn ledger_of(draft: Draft) -> Ledger { Release.new(files_of(draft)).ledger }
