// A release is a folder with a bundle, its name list and its ownership list.
import ./bundle
import ./ledger { Ledger }
import ./names
import ./naming
import ./owners { Owners }
import ./savings

pub const bundle_file = "bundle.rsb"
pub const names_file = "names.txt"
pub const owners_file = "owners.txt"

pub data Files { bundle: List<u8>, names: Text, owners: Text }

pub data Release {
  build: u32,
  ledger: Ledger,
  owners: Owners,
  savings: Map<Text, Int>,  // What removing each feature would save.
  stale_paths: List<Text>,
}

// `file` is one of the three names above.
pub data BadFile { file: Text, message: Text }

pub fn Release.new(files: Files) -> Release {
  claim if succeeds { result.ledger.size == files.bundle.size }

  packed = bundle.parse(files.bundle) catch e {
    fail BadFile { file: bundle_file, message: "byte {e.offset}: {e.problem.message}" }
  }

  name_list = names.parse(files.names) catch e {
    fail BadFile { file: names_file, message: "line {e.number}: {e.message}" }
  }

  owner_list = owners.parse(files.owners) catch e {
    fail BadFile { file: owners_file, message: "line {e.number}: {e.message}" }
  }

  named = naming.name_resources(packed, name_list, owner_list) catch e {
    fail BadFile { file: names_file, message: e.message() }
  }

  Release {
    build: packed.build,
    ledger: Ledger.new(packed, named),
    owners: owner_list,
    savings: savings.by_feature(packed.parts, named.resources),
    stale_paths: named.stale_paths,
  }
}
