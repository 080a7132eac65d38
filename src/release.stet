// A release is a folder with a bundle, its name list and its ownership list.
import ./bundle { Bundle }
import ./ledger { Ledger }
import ./names
import ./naming { Named }
import ./owners { Owners }
import ./savings

pub const bundle_file = "bundle.rsb"
pub const names_file = "names.txt"
pub const owners_file = "owners.txt"

pub data Files { bundle: List<u8>, names: Text, owners: Text }

pub data Release {
  build: u32,
  ledger: Ledger,
  owners: Owners,
  savings: Map<Text, Int>,  // What removing each feature would save.
  stale_paths: List<Text>,
}

// `file` is one of the three names above.
pub data BadFile { file: Text, message: Text }

// Rules 4 and 5, of a whole release that has this bundle and these resources and tables.
spec fn is_accounted_for(loaded: Release, packed: Bundle, named: Named) -> Bool {
  resources = named.resources
  ledger.are_accounts_of(loaded.ledger.accounts, resources)
    and loaded.ledger.parts.size == packed.parts.size
    and (every position, part in loaded.ledger.parts {
      part.size == packed.parts[position].size
        and ledger.is_fair(part, position, resources)
        and ledger.has_odd_bytes_first(part, position, resources)
    })
    and every feature: Text {
      (loaded.savings.get(feature) else 0)
        == savings.exclusive_bytes(feature, packed.parts, resources)
          + savings.table_bytes(feature, named.tables, resources)
    }
}

// Fails with a `naming.ExtraId` if that's the only fault, and otherwise with a BadFile.
pub fn Release.new(files: Files) -> Release {
  claim if succeeds { result.ledger.size == files.bundle.size }

  // Rule 6. Nothing is made of a file that its reader refuses, or of another bundle's names.
  claim if succeeds {
    bundle.parse(files.bundle) returns packed
      and names.parse(files.names) returns name_list
      and owners.parse(files.owners) returns owner_list
      and naming.name_resources(packed, name_list, owner_list) returns _
      and naming.is_list_of(name_list, packed)
  }

  // Rule 6 again. No release lacks a team, and every command's answer is made from releases.
  claim if succeeds { not result.owners.budgets.is_empty() }

  // Any other files make a release, whose figures are those of what was read.
  claim if bundle.parse(files.bundle) returns packed
      and names.parse(files.names) returns name_list
      and owners.parse(files.owners) returns owner_list
      and naming.name_resources(packed, name_list, owner_list) returns named {
    succeeds
      and is_accounted_for(result, packed, named)
      and result.owners.budgets == owner_list.budgets
  }

  packed = bundle.parse(files.bundle) catch e {
    fail BadFile { file: bundle_file, message: "byte {e.offset}: {e.problem.message}" }
  }

  name_list = names.parse(files.names) catch e {
    fail BadFile { file: names_file, message: e.describe() }
  }

  owner_list = owners.parse(files.owners) catch e {
    fail BadFile { file: owners_file, message: e.describe() }
  }

  named = naming.name_resources(packed, name_list, owner_list) catch naming.Mismatch(e) {
    fail BadFile { file: names_file, message: e.message() }
  }

  Release {
    build: packed.build,
    ledger: Ledger.new(packed, named),
    owners: owner_list,
    savings: savings.by_feature(packed.parts, named.resources, named.tables),
    stale_paths: named.stale_paths,
  }
}
