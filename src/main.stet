// The command itself. Only this module uses files or prints.
import cli
import file_trees
import io
import system
import ./billing
import ./byte_map
import ./comparison
import ./naming
import ./owners { Budget }
import ./release { Release }
import ./report
import ./sample

// Assigns every byte of a resource bundle to a team, and explains why a release grew.
// A release is a folder with bundle.rsb, names.txt and owners.txt.
type Command =
  | sample(folder: cli.File, SampleOptions)  // create a folder with two releases, old and new
  | compare(old_release: cli.File, new_release: cli.File, Listing)  // explain the growth
  // bill for what came or went
  | bill(old_release: cli.File, new_release: cli.File, Listing, BillOptions)
  | map(release: cli.File)  // list every byte of a release, and who pays for it

data SampleOptions {
  seed: u16 = 0,                 // chooses the ids and the extra resources
  extra: sample.ExtraCount = 0,  // add about N small resources
}

data Listing {
  top: Size = 10,  // list each team's N largest changes
  all: Bool,       // list every change
}

fn Listing.limit(self) -> Size {
  if @all { Size.largest() } else { @top }
}

data BillOptions {
  overhead: Budget?,  // give the overhead a budget of N bytes
}

Command is cli.Cli
BillOptions is cli.Cli { overhead as "--overhead N" }
Listing is cli.Cli { top as "--top N" }
SampleOptions is cli.Cli { seed as "--seed N", extra as "--extra N" }

// Each case holds the message for the user.
type Failure = bad_input(Text) | lost_output(Text)

fn read_files(folder: Path) -> release.Files {
  release.Files {
    bundle: io.read("{folder}/{release.bundle_file}"),
    names: io.read_text("{folder}/{release.names_file}"),
    owners: io.read_text("{folder}/{release.owners_file}"),
  }
}

// Any other fault is reported before an extra id, even one in the other release. So an extra id is
// held here, until all of a command's folders have been read.
type Reading = sound(Release) | extra_id(message: Text)

fn read_folder(folder: cli.File) -> Reading {
  files = read_files(folder.path()) catch e { fail Failure.bad_input("{e.unquoted()}") }
  loaded = Release.new(files) catch e {
    match e {
      release.BadFile(bad) => fail Failure.bad_input("{folder.text()}/{bad.file}: {bad.message}")
      naming.ExtraId(extra) => {
        return :extra_id("{folder.text()}/{release.names_file}: {extra.message()}")
      }
    }
  }

  // A misspelled path would otherwise send a feature's bytes to another team unnoticed.
  for path in loaded.stale_paths {
    warn("{folder.text()}/{release.owners_file}: warning: {path} isn't in the bundle")
  }

  :sound(loaded)
}

fn Reading.into_release(take self) -> Release {
  match take self {
    :sound(loaded) => loaded
    :extra_id(message) => fail Failure.bad_input(message)
  }
}

fn load_both(old_folder: cli.File, new_folder: cli.File) -> (Release, Release) {
  before = read_folder(old_folder)
  after = read_folder(new_folder)
  (before.into_release(), after.into_release())
}

fn warn(message: Str) { Log.line("accountant: {system.unquoted_line(message)}") }

fn print(write: fn(fn([u8]) fails io.Error) fails io.Error) {
  io.with_stdout(write) catch e {
    fail Failure.lost_output("the output is incomplete: {e.unquoted()}")
  }
}

fn print_map(folder: cli.File) -> u8 {
  loaded = read_folder(folder).into_release()
  print(add => byte_map.write(loaded.ledger, add))
  0
}

// Returns the exit code, which is 1 if a row is over its budget.
fn print_report(text: Str, is_within_budgets: Bool) -> u8 {
  print(add => add(text))
  if is_within_budgets { 0 } else { 1 }
}

fn print_comparison(old_folder: cli.File, new_folder: cli.File, listing: Listing) -> u8 {
  (before, after) = load_both(old_folder, new_folder)
  compared = comparison.compare(before.ledger, after.ledger, after.owners.budgets)
  text = report.render(before, after, compared, listing.limit())
  print_report(text, compared.is_within_budgets())
}

fn print_bill(
  old_folder: cli.File,
  new_folder: cli.File,
  listing: Listing,
  overhead: Budget?,
) -> u8 {
  (before, after) = load_both(old_folder, new_folder)
  bill = billing.bill(before, after, overhead)
  text = report.render_bill(before, after, bill, listing.limit())
  print_report(text, bill.is_within_budgets())
}

// The folder appears whole or not at all, and never replaces one that has files in it.
fn create_sample(folder: cli.File, options: SampleOptions) -> u8 {
  made = sample.invent(options.seed, options.extra)
  tree_options = system.TreeOptions {
    max_total_bytes: Size.largest(),
    mode: 0o666,
    allow_empty_target: true,
  }

  file_trees.save_tree_with(folder.path(), tree_options, tree => {
    add_release(edit tree, "old", made.before)
    add_release(edit tree, "new", made.after)
  }) catch e {
    fail Failure.lost_output("can't create {folder.text()}: {e}")
  }

  0
}

fn add_release(edit tree: file_trees.TreeWriter, folder: Str, files: release.Files) {
  tree.add_folder(folder)
  tree.add_file("{folder}/{release.bundle_file}", fill: add => add(files.bundle))
  tree.add_file("{folder}/{release.names_file}", fill: add => add(files.names))
  tree.add_file("{folder}/{release.owners_file}", fill: add => add(files.owners))
}

fn run(command: Command) -> u8 {
  claim never uses files except [files.read, create_sample]
  claim if command is not :sample(_, _) { create_sample never called }

  match command {
    :sample(folder, options) => create_sample(folder, options)
    :compare(before, after, listing) => print_comparison(before, after, listing)
    :bill(before, after, listing, options) => print_bill(before, after, listing, options.overhead)
    :map(folder) => print_map(folder)
  }
}

fn main() -> u8 {
  claim never uses files except [run]

  command = cli.read<Command>("accountant") catch e { return cli.report(e) }
  run(command) catch failure {
    (exit_code, message) = match failure {
      :bad_input(text) => (u8(2), text)
      :lost_output(text) => (u8(3), text)
    }

    warn(message)
    exit_code
  }
}
