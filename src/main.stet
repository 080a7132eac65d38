// The command itself. Only this module uses files or prints.
import cli
import io
import system
import ./byte_map
import ./release { Release }

// Assigns every byte of a resource bundle to a team, and explains why a release grew.
// A release is a folder with bundle.rsb, names.txt and owners.txt.
type Command =
  | map(release: cli.File)  // list every byte of a release, and who pays for it

Command is cli.Cli

// Each case holds the message for the user.
type Failure = bad_input(Text) | lost_output(Text)

fn read_files(folder: Path) -> release.Files {
  release.Files {
    bundle: io.read("{folder}/{release.bundle_file}"),
    names: io.read_text("{folder}/{release.names_file}"),
    owners: io.read_text("{folder}/{release.owners_file}"),
  }
}

fn load(folder: cli.File) -> Release {
  files = read_files(folder.path()) catch e { fail Failure.bad_input("{e.unquoted()}") }
  loaded = Release.new(files) catch e {
    fail Failure.bad_input("{folder.text()}/{e.file}: {e.message}")
  }

  // A misspelled path would otherwise send a feature's bytes to another team unnoticed.
  for path in loaded.stale_paths {
    warn("{folder.text()}/{release.owners_file}: warning: {path} isn't in the bundle")
  }

  loaded
}

fn warn(message: Str) { Log.line("accountant: {system.unquoted_line(message)}") }

fn print_map(folder: cli.File) -> u8 {
  loaded = load(folder)
  io.with_stdout(add => byte_map.write(loaded.ledger, add)) catch e {
    fail Failure.lost_output("the output is incomplete: {e.unquoted()}")
  }

  0
}

fn run(command: Command) -> u8 {
  match command {
    :map(folder) => print_map(folder)
  }
}

fn main() -> u8 {
  command = cli.read<Command>("accountant") catch e { return cli.report(e) }
  run(command) catch failure {
    (exit_code, message) = match failure {
      :bad_input(text) => (u8(2), text)
      :lost_output(text) => (u8(3), text)
    }

    warn(message)
    exit_code
  }
}
