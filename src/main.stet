// The command line. README.md describes the events and the notices.
import cli
import io
import ./policy { Policy }
import ./replay

// Plans which parcels go to which lockers. Events and notices are JSON, one on each line.
data Options { command: Command }

type Command =
  | replay(file: cli.FileOrDash, Policy)  // play a file of timed events, and print the notices

Options is cli.Cli { command as "COMMAND" }

// Returns whether every event was accepted.
fn run(command: Command) -> Bool {
  match command {
    :replay(file, policy) => replay.run(file.path(), policy)
  }
}

fn main() -> u8 {
  options = cli.read<Options>("lockers") catch e { return cli.report(e) }
  all_accepted = run(options.command) catch e { return io.report(2, "lockers: {e}") }
  if all_accepted { 0 } else { 1 }
}
