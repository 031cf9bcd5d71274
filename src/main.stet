// The command line. README.md describes the events and the notices.
import cli
import io
import ./policy { Policy }
import ./replay
import ./sender
import ./worker

// Plans which parcels go to which lockers. Events and notices are JSON, one on each line.
data Options { command: Command }

type Command =
  | run(folder: cli.File, Output, Policy)  // start the worker, which prints or logs the notices
  | send(folder: cli.File)  // pass it the events on standard input, and print its replies
  | replay(file: cli.FileOrDash, Policy)  // play a file of timed events, with no worker

data Output {
  log: cli.File?,  // add the notices to this file and sync it, instead of printing them
}

Options is cli.Cli { command as "COMMAND" }
Output is cli.Cli { log as "--log FILE" }

// Returns false if an event that it was given was refused.
fn run(command: Command) -> Bool {
  match command {
    :run(folder, output, policy) => {
      worker.run(folder.path(), output.log?.path(), policy)
      true
    }
    :send(folder) => sender.run(worker.socket_in(folder.path()))
    :replay(file, policy) => replay.run(file.path(), policy)
  }
}

pub fn main() -> u8 {
  options = cli.read<Options>("lockers", reject_repeats: true) catch e { return cli.report(e) }
  all_accepted = run(options.command) catch e { return io.report(2, "lockers: {e}") }
  if all_accepted { 0 } else { 1 }
}
