// The long-running command. At the same time it serves each sender, keeps the deadlines and writes
// the notices to a log or to standard output. They all go through one engine, which saves each
// change before it's reported.
import error
import format
import io
import json
import net
import serving
import streams
import tasks
import server/state_machine
import ./desk { Command, Desk, Message, Reply }
import ./events { Event }
import ./notices { Notice }
import ./policy { Policy }

// This is room for a locker of some 20,000 doors.
const max_message_bytes = 1 << 20

const notices_per_write = 1000

type Query = unwritten | is_due(Moment)
type Finding = unwritten(List<Notice>) | is_due(Bool)

// Where the notices are written. A worker that was interrupted may have left part of a line on
// standard output, which can't be read back to find out.
type Outlet = log(Path) | stdout(may_be_mid_line: Bool)

// A refused event is a Reply, so the engine itself never refuses a command.
data NoRefusal {}

shared port Engine = state_machine.Machine<Desk, Command, Query, Reply, NoRefusal, Finding>

pub fn socket_in(folder: Path) -> Path { "{folder}/socket" }

// Works until SIGTERM or Ctrl-C, or fails if it can't go on saving or writing. The notices go
// to `log`, or to standard output if there's none.
pub fn run(folder: Path, log: Path?, policy: Policy) {
  // Whoever can reach the socket can answer for any recipient.
  io.make_private_folders(folder)
  _lock = io.lock("{folder}/lock", 0s) catch io.Error { reason: :busy, .. } {
    fail error.other("another worker is using {folder.display()}")
  }

  with Engine = state_machine.new() {
    state_machine.run(
      Engine,
      "{folder}/state",
      () => Desk.new(),
      execute: (edit state, command) => state.execute(command),
      look_up: look_up,
      serve: () => serve_until_stopped(folder, log, policy),
    )
  }
}

fn look_up(state: Desk, query: Query) -> Finding {
  match query {
    :unwritten => :unwritten(copy state.unwritten.first_items(notices_per_write))
    :is_due(now) => :is_due(state.depot.has_work_by(now))
  }
}

fn execute(take command: Command) -> Reply {
  state_machine.execute(Engine, command) catch NoRefusal(_) { panic("nothing fails with this") }
}

fn serve_until_stopped(folder: Path, log: Path?, policy: Policy) {
  tasks.cancel_when(
    () => serve(folder, log, policy) catch e {
      if not tasks.is_canceled() { fail e }
    },
    () => { _ = Signal.wait_for_term() },
  )
}

fn serve(folder: Path, log: Path?, policy: Policy) {
  // A start that can't open its log or its socket changes no record, so it can't use up a round.
  claim before execute(_) {
    net.listen_at returned _ and (log is none or open_log returned _)
  }

  // From here on, a log line that isn't read in time is dropped, so that it can't hold up senders.
  _serving = serving.begin()
  listener = net.listen_at(socket_in(folder))

  // This comes first, since starting can add notices that no worker has begun to write.
  outlet = open_outlet(log)
  _ = execute(:start(policy, Clock.now()))

  _ = tasks.all(
    () => tasks.workers(() => listener.next_client(), serve_sender),
    () => keep_deadlines(),
    () => write_notices(outlet),
  )
}

// Replies to each line with one line. If a change can't be saved, it hangs up instead.
fn serve_sender(take sender: net.Conn) {
  var lines = streams.LineReader.new(max_message_bytes)
  {
    while sender.next_line(edit lines) { sender.add("{json.encode(reply_to(lines.line()))}\n") }
  } catch e {
    if not tasks.is_canceled() { Log.line("lockers: dropped a sender: {e}") }
  }
}

fn reply_to(line: [u8]) -> Reply {
  message = json.decode_strict<Message>(line) catch e {
    return :refused(desk.Refused { reason: "malformed", message: events.explain(e) })
  }

  execute(:receive(message, Clock.now()))
}

// Every event brings the depot up to its own time, so this only makes the notices prompt.
fn keep_deadlines() {
  while tasks.sleep(1s) is :woke {
    if state_machine.look_up(Engine, :is_due(Clock.now())) is :is_due(true) {
      _ = execute(:receive(Message { event: format.Flat(Event.time_passed) }, Clock.now()))
    }
  }
}

// A notice is marked only once it has been written, so a crash can repeat one but can't lose it.
fn write_notices(take outlet: Outlet) {
  // With a log, a notice is only marked once the batch that it came in has been added and synced.
  claim before execute(command) {
    if old outlet is :log(_) and command is :mark_written(up_to) {
      last next_batch returned batch
        and batch.last()?.number == up_to
        and io.append_lines(lines: notices.as_lines(batch).bytes) returned _
    }
  }

  while not tasks.is_canceled() {
    // Writing doesn't change which output it is.
    invariant if old outlet is :log(_) { outlet is :log(_) }

    state_machine.on_change().watch(changes => {
      batch = next_batch()
      if batch.last() is some(last) {
        outlet.write(notices.as_lines(batch))
        _ = as_cleanup(() => execute(:mark_written(last.number)))
      } else {
        _ = changes.wait()
      }
    })
  }
}

fn next_batch() -> List<Notice> {
  :unwritten(batch) = state_machine.look_up(Engine, :unwritten) else panic("that was the query")
  batch
}

fn open_outlet(log: Path?) -> Outlet {
  claim if succeeds and log is not none { result is :log(_) }

  file = log else return :stdout(may_be_mid_line: not next_batch().is_empty())
  open_log(file) catch e { fail error.other("can't open the log: {e}") }
  :log(file)
}

// Creates the log if it's missing. This refuses a device such as /dev/null, which `append_lines`
// would accept without syncing it.
fn open_log(file: Path) {
  claim if succeeds { io.open_appender returned _ or io.open_to_write returned _ }

  var turn = io.open_appender(file, wait: 0s) catch io.Error { reason: :busy, .. } {
    // Waiting for a lock would hold up senders. This takes none, but fails if it's busy otherwise.
    _ = io.open_to_write(file)
    return
  }

  turn.sync()
}

// The lines begin after any that was cut short. In a log, they're safe on disk when this returns.
fn Outlet.write(edit self, lines: Str) {
  match self {
    :log(file) => io.append_lines(file, lines) catch e {
      fail error.other("can't log notices: {e}")
    }
    :stdout(may_be_mid_line) => {
      if may_be_mid_line { print("\n") }
      print(lines)
      self = :stdout(may_be_mid_line: false)
    }
  }
}

fn print(lines: Str) {
  io.write_stdout(lines) catch e { fail error.other("can't print notices: {e}") }
}
