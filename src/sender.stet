// Passes events from standard input to a running worker, and prints its replies.
import error
import io
import json
import net
import streams
import system
import tasks
import ./desk { Reply }

const reply_time = 1m

// Sends one event at a time, so that a failure leaves only one in doubt. Returns whether none was
// refused.
pub fn run(socket: Path) -> Bool {
  worker = net.connect_at(socket) catch e { fail error.other("can't reach the worker: {e}") }
  var replies = streams.LineReader.new(system.no_limit), line_number = 0, all_accepted = true
  io.each_stdin_line(line => {
    line_number += 1
    if line.trim().is_empty() { return }

    reply = exchange(worker, edit replies, line) catch e {
      fail error.other("line {line_number} got no reply, and may or may not have been saved: {e}")
    }

    if reply is :refused(_) { all_accepted = false }
    io.write_stdout("{json.encode(reply)}\n")
  })

  all_accepted
}

fn exchange(worker: net.Conn, edit replies: streams.LineReader, line: [u8]) -> Reply {
  tasks.limit_waits(reply_time, () => {
    worker.add(concat([line, "\n"]))
    if not worker.next_line(edit replies) { fail error.other("the worker hung up") }
    json.decode<Reply>(replies.line())
  })
}
