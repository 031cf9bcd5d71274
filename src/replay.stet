// Plays a recorded or made-up day through the planner, with no waiting and nothing saved.
import format
import io
import json { Json }
import ./depot { Depot }
import ./events { Event }
import ./notices
import ./policy { Policy }

data TimedEvent is Json { at: Moment, event: format.Flat<Event> }

data BadLine { reason: Text }

// Prints the notices, and reports each line that's refused. Returns whether all were accepted.
pub fn run(file: Path?, policy: Policy) -> Bool {
  var planner = Depot.new(), line_number = 0, all_accepted = true
  planner.policy = policy
  io.with_stdout(print => {
    io.reader_or_stdin(file).each_line(line => {
      line_number += 1
      if line.trim().is_empty() { return }

      play(edit planner, line) catch e {
        all_accepted = false
        io.print_error("lockers: line {line_number}: {e.reason}")
      }

      print(notices.as_lines(planner.take_notices()))
    })
  })

  all_accepted
}

fn play(edit planner: Depot, line: [u8]) {
  timed = json.decode_strict<TimedEvent>(line) catch e {
    fail BadLine { reason: events.explain(e) }
  }

  if timed.at < planner.now { fail BadLine { reason: "its time is before {planner.now}" } }

  planner.advance(timed.at)
  planner.handle(timed.event.value) catch refusal { fail BadLine { reason: refusal.message } }
}
