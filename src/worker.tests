// These tests run the worker and its senders on a simulated machine.
import sim
import server/scenarios { CommandResult, HostProcess, power_loss, run_command, start_command, wait }
import ./ids { ParcelId }
import ./main
import ./story { answers, arrives, asks_low, departs, locker, parcel }

with scenarios

fn with_machine(scene: fn()) { scenarios.run(main.main, autostart: false, scene) }

fn start_worker(options: Str = "") -> HostProcess {
  process = start_command("run data --answer-time 20s {options}")
  wait(1s)
  process
}

fn stop(process: HostProcess) {
  process.signal(:term)
  expect process.wait_for_exit(1m) == 0
}

fn send(batch: [Event]) -> CommandResult {
  lines = batch.map(event => json.encode(Message { id: "1", event: format.Flat(event) }))
  run_command("send data", input: lines.join("\n"))
}

// Leaves out a last line that a crash cut short.
fn printed(process: HostProcess) -> List<Notice> { readable(process.stdout()) }

fn readable(log: Str) -> List<Notice> {
  log.lines().filter_map(line => json.try_decode<Notice>(line))
}

// P1 can't fit A, so its recipient is offered B.
fn make_offer() {
  expect send([locker("A", "S"), locker("B", "L", 300), parcel("P1", "A", "L")]).exit_code == 0
}

fn outcomes(process: HostProcess) -> List<notices.Outcome> {
  printed(process).filter_map(notice => {
    if notice.news.value is :offer_closed(closed) { some(closed.outcome) } else { none }
  })
}

test "each line gets a reply, and a notice goes to both its sender and the output" {
  with_machine(() => {
    process = start_worker()
    sent = send([locker("A", "S"), parcel("P1", "B"), departs("V", "A")])
    expect run_command("send data", input: "\noops\n").stdout
      .starts_with(`{"result":"refused","reason":"malformed",`)
    wait(1s)
    stop(process)

    expect sent.exit_code == 1 and printed(process).size == 1
    expect sent.stdout.lines() == [
      `{"result":"accepted","notices":[]}`,
      `{"result":"refused","reason":"unknown_locker","message":"there's no such locker"}`,
      `{"result":"accepted","notices":[` + process.stdout().trim() + "]}",
    ]
  })
}

test "a misspelled request for a low door is refused, and not ignored" {
  with_machine(() => {
    _ = start_worker()
    _ = send([locker("A", "S")])
    line = `{"type":"parcel_arrived","parcel":"P1","locker":"A","size":"small","low":true}`
    expect run_command("send data", input: line).stdout
      .starts_with(`{"result":"refused","reason":"malformed",`)
  })
}

test "an offer lapses on time while one sender is silent" {
  with_machine(() => {
    process = start_worker()
    _ = start_command("send data")
    make_offer()
    wait(19s)
    expect outcomes(process) == []
    wait(3s)
    expect outcomes(process) == [:no_answer]
  })
}

test "an offer outlasts a restart, but not its deadline" {
  (downtime, outcome) = each((1s, notices.Outcome.accepted), (1m, notices.Outcome.no_answer))
  with_machine(() => {
    first = start_worker()
    make_offer()
    wait(1s)
    stop(first)
    wait(downtime)

    second = start_worker()
    expect send([answers("P1", "B", true)]).exit_code == if outcome is :accepted { 0 } else { 1 }
    wait(1s)
    expect outcomes(second) == [outcome] and printed(second).size == 1
    expect second.stdout() == notices.as_lines(printed(second))  // It has no line to finish.
  })
}

test "a worker that's started again follows its new options" {
  with_machine(() => {
    first = start_worker()
    _ = send([
      locker("A", "S"),
      locker("B", "L", 2000),
      parcel("OLD", "B"),
      departs("V", "B"),
      arrives("V", "B"),
    ])
    stop(first)

    // B is only offered if it's within reach, and its parcel's stay ends within the look-ahead.
    _ = start_command("run data --stay 10h --look-ahead 10h --nearby 2000")
    wait(1s)
    sent = send([Event.deposited(story.about("OLD")), parcel("P1", "A", "L")])
    expect sent.stdout.contains(`"offered":"B"`)
  })
}

test "couriers who arrive together, as a door breaks, never share a door" {
  with_machine(() => {
    process = start_worker()
    _ = send([locker("A", "S S S S")])
    vans = ["U", "V", "W"]
    for van in vans { _ = send([parcel("P{van}", "A"), departs(van, "A")]) }

    // Otherwise the simulator may hold up the task that writes notices for longer than this test
    // waits.
    sim.set_max_delay(100ms)
    racing = vans.map(van => arrives(van, "A")) + [Event.door_broken(story.door("A", 4))]
    simulate(only: [], () => {
      expect tasks.map(racing, event => send([event]).exit_code) == [0, 0, 0, 0]
    })

    wait(1s)
    doors = printed(process).filter_map(notice => {
      if notice.news.value is :door_assigned(given) { some(given.door) } else { none }
    })

    expect doors.sorted() == [1, 2, 3]
  })
}

test "a request for a low door that races the courier is either honored or refused" {
  with_machine(() => {
    process = start_worker()
    _ = send([locker("A", "S S_"), parcel("P1", "A"), departs("V", "A")])
    sim.set_max_delay(100ms)
    racing = [asks_low("P1"), arrives("V", "A")]
    replies = simulate(only: [], () => tasks.map(racing, event => send([event]).stdout))

    wait(1s)
    is_accepted = replies[0].starts_with(`{"result":"accepted"`)
    expect is_accepted or replies[0].starts_with(`{"result":"refused","reason":"too_late",`)
    expect story.in_brief(printed(process)[1..])
      == "door_assigned V P1 A {if is_accepted { 2 } else { 1 }}"
  })
}

test "a request for a low door outlasts a stop or a power cut" {
  with_machine(() => {
    first = start_worker()
    _ = send([locker("A", "S S_"), parcel("P1", "A"), departs("V", "A")])
    expect run_command("send data", input: `{"type":"low_door_asked","parcel":"P1"}`)
      == CommandResult { stdout: `{"result":"accepted","notices":[]}` + "\n" }
    if each(false, true) { stop(first) } else { power_loss() }

    _ = start_worker()
    expect story.in_brief(notices_in(send([arrives("V", "A")]))) == "door_assigned V P1 A 2"
  })
}

test "whatever fails, nothing that was confirmed is lost, and nothing is done twice" {
  with_machine(() => {
    first = start_worker()
    _ = send([locker("A", "S")])
    day = [parcel("P1", "A"), departs("V", "A"), arrives("V", "A")]
    confirmed = simulate(() => {
      replies = send(day).stdout.lines().size
      wait(100ms)
      replies
    })

    power_loss()
    second = start_worker()
    again = send(day)
    expect again.exit_code == 0
    expect again.stdout.lines()[..confirmed].all(reply => reply == `{"result":"repeated"}`)

    wait(1s)
    var all = (printed(first) + printed(second)).sorted_by(notice => notice.number)
    all.dedup()
    expect story.in_brief(all) == "loading_list V 20 [A [P1]]; door_assigned V P1 A 1"
  })
}

test "if its reader goes away, the worker stops and keeps the notices" {
  with_machine(() => {
    first = start_worker()
    first.close_output()
    _ = send([departs("V", "")])
    expect first.wait_for_exit(1m) == 2 and first.stderr().contains("can't print notices")
    expect printed(start_worker()).size == 1
  })
}

test "wherever the output was cut off, the next worker's makes it a log with every notice" {
  with_machine(() => {
    first = start_worker()
    _ = send([locker("A", "S"), parcel("P1", "A"), parcel("P2", "A")])
    first.close_output()
    _ = send([departs("V", "A")])
    expect first.wait_for_exit(1m) == 2

    second = start_worker()
    told = printed(second)
    expect story.in_brief(told) == "loading_list V 20 [A [P1]]; delayed P2 A locker_full"

    attempted = notices.as_lines(told)
    for cut in 0..=attempted.size {
      found = readable(attempted[..cut] + second.stdout())
      expect told.all(notice => found.has(notice))
    }
  })
}

fn start_logging() -> HostProcess { start_worker("--log notices.log") }

fn log_text() -> Text {
  (scenarios.read_file_bytes("notices.log") else panic("there's no log")).utf8_lossy()
}

test "with --log, a power cut doesn't take the notice that a parcel is ready" {
  with_machine(() => {
    process = start_logging()
    _ = send([locker("A", "S"), parcel("P1", "A"), departs("V", "A"), arrives("V", "A")])
    expect send([Event.deposited(story.about("P1"))]).exit_code == 0
    wait(1s)
    power_loss()

    expect readable(log_text()).last()?.news.value is some(:ready(_))
    expect process.stdout() == ""
  })
}

// Each of these events leads to a notice, once P1 is waiting for A.
fn delivery() -> List<Event> {
  [departs("V", "A"), arrives("V", "A"), :deposited(story.about("P1"))]
}

fn notices_in(sent: CommandResult) -> List<Notice> {
  sent.stdout.lines().flat_map(line => {
    if json.try_decode<Reply>(line) is some(:accepted(reply)) { copy reply.notices } else { [] }
  })
}

// Has another worker write what's left, and then cuts the power, so that only what's safe counts.
fn expect_in_log(confirmed: [Notice]) {
  _ = start_logging()
  power_loss()

  logged = readable(log_text())
  expect confirmed.all(notice => logged.has(notice))
  expect logged.all(one => logged.all(other => one.number != other.number or one == other))
}

test "whatever fails, from the worker's start on, the log gets every confirmed notice" {
  set_time_limit(120s)
  with_machine(() => {
    confirmed = simulate(() => {
      _ = start_logging()
      sent = send([locker("A", "S"), parcel("P1", "A")] + delivery())
      wait(100ms)
      notices_in(sent)
    })

    if each(false, true) { scenarios.kill() } else { power_loss() }
    expect_in_log(confirmed)
  })
}

test "the log gets every confirmed notice, whichever sync is the first to fail" {
  with_machine(() => {
    _ = start_logging()
    _ = send([locker("A", "S"), parcel("P1", "A")])
    scenarios.set_disk_fault(:error_after(each(0..12)), optional: true)
    confirmed = notices_in(send(delivery()))
    wait(1s)

    scenarios.kill()
    scenarios.set_disk_fault(:ok)
    expect_in_log(confirmed)
  })
}

test "the log is created at the start, and a clean stop repeats nothing in it" {
  with_machine(() => {
    first = start_logging()
    expect log_text() == ""
    before = notices_in(send([departs("V", "")]))
    stop(first)

    second = start_logging()
    later = notices_in(send([departs("W", "")]))
    wait(1s)
    expect log_text() == notices.as_lines(before + later) and readable(log_text()).size == 2
    expect first.stdout() + second.stdout() == ""
  })
}

test "notices go after what the log had, and not onto a line that was cut short" {
  with_machine(() => {
    scenarios.write_file("notices.log", "older\ncut sh")
    _ = start_logging()
    told = notices_in(send([departs("V", "")]))
    wait(1s)
    expect log_text() == "older\ncut sh\n" + notices.as_lines(told)
  })
}

test "a log that can't be opened, or isn't on a disk, stops the worker, which keeps the notices" {
  with_machine(() => {
    first = start_worker()
    first.close_output()
    told = notices_in(send([departs("V", "")]))
    expect first.wait_for_exit(1m) == 2 and told.size == 1

    refused = run_command("run data --log {each("missing/notices.log", "data", "/dev/null")}")
    expect refused.exit_code == 2 and refused.stdout == ""
    expect refused.stderr.starts_with("lockers: can't open the log: ")

    second = start_logging()
    expect log_text() == notices.as_lines(told) and second.stdout() == ""
  })
}

test "a log that can't be synced stops the worker, which keeps the notices" {
  with_machine(() => {
    first = start_logging()
    scenarios.set_disk_fault(:error_after(1))  // That one saves the event.
    told = notices_in(send([departs("V", "")]))
    expect first.wait_for_exit(1m) == 2 and first.stderr().contains("can't log notices")

    scenarios.set_disk_fault(:ok)
    expect told.size == 1
    expect_in_log(told)
  })
}

test "a sender needs a worker, and a folder can have only one" {
  with_machine(() => {
    expect send([answers("P1", "B", true)]).exit_code == 2
    _ = start_worker()
    expect run_command("run data")
      == CommandResult { exit_code: 2, stderr: "lockers: another worker is using data\n" }
    expect send([:time_passed]).exit_code == 0
  })
}

// The machine's clock starts just after 10:00 in Poland, on Monday 1 March.
fn start_in_quiet_hours() -> HostProcess { start_worker("--quiet 9-11") }

fn offer_times(told: [Notice]) -> List<Text> {
  told.filter(notice => notice.news.value is :offer(_)).map(notice => "{notice.at}".first_bytes(16))
}

test "the worker holds the round unprompted, and doesn't repeat it after a stop or a crash" {
  with_machine(() => {
    first = start_in_quiet_hours()
    make_offer()
    expect printed(first).is_empty()
    scenarios.move_clock(1h)
    wait(30s)
    expect offer_times(printed(first)) == ["2027-03-01T10:00"] and outcomes(first) == [:no_answer]

    if each(false, true) { stop(first) } else { power_loss() }
    second = start_in_quiet_hours()
    wait(5s)
    expect second.stdout() == ""
  })
}

test "after missing rounds the worker holds one as it starts, in time to be answered" {
  with_machine(() => {
    first = start_in_quiet_hours()
    make_offer()
    if each(false, true) { stop(first) } else { power_loss() }
    scenarios.move_clock(27h)

    second = start_in_quiet_hours()
    expect offer_times(printed(second)) == ["2027-03-02T12:00"]
    expect second.stdout() == notices.as_lines(printed(second))
    expect send([answers("P1", "B", true)]).exit_code == 0
  })
}

test "senders who act together as the quiet ends all come after the round" {
  with_machine(() => {
    process = start_in_quiet_hours()
    make_offer()
    scenarios.move_clock(1h)
    sim.set_max_delay(100ms)
    simulate(only: [], () => {
      racing = [parcel("P2", "A", "L"), parcel("P3", "B", "L")]
      expect tasks.map(racing, event => send([event]).exit_code) == [0, 0]
    })

    wait(1s)
    asked = printed(process).filter_map(notice => {
      if notice.news.value is :offer(question) { some(question.parcel) } else { none }
    })

    expect asked == [ParcelId("P1")]
  })
}

test "whatever fails as the worker starts, a missed round is held just once" {
  set_time_limit(120s)
  with_machine(() => {
    miss_a_round()
    options = "--quiet 9-11 --log notices.log"
    simulate(() => { _ = start_worker(options) })
    power_loss()
    _ = start_worker(options)
    var logged = readable(log_text()).sorted_by(notice => notice.number)
    logged.dedup()
    expect offer_times(logged).size == 1
  })
}

// P1 came in the quiet, and the worker was stopped until after the round.
fn miss_a_round() {
  first = start_in_quiet_hours()
  make_offer()
  stop(first)
  scenarios.move_clock(3h)
}

test "a start that can't open its log or its socket leaves the missed round for the next" {
  (log, blocks_socket) =
    each(("missing/notices.log", false), ("/dev/null", false), ("notices.log", true))
  with_machine(() => {
    miss_a_round()
    if blocks_socket {
      scenarios.main_host().run_function(() => {
        io.remove("data/socket")
        io.save("data/socket", "in the way")
      })
    }

    failed = run_command("run data --quiet 9-11 --log {log}")
    expect failed.exit_code == 2
    expect failed.stderr.contains(if blocks_socket { "can't listen" } else { "can't open the log" })

    if blocks_socket { scenarios.remove_file("data/socket") }
    scenarios.move_clock(2h)

    _ = start_worker("--quiet 9-11 --log notices.log")
    [asked] = readable(log_text()) else panic("there should only be the offer")
    expect offer_times([asked]) == ["2027-03-01T14:00"]
    expect asked.news.value is :offer(question) and question.deadline == asked.at + 20s
    expect send([answers("P1", "B", true)]).exit_code == 0
  })
}
