import ./story { about, arrives, departs, locker, parcel, returns, start }

fn Desk.send(edit self, event: Event, id: Text? = none, later: Duration = 0s) -> Reply {
  @execute(:receive(Message { id, event: format.Flat(event) }, start + later))
}

test "a message that comes again with its id isn't acted on again" {
  var desk = Desk.new()
  expect desk.send(returns("V"), "1") == refused(:van_not_out)
  expect desk.send(departs("V", ""), "2") is :accepted(_)
  expect desk.send(returns("V"), "1") == refused(:van_not_out)
  expect desk.send(returns("V"), "3") is :accepted(_)
  expect desk.send(departs("V", ""), "2") is :repeated
  expect desk.unwritten.size == 1
}

test "a different event isn't taken for a repeat, and nor is one without an id" {
  var desk = Desk.new()
  for van in ["V", "W"] { expect desk.send(departs(van, ""), "1") is :accepted(_) }
  for _ in 0..2 { expect desk.send(:time_passed) is :accepted(_) }
}

test "a repeat is recognized after a thousand other messages" {
  var desk = Desk.new()
  for number in 0..=1000 { expect desk.send(:time_passed, "{number}") is :accepted(_) }
  expect desk.send(:time_passed, "0") is :repeated
}

test "the latest receipts are always kept, and old ones are dropped" {
  var receipts = Receipts {}
  for latest in 0..10 {
    receipts.add([u8(latest); 32], :accepted, capacity: 3)
    for recent in max(latest - 2, 0)..=latest { expect receipts.find([u8(recent); 32]) is not none }
  }

  expect receipts.find([3; 32]) is none
}

test "a reply has only its event's notices, and all are kept until they're written" {
  var desk = Desk.new()
  for event in [locker("A", "S"), parcel("P1", "A")] { _ = desk.send(event) }
  reply = desk.send(departs("V", "A"), later: 31h)
  expect reply is :accepted(accepted) and accepted.notices.map(notice => notice.number) == [2]
  expect desk.unwritten.map(notice => notice.number) == [1, 2]
  _ = desk.execute(:mark_written(1))
  expect desk.unwritten.map(notice => notice.number) == [2]
}

test "a desk that's saved and loaded after each event acts like one that isn't" {
  var steady = Desk.new(), restarted = Desk.new()
  day = [
    locker("A", "S"),
    locker("B", "S", 300),
    parcel("P1", "A"),
    parcel("P2", "A"),
    departs("V", "A"),
    arrives("V", "A"),
    :deposited(about("P1")),
    returns("V"),
    departs("V", "A"),
  ]
  for step, event in day {
    expect restarted.send(event, "{step}", 25h * step) == steady.send(event, "{step}", 25h * step)
    restarted = bytes.try_decode<Desk>(bytes.encode(restarted)) else panic("it can't be read back")
    expect restarted.unwritten == steady.unwritten and restarted.send(event, "{step}") is :repeated
  }
}
