// All that the worker saves: the depot, the notices still to be written, and the recent messages.
import bytes { Bytes }
import format
import json { Json }
import sha256
import ./depot { Depot }
import ./events { Event, Refusal }
import ./notices { Notice }
import ./policy { Policy }

// An event that has an id can safely be sent again, if its reply was lost.
pub data Message { id: Text? = none, event: format.Flat<Event> }

pub type Reply = accepted(Accepted) | repeated | refused(Refused)
pub data Accepted { notices: List<Notice> = [] }
pub data Refused { reason: Text, message: Text }

pub Message is Json
pub Reply is Json { tag = :member("result") }

pub type Command =
  | receive(Message, Moment)
  | set_policy(Policy)  // Older builds saved this as they started.
  | mark_written(up_to: Int)
  | start(Policy, Moment)

// The saved name is older than the log, and now means written to either output.
pub Command is Bytes { mark_written as "mark_printed" }

// At least this many of the latest messages with ids are recognized if they come again.
const remembered_messages = 100_000

// It covers the event as well as the id, so two senders can't silence each other by sharing an id.
type Fingerprint = [u8; 32]

// What became of recent messages. When `newer` is full, it replaces `older`.
data Receipts { newer: Map<Fingerprint, Receipt> = Map(), older: Map<Fingerprint, Receipt> = Map() }
type Receipt = accepted | refused(Refusal)

fn Receipts.find(self, key: Fingerprint) -> Receipt? { @newer.get(key) else @older.get(key) }

fn Receipts.add(edit self, key: Fingerprint, receipt: Receipt, capacity: Int) {
  if @newer.size >= capacity { @older = replace(edit @newer, Map()) }
  @newer[key] = receipt
}

pub type Desk {
  pub readonly depot: Depot,
  // The notices that aren't yet known to be synced to the log, or printed if there's no log.
  pub readonly unwritten: List<Notice> = [],
  receipts: Receipts = Receipts {},
}

// The saved name is older than the log, and stays so that existing folders open.
pub Desk is Bytes { unwritten as "unprinted" }

pub fn Desk.new() -> Desk { Desk { depot: Depot.new() } }

pub fn Desk.execute(edit self, command: Command) -> Reply {
  match command {
    :receive(message, now) => return @receive(message, now)
    :set_policy(policy) => @depot.policy = policy
    :mark_written(up_to) => @unwritten.retain(notice => notice.number > up_to)
    :start(policy, now) => {
      @depot.resume(policy, now)
      @unwritten.append(@depot.take_notices())
    }
  }

  :accepted(Accepted {})
}

fn Desk.receive(edit self, message: Message, now: Moment) -> Reply {
  key = message.id.map(_ => sha256.sha256(json.encode(message)))
  if key is some(known) and @receipts.find(known) is some(receipt) {
    return if receipt is :refused(refusal) { refused(refusal) } else { :repeated }
  }

  // What merely fell due is written out, but isn't this sender's business.
  @depot.advance(now)
  @unwritten.append(@depot.take_notices())

  @depot.handle(message.event.value) catch refusal {
    @remember(key, :refused(refusal))
    return refused(refusal)
  }

  @remember(key, :accepted)
  notices = @depot.take_notices()
  @unwritten.extend(notices)
  :accepted(Accepted { notices })
}

fn Desk.remember(edit self, key: Fingerprint?, receipt: Receipt) {
  if key is some(known) { @receipts.add(known, receipt, remembered_messages) }
}

fn refused(refusal: Refusal) -> Reply {
  :refused(Refused { reason: refusal.name, message: refusal.message })
}
