# Notes

## Open questions
None.

## Rules that must always hold
1. My parcel is only given a compartment that is empty and working, and that it fits.
2. If I asked for a low door, on arrival or in a later request that was accepted, I never get a high one.
   Asking never costs me my place in my locker's line, and asking twice is the same as asking once.
3. My parcel never goes to another locker unless I said yes to that locker, in time. Silence isn't a yes.
4. No parcel is lost or in two places: it's at the depot, on one van or behind one door.
5. If a van leaves without my parcel, or brings it back, the depot is told why.
6. While my parcel's deposit is unconfirmed after its trip, or it has been deposited and its door is
   broken, every van that leaves for my locker reminds the depot.
7. A parcel that joined my locker's line after mine isn't loaded into the room that mine needs.
8. If the courier empties every door that they were told to, and nothing else changes but stays ending,
   each pending parcel gets a door.
9. No offer stays open once its locker has no working door that suits my parcel.
10. I'm never made an offer in quiet hours, and I always get the whole answer time outside them, unless I
    answer or the offer is withdrawn. Those are the hours and the time that applied when I was asked.
11. After each round, nobody whom it could have asked was passed over. A start that can't open its log or
    its socket never costs me an offer.
12. What the worker has confirmed survives a crash, and so does every notice that follows from it.
    With `--log`, each of those ends up whole in the log, whenever the power fails.

## Other rules

### Loading
- A van is loaded for the doors that are expected to be free when it's due, less what other vans are
  bringing. That counts expired stays, and likely pickups rounded down, but no broken door.
- Until a locker has a history, 6% of its parcels are expected to go in each hour from 7:00 to 22:00
  Polish time, and 0.5% in each other hour. Weekdays and weekends aren't told apart.
- Parcels take 20, 47 or 100 liters of a van, and the oldest go first. Expired parcels take none.
- Reminders follow the loading list, stop by stop, before that stop's other delays. Those of unconfirmed
  doors come first, in the order of the line, even from the van that left them unconfirmed. Next come
  those of deposited parcels behind broken doors, expired or not, in the order that the doors were listed.

### Doors and stays
- A locker can't be moved, enlarged or removed. To close one, report its doors as broken.
- Doors are planned for a van's parcels, then those on other vans, and then those at the depot. Of
  the parcels that there's room for, those that need a low door choose first, even if they're still
  to come. Each takes the smallest door left, and a high one before a low one.
- Among doors of one size and height, the courier who's there gets the empty ones.
- If a van's parcels can't all have doors, those first in the locker's line get them.
- A parcel waits for a door that its courier was told to empty, even if a larger one is empty, and comes
  back if they don't empty it. `door_pending` keeps no door, so another van's courier may empty that
  one and get it first.
- A `taken_out` only leads to new doors if that locker is where its van last arrived on this trip. Only
  the expired parcels that its courier was told of at that `van_arrived` are then waited for. If an older
  build answered it, they count as told of all that had expired there when that build stopped.
- A courier who asks again is only told of the doors that were given on this trip.
- A door that a courier was given stays taken until a report says that it's empty, however long that is.
- If a door won't open, the courier sends `door_broken`, `not_deposited` and `van_arrived` for another.
- If a door is repaired while it's kept for a parcel, the courier's hour to confirm starts afresh. A
  van's reminder within that hour takes the place of the report at its end.
- A stay doesn't expire behind a broken door, and starts afresh at the repair. One that had already
  expired stays expired. No courier is sent a `take_out` for it until the repair, but a `taken_out` is
  accepted, expired or not, once its deposit was confirmed. The door stays broken.
- An expired parcel can still be picked up until it's taken out.
- A parcel is forgotten once it's picked up, taken out or recalled, and its id may then be used again.

### Offers
- A recipient is first asked as their parcel reaches the depot, if no room is expected for it. While
  it's quiet, nothing leads to an offer, and no room is kept for one. Answers are still taken then, and
  other notices go out at once.
- Someone who didn't answer is asked again, each time that a van leaves their parcel behind for lack
  of room, or brings it back with none expected, and at each round. Nobody has two offers open.
- Someone who has said no isn't asked again about that parcel, unless they then newly ask for a low door
  and that's accepted. If an older build took both the no and the request, the no stands.
- An offer is of the nearest locker, in a straight line from the parcel's present one, that's expected
  to have a suitable door. The parcel joins the back of that line, and keeps its place in its own.
- An offer is withdrawn if a van leaves for the parcel's own locker and that has room after all.
- An answer's time is when the worker gets it. Something else has to send offers to recipients, and
  check that an answer is really theirs.
- When a door breaks, each parcel at the depot that it suited, and that no working door there now
  suits, is dealt with in the order of the line, after any `own_door_broken`. An occupied door counts
  as working. If the parcel is bound there, its recipient is offered a nearby locker. If it was offered
  that locker, the offer is withdrawn, and a new one is made if no room is expected at its own. It gets
  no `delayed`, and its 30 hours for `no_van` run on. Reporting a broken door again does nothing.

### Asking for a low door later
- The parcel is then treated like one that arrived with `low_door`. At the depot, its recipient gets an
  offer if no room is now expected. On a van, it stays there, and gets a low door or a `delayed` when the
  courier asks.
- An offer that the request leaves with no working door (rule 9) is withdrawn first, even in quiet hours,
  and gives up the place in that line. The recipient is then asked as if they'd had no offer. If a low
  door that fits is merely taken, the offer stays open.
- Once a deposit is confirmed, `low_door_asked` is `too_late` even if the door is low, or was asked for.
- A `door_pending` doesn't make it too late. If the door that's emptied is high, the parcel doesn't get it.

### Time and rounds
- Deadlines run through an outage, so an offer or a stay can end before its recipient is told of it.
  A restart with other options leaves running deadlines alone.
- `--quiet` takes two different whole hours from 0 to 23, written as `7` or `07`, and lasts from the first
  until the second. `--days-off` takes dates and weekdays from `mon` to `sun`, but not all seven. Each works
  without the other, and follows the Polish clock, summer time included.
- An answer time that runs out just as the quiet begins ends then, but a stay that would end then lasts
  until the quiet is over. If the 30 hours for `no_van` run out just as a day off begins, it comes then.
- Quiet goes by the hour that the clock shows. So on the night when it skips from 2:00 to 3:00, `22-2`
  ends at 3:00, and `2-3` has no quiet and no round.
- A round comes after the deadlines at its moment, and before any event at it. It gives no `delayed`,
  and the 30 hours for `no_van` run on.
- A worker that missed any rounds holds one as it starts, unless it's quiet or a day off then, or it's
  started without `--quiet`.
- A round counts as missed if it fell between the last thing that the worker saved and its start. If the
  values have changed, either the old or the new ones can make it so, but the new ones don't on a day
  that has had a round. A quiet that ends while the worker is running always has its round.
- If the clock is set back, no round is held until it has passed the last one. If it jumps ahead, or the
  machine sleeps, with the worker running, each round in between is held at its own time.
- Notices give times in UTC. A replay's times can't go backward, or be before 1970.

### Input and output
- An option that's given twice, or has a bad value, exits with 2 before anything is done.
- An event's `id` is recognized until at least 100,000 other events with ids have come in.
- An event is refused if it has an unknown field, or lists a door or a stop's locker twice. A wait or a stop
  is at most 30 days ahead, and the worker hangs up on a line of over 1 MiB, counting its newline.
- Once the connected senders number about half of the worker's hard limit on open files, a new one waits
  for another to hang up.
- If the worker can't save an event, it hangs up on that sender and carries on, until it has a deadline
  or a written notice to save and can't.
- If it can't print, or can't open, write or sync its log, it exits with 2, and writes the rest when it's
  started again. The first notice then starts on a new line.
- Senders are served even if nobody reads the worker's output. Notices then wait, and messages on
  standard error may be dropped. If it's stopped then, it cuts its line short and exits with 101.
- The log is added to, and created if it's missing. It has to be a regular file, so /dev/null or a pipe is
  refused. If it's a link, create the file that it leads to beforehand, since a new name isn't synced
  through a link.
- The log is opened and locked for each batch, so it can be rotated by renaming it. One that another
  program has locked counts as opened (rule 11).
