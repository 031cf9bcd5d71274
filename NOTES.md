# Notes

## Open questions
- **Should a restart that ends the quiet early hold a round?** Say the worker is stopped at 8:00 under
  `--quiet 22-9`, and started at once with `22-7` or with no `--quiet`. No round fell due meanwhile, so
  it holds none. Those who came in the night wait for the next round, or for a van to leave them behind.

These are settled, by the owner:
- Events and notices are JSON lines. Something else has to send offers to recipients, and check that
  an answer is really theirs.
- The default times in README.md are right.
- Someone who didn't answer is asked again, each time that a van leaves their parcel behind for lack
  of room, or brings it back with none expected, and at each morning round. Without `--quiet`, offers
  go out at any hour, even at night.
- Those left at a closed locker are asked again by each round. Without `--quiet`, only a van that leaves
  for it asks them again. Lockers that were closed under an older build need nothing more.
- A locker can't be moved, enlarged or removed. To close one, report its doors as broken.
- Deadlines run through an outage, so an offer or a stay can end before its recipient is told of it.
- A parcel waits for an expired parcel's door, even if a larger one is empty, and comes back if the
  courier doesn't empty it.

## Rules that must always hold
1. My parcel is only given a compartment that is empty and working, and that it fits.
2. If I asked for a low door, I never get a high one.
3. My parcel never goes to another locker unless I said yes to that locker, in time. Silence isn't a yes.
4. No parcel is lost or in two places: it's at the depot, on one van or behind one door.
5. If a van leaves without my parcel, or brings it back, the depot is told why.
6. A parcel that joined my locker's line after mine isn't loaded into the room that mine needs.
7. What the worker has confirmed survives a crash, and so does every notice that follows from it.
   With `--log`, each of those ends up whole in the log, whenever the power fails.
8. No offer stays open once its locker has no working door that suits my parcel.
9. While my parcel's deposit is unconfirmed after its trip, every van that leaves for my locker reminds
   the depot.
10. I'm never made an offer in quiet hours.
11. I always get the whole answer time outside quiet hours, unless I answer or the offer is withdrawn.
    Those are the hours and the time that applied when I was asked.
12. After each round, nobody whom it could have asked was passed over.

## Other rules
- A van is loaded for the doors that are expected to be free when it's due, less what other vans are
  bringing. That counts expired stays, and likely pickups rounded down, but no broken door.
- Until a locker has a history, 6% of its parcels are expected to go in each hour from 7:00 to 22:00
  Polish time, and 0.5% in each other hour. Weekdays and weekends aren't told apart.
- Parcels take 20, 47 or 100 liters of a van, and the oldest go first. Expired parcels take none.
- Doors are planned for a van's parcels, then those on other vans, and then those at the depot. Of
  the parcels that there's room for, those that need a low door choose first, even if they're still
  to come. Each takes the smallest door left, and a high one before a low one.
- Among doors of one size and height, the courier who's there gets the empty ones.
- If a van's parcels can't all have doors, those first in the locker's line get them.
- A door that a courier was given stays taken until a report says that it's empty, however long that is.
- Reminders of unconfirmed doors follow the loading list, stop by stop, in the order of the line and
  before that stop's other delays. The van that left the door unconfirmed gives them too.
- If a door won't open, the courier sends `door_broken`, `not_deposited` and `van_arrived` for another.
- `door_pending` keeps no door, so another van's courier may empty that one and get it first.
- A `taken_out` only leads to new doors if that locker is where its van last arrived on this trip.
- A courier who asks again is only told of the doors that were given on this trip.
- A stay doesn't expire behind a broken door, and starts afresh at the repair. One that had already
  expired stays expired, and no courier is sent for its parcel until the repair.
- If a door is repaired while it's kept for a parcel, the courier's hour to confirm starts afresh. A
  van's reminder within that hour takes the place of the report at its end.
- An expired parcel can still be picked up until it's taken out.
- A parcel is forgotten once it's picked up, taken out or recalled, and its id may then be used again.
- A recipient is first asked as their parcel reaches the depot, if no room is expected for it. While
  it's quiet, nothing leads to an offer, and no room is kept for one.
- An offer is of the nearest locker, in a straight line from the parcel's present one, that's expected
  to have a suitable door. The parcel joins the back of that line, and keeps its place in its own.
- An offer is withdrawn if a van leaves for the parcel's own locker and that has room after all.
- When a door breaks, each parcel at the depot that it suited, and that no working door there now
  suits, is dealt with in the order of the line, after any `own_door_broken`. An occupied door counts
  as working. If the parcel is bound there, its recipient is offered a nearby locker. If it was offered
  that locker, the offer is withdrawn, and a new one is made if no room is expected at its own. It gets
  no `delayed`, and its 30 hours for `no_van` run on. Reporting a broken door again does nothing.
- Someone who has said no isn't asked again about that parcel.
- An answer's time is when the worker gets it.
- A new `--stay`, `--answer-time`, `--quiet` or `--days-off` only applies to the waits that begin after it.
- An answer time that runs out just as the quiet begins ends then, but a stay that would end then lasts
  until the quiet is over. If the 30 hours for `no_van` run out just as a day off begins, it comes then.
- A round comes after the deadlines at its moment, and before any event at it. It gives no `delayed`,
  and the 30 hours for `no_van` run on.
- Quiet goes by the hour that the clock shows. So on the night when it skips from 2:00 to 3:00, `22-2`
  ends at 3:00, and `2-3` has no quiet and no round. An hour may be written as `7` or `07`.
- A round counts as missed if it fell between the last thing that the worker saved and its start. If the
  values have changed, either the old or the new ones can make it so, but the new ones don't on a day
  that has had a round. A quiet that ends while the worker is running always has its round.
- If the clock is set back, no round is held until it has passed the last one. If it jumps ahead, or the
  machine sleeps, with the worker running, each round in between is held at its own time.
- Senders are served even if nobody reads the worker's output. Notices then wait, and messages on
  standard error may be dropped.
- The log has to be a regular file, so /dev/null or a pipe is refused. If it's a link, create the file
  that it leads to beforehand, since a new name isn't synced through a link.
- The log is opened and locked for each batch, so it can be rotated by renaming it. Notices wait while
  another program holds a lock on it.
- Notices give times in UTC. A replay's times can't go backward, or be before 1970.
- An event with an unknown field is refused. A wait or a stop is at most 30 days ahead, and the worker
  hangs up on a line of over 1 MiB, counting its newline.
