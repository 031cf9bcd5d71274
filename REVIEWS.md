# Reviews

## 2027-01-08, a second review, of 76d822d
**One bug found.**

### Bug: a courier empties the door that they were told to, and the parcel doesn't get it
It happens when another stay ends while the courier is at the locker. Give this to `replay`:

    {"at":"2027-01-11T08:00:00Z","type":"locker_added","locker":"A","position":{"lat":50,"lon":20},"doors":[{"door":1,"size":"small","height":"low"},{"door":2,"size":"medium","height":"low"}]}
    {"at":"2027-01-11T08:00:00Z","type":"parcel_arrived","parcel":"X","locker":"A","size":"medium"}
    {"at":"2027-01-11T08:00:00Z","type":"parcel_arrived","parcel":"Y","locker":"A","size":"small"}
    {"at":"2027-01-11T08:30:00Z","type":"van_departing","van":"V","liters":8000,"stops":[{"locker":"A","minutes":30}]}
    {"at":"2027-01-11T09:00:00Z","type":"van_arrived","van":"V","locker":"A"}
    {"at":"2027-01-11T09:01:00Z","type":"deposited","parcel":"X"}
    {"at":"2027-01-11T09:03:00Z","type":"deposited","parcel":"Y"}
    {"at":"2027-01-11T10:00:00Z","type":"van_returned","van":"V"}
    {"at":"2027-01-13T08:00:00Z","type":"parcel_arrived","parcel":"P","locker":"A","size":"small"}
    {"at":"2027-01-13T08:32:00Z","type":"van_departing","van":"V","liters":8000,"stops":[{"locker":"A","minutes":30}]}
    {"at":"2027-01-13T09:02:00Z","type":"van_arrived","van":"V","locker":"A"}
    {"at":"2027-01-13T09:04:00Z","type":"taken_out","van":"V","parcel":"X"}
    {"at":"2027-01-13T11:00:00Z","type":"van_returned","van":"V"}

At 9:02 on the 13th, the courier gets one `take_out`, of X from door 2, and a `door_pending` for P at
door 2. Y's stay ends at 9:03, and the courier takes X out at 9:04.

- **The right answer** to that `taken_out` is a `door_assigned` for P at door 2. README.md says of
  `door_pending`, "This parcel gets a door once you take an expired one out." Door 2 is empty, works and
  fits P, and no other parcel or van wants it. NOTES.md lets a parcel wait for an expired parcel's door,
  but then the courier would at least have to be told to take Y out.
- **The program** accepts the `taken_out` and gives no notice at all. At 10:02 it reports
  `door_not_emptied`, though the courier emptied every door that they were told to. At 11:00 P is
  `brought_back`, with door 2 still empty. The worker's reply is just as empty. If Y's stay ends ten
  minutes later, P gets door 2.
- **It's common,** since a daily van is at the locker just as the stays of two days before end. I
  simulated four weeks of 40 busy lockers, three times, with couriers who did all that they were told. It
  struck at 89 of 3,360 visits, and accounted for 94 of the 324 parcels that came back.

Another `van_arrived` does bring a `take_out` for Y, but nothing tells the courier to ask again.

### What I tried
- Those simulated weeks, in which couriers and recipients act on the notices, and a stop takes minutes.
- Upgrades from four older builds, after a stop and after a kill, with a van out, open offers and events
  sent again. Nothing was lost. A killed build's folder was refused until that build had been stopped.
- A worker whose files couldn't grow for a while, and then a stop or a kill. It kept just the events
  that it had confirmed.
- 100,000 parcels with ids from 8 senders (20 s, 120 MB), and then a kill. The oldest id was still
  `repeated`, and the log had every notice. Also 10,000 parcels for one locker, and the longest waits.
- Folders with odd or long names, one inside another, a log inside the folder, a removed lock file, and
  a sender that was idle for 11 minutes.

I didn't try a real power cut.

### For the owner to decide
These are new, and the likeliest to hurt someone come first. No written rule forbids them.

1. **What becomes of a parcel behind a door that's never repaired,** as in a closed locker? The depot
   got one `own_door_broken`, and nothing more in 20 days, even as a van called there. The recipient's
   last word was `ready`. If a courier gets the parcel out, `taken_out` is refused as `not_expired`.
2. **Should a second offer be measured from the locker that I first chose?** P moves from A to B, 900 m
   away, and B's door breaks. P is offered C as 800 m away. But C is 1,700 m from A, beyond `--nearby`,
   and A had room again by then.
3. **Should a locker that no van visits be offered?** P said yes to one, and got one `no_van`. It was
   never mentioned or asked again in 12 days of rounds, though the next nearest locker had room and a van.
4. **Should rounds recover from a clock that was wrong?** After it jumped a month ahead and was put
   right, there was no round for that month, and no warning. I saw this in a test of the planner alone.
5. **How does a courier say that a parcel doesn't fit?** After `not_deposited`, asking again gives the
   same small door, with a large one free. Only a recall can correct a size, and that loses the place in line.
6. **Should a yes restart the 30 hours for `no_van`?** P moved to B at 6:30 UTC, and at 14:00 got
   `no_van` for B, though a van had left for B at 6:15 that day.
7. **Should `replay` take an `id`?** It refuses each line that has one, so the events that were sent to a
   worker can't be replayed by just adding their times.

## 2027-01-08, of fe300d0
**No bug found.** The gaps below were each seen in the built program.

### What I tried
- 1,000 random replays of about 600 events, against a checker of my own for doors, consent, refusals,
  deadlines and delays. They had six kinds of quiet hours, and crossed both changes of the clock.
- `low_door_asked` at each stage of a parcel's way, twice, after a no and with an open offer.
- Real workers across a real round: running, stopped, killed and suspended. None repeated a round.
- 20 stops and kills with 8 senders at work. All 7,024 confirmed parcels were kept, and the log had
  every notice. With 64 senders at once, the notices' times never went backward.
- Odd JSON, ids and options, the year 9999, and input that was cut short, doubled or the program's own.
- A log that was rotated, removed, locked or not a file, and a folder reached through a link. Saved
  files that were removed, cut or changed gave a refusal or a warning whenever anything was lost.
- Size: 200,000 parcels for 2,000 lockers, with a round, take 9 s.

### For the owner to decide
The likeliest to hurt someone come first. NOTES.md or README.md allows most of them.

1. **Should a no still count once I need a low door?** A has only a high door, and B a free low one.
   P says no to B, and then sends `low_door_asked`. P can now never go in A, and no round or van asks
   again. The depot gets `no_suitable_door`, and can only recall it. The ticket says so.
2. **Should a request be `too_late` while the courier has a high door?** The ticket accepts it until
   the deposit, and this is the open question in NOTES.md. The refused request isn't remembered. Even
   README.md's way around can miss: after `not_deposited`, a `taken_out` at that locker gave P another
   high door without the courier asking, so the second request was `too_late` as well.
3. **Does "my place in line" cover a door?** A has a high door and a low one. P1 leaves on V1, and then
   P2, with `low_door`, on V2. P1 asks for a low door, and V2 arrives first. P2 gets the low door and
   P1 gets `locker_full`, though P1 is first in line and would have had a door without asking.
4. **Should an offer stay open when the only low door there is taken?** P is offered B for its high
   door, asks for a low one, and says yes. It's redirected to B and gets `locker_full`, though C, the
   next nearest, had a free low door all along. C is only offered when a van leaves P behind.
5. **Should a start that fails use up the missed round?** After a missed round, a start with a
   mistyped `--log` held it, and then exited with 2. When the worker was started properly, after the
   answer time, the `offer` and its `no_answer` were written together, and nobody was asked again.
   A worker that's suspended across a round and its answer time writes the same pair.
6. **Should an offer that's written late wait for the quiet to end?** With `--quiet 20-7`, an offer was
   made at 19:48, and the worker was killed before it could write it. Started again at 20:00, it wrote
   the offer at once. Whatever sends offers on has to hold it, or rule 10 fails for the recipient.
7. **Should a restart without `--quiet` hold a missed round?** Stopped in the quiet, and started after
   it without the option, the worker asked nobody. A test wants that, but README.md and NOTES.md read
   as if it would hold one.
8. **Should a van that never reports be mentioned again?** Its parcel got one `van_late`, and nothing
   more in 12 days, while the door that's expected for it kept a later parcel at the depot.
9. **Should a refused line move a replay's clock?** One with 2028 for 2027 expired a stay, and the
   next line was refused as too early.
10. **Should a second `--days-off` be refused?** With `--days-off tue --days-off 2027-03-29`, Tuesday is
    dropped without a word.
11. **Should the worker notice that its `state` folder was moved?** With that renamed and a copy put
    in its place, it went on confirming events into the old one. They were missing after a restart.
12. **Is a very large `--nearby` needed?** 40,000 parcels for 400 overfull lockers take 3 s by default,
    18 s with 3000, and 100 s with 20000, which puts every locker in reach.
