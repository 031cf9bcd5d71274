# Reviews

## 2027-01-08, of fe300d0
**No bug found.** The gaps below were each seen in the built program.

### What I tried
- 1,000 random replays of about 600 events, against a checker of my own for doors, consent, refusals,
  deadlines and delays. They had six kinds of quiet hours, and crossed both changes of the clock.
- `low_door_asked` at each stage of a parcel's way, twice, after a no and with an open offer.
- Real workers across a real round: running, stopped, killed and suspended. None repeated a round.
- 20 stops and kills with 8 senders at work. All 7,024 confirmed parcels were kept, and the log had
  every notice. With 64 senders at once, the notices' times never went backward.
- Odd JSON, ids and options, the year 9999, and input that was cut short, doubled or the program's own.
- A log that was rotated, removed, locked or not a file, and a folder reached through a link. Saved
  files that were removed, cut or changed gave a refusal or a warning whenever anything was lost.
- Size: 200,000 parcels for 2,000 lockers, with a round, take 9 s.

### For the owner to decide
The likeliest to hurt someone come first. NOTES.md or README.md allows most of them.

1. **Should a no still count once I need a low door?** A has only a high door, and B a free low one.
   P says no to B, and then sends `low_door_asked`. P can now never go in A, and no round or van asks
   again. The depot gets `no_suitable_door`, and can only recall it. The ticket says so.
2. **Should a request be `too_late` while the courier has a high door?** The ticket accepts it until
   the deposit, and this is the open question in NOTES.md. The refused request isn't remembered. Even
   README.md's way around can miss: after `not_deposited`, a `taken_out` at that locker gave P another
   high door without the courier asking, so the second request was `too_late` as well.
3. **Does "my place in line" cover a door?** A has a high door and a low one. P1 leaves on V1, and then
   P2, with `low_door`, on V2. P1 asks for a low door, and V2 arrives first. P2 gets the low door and
   P1 gets `locker_full`, though P1 is first in line and would have had a door without asking.
4. **Should an offer stay open when the only low door there is taken?** P is offered B for its high
   door, asks for a low one, and says yes. It's redirected to B and gets `locker_full`, though C, the
   next nearest, had a free low door all along. C is only offered when a van leaves P behind.
5. **Should a start that fails use up the missed round?** After a missed round, a start with a
   mistyped `--log` held it, and then exited with 2. When the worker was started properly, after the
   answer time, the `offer` and its `no_answer` were written together, and nobody was asked again.
   A worker that's suspended across a round and its answer time writes the same pair.
6. **Should an offer that's written late wait for the quiet to end?** With `--quiet 20-7`, an offer was
   made at 19:48, and the worker was killed before it could write it. Started again at 20:00, it wrote
   the offer at once. Whatever sends offers on has to hold it, or rule 10 fails for the recipient.
7. **Should a restart without `--quiet` hold a missed round?** Stopped in the quiet, and started after
   it without the option, the worker asked nobody. A test wants that, but README.md and NOTES.md read
   as if it would hold one.
8. **Should a van that never reports be mentioned again?** Its parcel got one `van_late`, and nothing
   more in 12 days, while the door that's expected for it kept a later parcel at the depot.
9. **Should a refused line move a replay's clock?** One with 2028 for 2027 expired a stay, and the
   next line was refused as too early.
10. **Should a second `--days-off` be refused?** With `--days-off tue --days-off 2027-03-29`, Tuesday is
    dropped without a word.
11. **Should the worker notice that its `state` folder was moved?** With that renamed and a copy put
    in its place, it went on confirming events into the old one. They were missing after a restart.
12. **Is a very large `--nearby` needed?** 40,000 parcels for 400 overfull lockers take 3 s by default,
    18 s with 3000, and 100 s with 20000, which puts every locker in reach.
