#!/usr/bin/env python3
"""Replays 10,000 requests for a low door, each made twice, among 400 lockers all within reach."""
import json
import os
import subprocess
import time

LOCKERS, PARCELS = 400, 10_000
HOMES, HIGH_DOORS = 100, 100  # The parcels are for these lockers, which have no low doors.
LOW_DOORS = 20  # Each of the other lockers has this many.


def event(kind, **fields):
    return json.dumps({"at": "2027-01-11T08:00:00Z", "type": kind, **fields})


def doors(count, height):
    return [{"door": door, "size": "small", "height": height} for door in range(count)]


events = [event("locker_added", locker=f"L{locker}", position={"lat": 52 + locker * 0.00001, "lon": 21},
                doors=doors(HIGH_DOORS, "high") if locker < HOMES else doors(LOW_DOORS, "low"))
          for locker in range(LOCKERS)]
events += [event("parcel_arrived", parcel=f"P{parcel}", locker=f"L{parcel % HOMES}", size="small")
           for parcel in range(PARCELS)]
events += 2 * [event("low_door_asked", parcel=f"P{parcel}") for parcel in reversed(range(PARCELS))]
events.append(event("report_asked", locker="L0"))

began = time.monotonic()
run = subprocess.run([os.environ["PROGRAM"], "replay", "-"], check=True,
                     input="\n".join(events), capture_output=True, text=True)
print(f"{len(events)} events took {time.monotonic() - began:.1f} s")

# Those who ask first are offered the nearest low doors, and the line stays as it was.
*offers, report = map(json.loads, run.stdout.splitlines())
assert [(offer["parcel"], offer["offered"]) for offer in offers] == [
    (f"P{PARCELS - 1 - turn}", f"L{HOMES + turn // LOW_DOORS}")
    for turn in range((LOCKERS - HOMES) * LOW_DOORS)]
assert report["line"] == [f"P{parcel}" for parcel in range(0, PARCELS, HOMES)]
