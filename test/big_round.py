#!/usr/bin/env python3
"""Replays a morning round for 10,000 parcels, among 400 lockers that are all within reach."""
import json
import os
import subprocess
import time

LOCKERS, DOORS, PARCELS = 400, 20, 10_000
CLOSED = 100  # The parcels are for these, which have no doors.
NIGHT, MORNING = "2027-01-11T02:00:00Z", "2027-01-11T06:00:00Z"

doors = [{"door": door, "size": "small", "height": "low"} for door in range(DOORS)]
events = [{"at": NIGHT, "type": "locker_added", "locker": f"L{locker}",
           "position": {"lat": 52 + locker * 0.00001, "lon": 21},
           "doors": [] if locker < CLOSED else doors} for locker in range(LOCKERS)]
events += [{"at": NIGHT, "type": "parcel_arrived", "parcel": f"P{parcel}",
            "locker": f"L{parcel % CLOSED}", "size": "small"} for parcel in range(PARCELS)]
events.append({"at": MORNING, "type": "time_passed"})

began = time.monotonic()
run = subprocess.run([os.environ["PROGRAM"], "replay", "-", "--quiet", "22-7"], check=True,
                     input="\n".join(map(json.dumps, events)), capture_output=True, text=True)
print(f"the night and its round took {time.monotonic() - began:.1f} s")

# The oldest parcels are asked, and fill the nearest lockers first.
offers = [(notice["parcel"], notice["offered"]) for notice in map(json.loads, run.stdout.splitlines())]
assert offers == [(f"P{parcel}", f"L{CLOSED + parcel // DOORS}")
                  for parcel in range((LOCKERS - CLOSED) * DOORS)]
