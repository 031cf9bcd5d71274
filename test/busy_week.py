#!/usr/bin/env python3
"""Replays a week of a busy depot, and checks that the forecasts are worth having.

The events are written without seeing the planner's replies, so couriers and recipients simply try
each day, and the tries that don't apply are refused.
"""
import collections
import datetime
import json
import os
import random
import subprocess
import sys
import time

LOCKERS = int(sys.argv[1]) if len(sys.argv) > 1 else 400
DAYS = 7
STOPS_PER_VAN = 5
SIZES = ["small"] * 5 + ["medium"] * 3 + ["large"] * 2
START = datetime.datetime.fromisoformat("2027-01-04T00:00:00+01:00")

rng = random.Random(1)
events = []


def add(hour, kind, **fields):
    at = (START + datetime.timedelta(hours=hour)).isoformat()
    events.append((hour, json.dumps({"at": at, "type": kind, **fields})))


def add_parcel(name, locker, day):
    add(day * 24 + rng.uniform(1, 5), "parcel_arrived", parcel=name, locker=f"L{locker}",
        size=rng.choice(SIZES), low_door=rng.random() < 0.1)
    for later in range(day, DAYS):
        add(later * 24 + 10.1 + locker % STOPS_PER_VAN, "deposited", parcel=name)
        if rng.random() < 0.6:
            add(later * 24 + rng.uniform(7, 22), "picked_up", parcel=name)
        if later >= day + 2:
            add(later * 24 + 10.05 + locker % STOPS_PER_VAN, "taken_out", parcel=name,
                van=f"V{locker // STOPS_PER_VAN}")


def add_trip(van, day):
    lockers = [f"L{van * STOPS_PER_VAN + stop}" for stop in range(STOPS_PER_VAN)]
    stops = [{"locker": locker, "minutes": 120 + 60 * stop} for stop, locker in enumerate(lockers)]
    add(day * 24 + 8, "van_departing", van=f"V{van}", liters=12000, stops=stops)
    for stop, locker in enumerate(lockers):
        add(day * 24 + 10 + stop, "van_arrived", van=f"V{van}", locker=locker)
    add(day * 24 + 16, "van_returned", van=f"V{van}")


doors = [{"door": door, "size": SIZES[door % 10], "height": "low" if door < 30 else "high"}
         for door in range(80)]
for locker in range(LOCKERS):
    position = {"lat": 52 + locker // 20 * 0.005, "lon": 21 + locker % 20 * 0.008}
    add(0, "locker_added", locker=f"L{locker}", position=position, doors=doors)
    for day in range(DAYS):
        # Every fourth locker gets more than it can pass on.
        for number in range(70 if locker % 4 == 0 else 30):
            add_parcel(f"P{locker}-{day}-{number}", locker, day)
for day in range(DAYS):
    for van in range(LOCKERS // STOPS_PER_VAN):
        add_trip(van, day)

events.sort(key=lambda event: event[0])
with open("week", "w") as week:
    week.writelines(line + "\n" for _, line in events)

began = time.monotonic()
run = subprocess.run([os.environ["PROGRAM"], "replay", "week"], capture_output=True, text=True)
print(f"{len(events)} events took {time.monotonic() - began:.1f} s")
assert run.returncode == 1, run.stderr[-1000:]

counts = collections.Counter()
for notice in map(json.loads, run.stdout.splitlines()):
    counts[notice["reason"] if notice["type"] == "delayed" else notice["type"]] += 1
    counts["loaded"] += sum(len(stop["parcels"]) for stop in notice.get("stops", []))
print(dict(counts))

assert counts["loaded"] == counts["door_assigned"] + counts["brought_back"]
assert counts["door_assigned"] > 30 * LOCKERS * DAYS
assert counts["brought_back"] < counts["loaded"] * 0.02
assert counts["locker_full"] > 0 and counts["offer"] > 0 and counts["take_out"] > 0
