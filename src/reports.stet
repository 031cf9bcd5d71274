// Describes how one locker stands.
part of depot

fn Depot.report(edit self, locker: LockerId) {
  if not @lockers.has(locker) { fail Refusal.unknown_locker }

  doors = SizeClass.all.map(size => count_doors(@lockers[locker].doors, size))
  @tell(:report(notices.Report { locker, doors, line: @lines[locker] }))
}

fn count_doors(doors: [Door], size: SizeClass) -> notices.DoorCounts {
  var counts = notices.DoorCounts { size }
  for door in doors {
    if door.kind.size != size { continue }
    match door.stay() {
      _ if door.is_broken => counts.broken += 1
      none => counts.free += 1
      some(:reserved) => counts.reserved += 1
      some(:until(_)) => counts.occupied += 1
      some(:expired) => counts.expired += 1
    }
  }

  counts
}
