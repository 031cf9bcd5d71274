// These tests run the real main on a simulated machine.
import server/scenarios { CommandResult, run_command }

const day = [
  `{"at":"2027-01-08T05:00:00+01:00","type":"locker_added","locker":"A","position":{"lat":52.2,"lon":21},"doors":[{"door":1,"size":"small","height":"low"}]}`,
  `{"at":"2027-01-08T05:00:00+01:00","type":"parcel_arrived","parcel":"P1","locker":"A","size":"small","low_door":true}`,
  "",
  `{"at":"2027-01-08T06:00:00+01:00","type":"van_departing","van":"V","liters":500,"stops":[{"locker":"A","minutes":30}]}`,
]

const loading_list = `{"type":"loading_list","number":1,"at":"2027-01-08T05:00:00.000Z","van":"V","liters":20,"stops":[{"locker":"A","parcels":["P1"]}]}`

fn replayed(lines: [Str]) -> CommandResult { run_command("replay -", input: lines.join("\n")) }

test "replay prints a day's notices" with scenarios {
  scenarios.run(main, autostart: false, () => {
    expect replayed(day) == CommandResult { stdout: "{loading_list}\n" }
  })
}

const readme: [u8] = embed "../README.md"

test "the example in README.md prints what it shows" with scenarios {
  text = readme.utf8_lossy()
  shown = text.lines().map(line => line.trim())
  given = shown.filter(line => line.starts_with(`{"at":`))
  printed = shown.filter(line => line.contains(`"number":`))
  expect printed.size == 3
  scenarios.run(main, autostart: false, () => {
    expect run_command("replay -", input: given.join("\n"))
      == CommandResult { stdout: printed.join("\n") + "\n" }
  })
}

const example: [u8] = embed "../examples/day.jsonl"

test "the example day is accepted, and a shorter time to answer makes its yes too late"
    with scenarios {
  scenarios.run(main, autostart: false, files: [("day", example)], () => {
    played = run_command("replay day")
    expect played.exit_code == 0 and played.stdout.count("door_assigned") == 3
    hurried = run_command("replay day --answer-time 15m")
    expect hurried.exit_code == 1 and hurried.stdout.count("door_assigned") == 2
  })
}

test "replay follows --stay and --nearby" with scenarios {
  (option, news) = each(("--stay 72h", `"type":"expired"`), ("--nearby 100", `"type":"offer"`))
  scenarios.run(main, autostart: false, files: [("day", example)], () => {
    expect run_command("replay day").stdout.contains(news)
    played = run_command("replay day {option}").stdout
    expect played.contains("report") and not played.contains(news)
  })
}

test "replay reports each bad line, and carries on" with scenarios {
  twice = `[{"locker":"A","minutes":1},`
  lines: List<Str> = [
    day[0],
    day[0],
    "oops",
    day[1].replace("low_door", "low"),
    day[1],
    day[3].replace("[", twice),
    day[3],
    day[1],
  ]
  complaints = """
    lockers: line 2: there's already a locker of that name
    lockers: line 3: must be JSON, but has a syntax error at byte 0
    lockers: line 4: the name at column 101 isn't allowed here. Did you mean low_door?
    lockers: line 6: "stops": can't list a locker twice
    lockers: line 8: its time is before 2027-01-08T05:00:00.000Z
    """
  scenarios.run(main, autostart: false, () => {
    expect replayed(lines)
      == CommandResult { exit_code: 1, stdout: "{loading_list}\n", stderr: "{complaints}\n" }
  })
}

test "replay loads only the parcels whose lines it accepted" with scenarios {
  lines: List<Text> = [
    day[0],
    "oops",
    "",
    day[1].replace("P1", "MISSPELLED").replace("low_door", "low"),
    day[1].replace("05:00:00", "05:20:00"),
    day[1].replace("P1", "EARLY").replace("05:00:00", "05:15:00"),
    day[3].replace("[", `[{"locker":"A","minutes":30},`),
    day[3],
  ]
  roomy =
    lines.join("\n").replace(`"doors":[`, `"doors":[{"door":2,"size":"small","height":"low"},`)
  scenarios.run(main, autostart: false, () => {
    played = replayed([roomy])
    expect played.exit_code == 1 and played.stdout == "{loading_list}\n"
    expect played.stderr.lines().size == 4 and played.stderr.contains("line 6: its time is before")
  })
}

test "a locker can't have two doors with one number" with scenarios {
  line = day[0].replace("[", `[{"door":1,"size":"large","height":"high"},`)
  scenarios.run(main, autostart: false, () => {
    expect replayed([line]) == CommandResult {
      exit_code: 1,
      stderr: "lockers: line 1: \"doors\": can't list a door twice\n",
    }
  })
}

test "a stop or a wait is at most 30 days ahead" with scenarios {
  scenarios.run(main, autostart: false, () => {
    expect replayed([day[0], day[3].replace(":30", ":43200")]).exit_code == 0
    expect replayed([day[0], day[3].replace(":30", ":43201")]).exit_code == 1
    expect run_command("replay - --stay 720h").exit_code == 0
    expect run_command("replay - --stay 721h").exit_code == 2
  })
}

test "a missing file or a wrong command exits with 2" with scenarios {
  scenarios.run(main, autostart: false, () => {
    expect run_command("replay x")
      == CommandResult { exit_code: 2, stderr: "lockers: \"x\": no such file or folder\n" }
    expect run_command("fly").exit_code == 2
  })
}

// A bad value stops either command before it reads an event or makes a folder.
fn expect_refusal(option: Str, value: Str) {
  for command in ["replay -", "run data"] {
    refused = run_command("{command} {option}={value}", input: day.join("\n"))
    expect refused.exit_code == 2 and refused.stdout == "" and refused.stderr.contains(option)
  }

  expect scenarios.read_file("data/lock") is none
}

test "days off are weekdays and dates that exist, and leave some weekday" with scenarios {
  scenarios.run(main, autostart: false, () => {
    for days in ["sun", "2028-02-29,sat,sat,2027-03-29", "mon,tue,wed,thu,fri,sat,mon"] {
      expect run_command("replay - --days-off {days}").exit_code == 0
    }

    for days in ["", "sun,", ",sun", "Sun", "sunday", "sat-sun", "2027-02-29", "2027-3-29", "7"] {
      expect_refusal("--days-off", days)
    }

    expect_refusal("--days-off", "sun,mon,tue,wed,thu,fri,sat,2027-03-29")
  })
}

test "quiet hours are two different whole hours from 0 to 23" with scenarios {
  scenarios.run(main, autostart: false, () => {
    for hours in ["22-7", "22-07", "0-23", "23-0"] {
      expect run_command("replay - --quiet {hours}").exit_code == 0
    }

    for hours in ["", "22", "22-", "-7", "7-7", "7-07", "22-24", "22-7-8", "22-+7", "22:00-7:00"] {
      expect_refusal("--quiet", hours)
    }
  })
}

test "a replay holds the rounds that its clock reaches" with scenarios {
  lines: List<Str> = [
    `{"at":"2027-01-11T02:00:00Z","type":"locker_added","locker":"A","position":{"lat":52,"lon":21},"doors":[]}`,
    `{"at":"2027-01-11T02:00:00Z","type":"locker_added","locker":"B","position":{"lat":52.003,"lon":21},"doors":[{"door":1,"size":"small","height":"high"}]}`,
    `{"at":"2027-01-11T02:00:00Z","type":"parcel_arrived","parcel":"P1","locker":"A","size":"small"}`,
    `{"at":"2027-01-12T06:00:00Z","type":"time_passed"}`,
  ]
  offer = `{"type":"offer","number":1,"at":"2027-01-12T06:00:00.000Z","parcel":"P1","locker":"A","reason":"no_suitable_door","offered":"B","meters":334,"deadline":"2027-01-12T07:00:00.000Z"}`
  scenarios.run(main, autostart: false, () => {
    expect run_command("replay - --quiet 22-7 --days-off mon", input: lines.join("\n"))
      == CommandResult { stdout: "{offer}\n" }
  })
}

test "an option that's given twice is refused by name, before anything is done" with scenarios {
  (option, first, second) = each(
    ("--days-off", "tue", "2027-03-29"),
    ("--quiet", "22-7", "22-7"),
    ("--stay", "48h", "72h"),
    ("--answer-time", "1h", "2h"),
    ("--look-ahead", "4h", "5h"),
    ("--nearby", "500", "1000"),
    ("--log", "one.log", "two.log"),
  )
  command = if option == "--log" { "run data" } else { each("replay -", "run data") }
  scenarios.run(main, autostart: false, () => {
    refused = run_command("{command} {option} {first} {option}={second}", input: day.join("\n"))
    expect refused.exit_code == 2 and refused.stdout == ""
    expect refused.stderr.contains("{option} was given twice")
    expect scenarios.read_file("data/lock") is none
  })
}
