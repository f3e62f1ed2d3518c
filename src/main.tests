// These tests run the real main on a simulated machine.
import server/scenarios { CommandResult, run_command, start_command }
import ./report/sections { Sections }
import ./samples {
  at, checked_bath, example_bathroom, fixed, link, site, span, started, task, three_jobs,
  weekend_tie,
}

const readme: [u8] = embed "../README.md"
const floor: [u8] = embed "../examples/floor.json"
const wall: [u8] = embed "../test/data/wall.json"

fn with_tool(scene: fn()) {
  scenarios.run(main, autostart: false, files: [("wall.json", wall)], scene)
}

fn run_on(project: Project, arguments: Str = "") -> CommandResult {
  run_command(arguments, input: json.encode(project))
}

// Runs the command on some JSON with one thing changed.
fn run_edited(original: [u8], before: Str, after: Str) -> CommandResult {
  run_command("", input: original.replace(before, after))
}

fn refusal(message: Str) -> CommandResult {
  CommandResult { exit_code: 2, stderr: "dates: {message}\n" }
}

test "a project is read from a file or from standard input" with scenarios {
  stdout = """
    Finish: 2027-03-03 10:00

    Task   Earliest start    Earliest finish   Latest start      Latest finish     Slack
    prime  2027-03-01 08:00  2027-03-01 16:00  2027-03-01 08:00  2027-03-01 16:00     0h
    paint  2027-03-03 08:30  2027-03-03 10:00  2027-03-03 08:30  2027-03-03 10:00     0h

    The chain that controls the finish:
      prime  2027-03-01 08:00 to 2027-03-01 16:00  can't start before the project starts
      paint  2027-03-03 08:30 to 2027-03-03 10:00  can't start until 30m (painters) after prime finishes

    """

  with_tool(() => {
    expect run_command("wall.json") == CommandResult { stdout }
    expect run_command(each("", "-"), input: wall) == CommandResult { stdout }
  })
}

test "README.md's first project gives the reports that it shows" with scenarios {
  page = try readme.utf8()
  deadline = `"fixed_dates": [{"task": "walls", "rule": "finish_by", "at": "2027-03-08 16:00"}],`
  expect page.contains("```json\n{try floor.utf8()}```") and page.contains(deadline)
  with_tool(() => {
    plain = run_command("", input: floor)
    expect plain.exit_code == 0 and page.contains("```text\n{plain.stdout}```")

    late = run_edited(floor, `"links"`, deadline + `"links"`)
    expect Sections.of(late.stdout).conflicts is [conflict]
      and page.contains("```text\n{conflict}\n```")

    (opening, _) = run_command("--delay concrete --by 960", input: floor).stdout.cut_text("\n\n")
    expect page.contains("```text\n{opening}\n```")
  })
}

test "bad input is refused, with the place and the reason" with scenarios {
  with_tool(() => {
    expect run_command("x") == refusal(`"x": no such file or folder`)
    expect run_edited(wall, `"lag"`, `"lags"`)
      == refusal(`"links[0]": line 12: lags isn't allowed here. Did you mean lag?`)
    expect run_edited(wall, "480", "-1") == refusal(`"tasks[0].minutes": must be 0 to 5258964959`)
    expect run_edited(wall, "08:00-16:00", "22:00-06:00") == refusal(
      `"calendars[0].shifts[0].hours[0]": must be hours within one day, such as 08:00-12:30 or 22:00-24:00`
    )
    expect run_edited(wall, "2027-03-01 08:00", "2027-03-01")
      == refusal(`"start": must be a date and a time, such as 2027-03-01 08:00`)
    expect run_edited(wall, `"2027-03-02"`, `"2027-03-02", "through": "2027-03-01"`)
      == refusal(`"calendars[0].exceptions[0]": "through" can't be before "from"`)
    expect run_edited(wall, `"to": "paint"`, `"to": "pain"`) == refusal(`no task is named "pain"`)
    expect run_edited(wall, `"to": "paint"`, `"to": "prime"`)
      == refusal("the links form a loop: prime -> prime")
  })
}

test "impossible progress is refused, with the reason" with scenarios {
  with_tool(() => {
    var project = site([task("a", "always", 1)])
    project.tasks[0].progress = started("2027-03-01 07:00", 0)
    expect run_on(project) == refusal(`"a" has progress, so the project needs a status_date`)

    project.status_date = at("2027-03-02 07:00")
    project.tasks[0].progress = started("2027-03-02 07:01", 0)
    expect run_on(project) == refusal(`"a" has progress that's after the status date`)

    project.tasks[0].progress = :finished(span("2027-03-01 08:00", "2027-03-01 07:59"))
    expect run_on(project) == refusal(`"a" finished before it started`)

    project.tasks[0].progress = started("2027-03-01 07:00", 1)
    expect run_on(project)
      == refusal(`"a" has no minutes left, so it needs a finish or more minutes`)
  })
}

test "a wrong name is refused, and only one of several mistakes is named" with scenarios {
  (elvish, a) = (task("a", "elves", 1), task("a", "always", 1))
  var repeated = site([a]), tangled = site([a], [link("a", "x"), link("a", "a")])
  repeated.calendars.push(repeated.calendars[2])
  tangled.fixed_dates.push(fixed("y", :finish_by, "2027-03-02 07:00"))
  with_tool(() => {
    expect run_on(site([elvish])) == refusal(`no calendar is named "elves"`)
    expect run_on(site([elvish, a])) == refusal(`two tasks are named "a"`)
    expect run_on(repeated) == refusal(`two calendars are named "always"`)
    expect run_on(tangled) == refusal(`no task is named "y"`)
  })
}

test "work that doesn't fit in its calendar is refused" with scenarios {
  with_tool(() => {
    expect run_on(site([task("a", "never", 1)]))
      == refusal(`a calendar runs out of working time before "a" can finish`)
  })
}

test "a report that can't be written has the exit code 3, even with a conflict" with scenarios {
  with_tool(() => {
    run = start_command("", has_piped_output: true)
    run.close_output()
    run.type_text(json.encode(example_bathroom()))
    run.close_input()
    expect run.wait_for_exit(10s) == 3
    expect run.stderr().starts_with("dates: the output is incomplete: ")
  })
}

test "a conflict is printed with the schedule, and the exit code is 1" with scenarios {
  deadline = `"fixed_dates": [{"task": "paint", "rule": "finish_by", "at": "2027-03-02 12:00"}],`
  with_tool(() => {
    run = run_edited(wall, `"links"`, deadline + `"links"`)
    expect run.exit_code == 1 and run.stdout.starts_with("Finish: 2027-03-03 10:00")
    expect run.stdout.contains("Conflict: paint must finish by 2027-03-02 12:00")
  })
}

test "tasks that tie with the chain don't change the exit code" with scenarios {
  var project = weekend_tie()
  project.tasks.push(task("screed", "always", 12))
  project.links.push(link("screed", "walls"))
  is_late = each(false, true)
  if is_late {
    project.fixed_dates.push(fixed("walls", :finish_by, "2027-03-05 17:00"))
  }

  with_tool(() => {
    run = run_on(project)
    expect run.exit_code == Int(is_late) and run.stdout.count("holds up walls\n") == 2
  })
}

test "a mistake in the crews is refused" with scenarios {
  project = json.encode(checked_bath())
  crew = `{"name":"plumbers","teams":1}`
  var painted = checked_bath(), misspelled = checked_bath()
  painted.tasks[2].calendar = "painters"
  misspelled.tasks[2].crew = "plumers"
  with_tool(() => {
    expect run_edited(project, crew, `{"name":"plumbers"}`).exit_code == 0
    expect run_on(painted)
      == refusal(`the tasks of the crew "plumbers" aren't all on the same calendar`)
    expect run_on(misspelled) == refusal(`no crew is named "plumers"`)
    expect run_edited(project, crew, "{crew},{crew}") == refusal(`two crews are named "plumbers"`)
    expect run_edited(project, `"teams":1`, `"teams":0`)
      == refusal(`"crews[0].teams": must be at least 1`)
    expect run_edited(wall, "480", `480, "priority": -1`)
      == refusal(`"tasks[0].priority": must be at least 0`)
  })
}

test "a priority can meet a date that the crew's order misses" with scenarios {
  missed = Project {
    ..three_jobs(),
    fixed_dates: [fixed("boiler", :finish_by, "2027-03-04 17:00")],
  }

  var project = copy missed
  project.tasks[2].priority = 1
  with_tool(() => {
    late = run_on(missed)
    expect late.exit_code == 1
      and late.stdout.contains("boiler   waits 40h\n\nConflict: boiler must")

    run = run_on(project)
    expect run.exit_code == 0 and run.stdout.ends_with("""
      Crews:
        plumbers  2027-03-01 07:00 to 2027-03-02 17:00  boiler
        plumbers  2027-03-03 07:00 to 2027-03-04 17:00  bath     waits 20h
        plumbers  2027-03-08 07:00 to 2027-03-09 17:00  kitchen  waits 40h

      """)
  })
}

test "a delay can cause a conflict, and then the exit code is 1" with scenarios {
  project = Project {
    ..site([task("bath", "plumbers", 10)]),
    fixed_dates: [fixed("bath", :finish_by, "2027-03-01 17:00")],
  }

  stdout = """
    What if bath slips 1h? Without that, the finish is 2027-03-01 17:00.
    Finish: 2027-03-02 08:00

    Task  Earliest start    Earliest finish   Latest start      Latest finish     Slack
    bath  2027-03-01 08:00  2027-03-02 08:00  2027-03-01 08:00  2027-03-02 08:00     0h

    The chain that controls the finish:
      bath  2027-03-01 08:00 to 2027-03-02 08:00  is delayed by 1h

    Conflict: bath must finish by 2027-03-01 17:00, but its finish is 2027-03-02 08:00.
      bath  2027-03-01 08:00 to 2027-03-02 08:00  is delayed by 1h

    """

  with_tool(() => {
    expect run_on(project).exit_code == 0
    expect run_on(project, "--delay bath --by 60") == CommandResult { exit_code: 1, stdout }
  })
}

test "a delay that causes no conflict leaves the exit code as it was" with scenarios {
  with_tool(() => {
    expect run_on(three_jobs(), "--delay boiler --by 600").exit_code == 0
    expect run_command("--by 30 wall.json --delay paint").exit_code == 0
    for (name, minutes, slip) in [
      ("ceiling", 480, "8h"),
      ("concrete", 900, "15h"),
      ("concrete", 901, "15h01m"),
      ("pipes", 600, "10h"),
      ("handover", 90, "1h30m"),
    ] {
      run = run_on(example_bathroom(), "--delay {name} --by {minutes}")
      expect run.stdout.starts_with(
        "What if {name} slips {slip}? Without that, the finish is 2027-03-11 17:00.\nFinish: "
      )
      expect run.exit_code == 1 and run.stdout.count("Conflict: ") == 1
    }
  })
}

test "a delay that can't be made is refused, with the reason" with scenarios {
  too_long = `the delay doesn't fit: a calendar runs out of working time before "walls" can finish`
  with_tool(() => {
    for (arguments, message) in [
      ("--delay walls", "--delay needs --by, to say by how many minutes (see --help)"),
      ("--by 60", "--by needs --delay, to say which task (see --help)"),
      ("--delay walls --by 0", "--by must be at least 1 (see --help)"),
      ("--delay walls --by -60", "--by must be at least 1 (see --help)"),
      ("--delay walls --by 1.5", "--by has to be an integer (see --help)"),
      ("--delay wals --by 60", `no task is named "wals"`),
      ("--delay strip --by 60", `"strip" has finished, so it can't be delayed`),
      ("--delay walls --by 2000000000", too_long),
      ("--delay walls --by 9000000000", too_long),
      ("--delay walls --by 99999999999999999999", "--by is out of range (see --help)"),
    ] {
      expect run_on(example_bathroom(), arguments) == refusal(message)
    }
  })
}

test "a second delay is refused, and doesn't replace the first" with scenarios {
  with_tool(() => {
    for (arguments, option) in [
      ("--delay walls --by 5 --delay ceiling --by 6", "--delay"),
      ("--delay walls --by 5 --by 6", "--by"),
      ("--delay walls --delay walls --by 5", "--delay"),
      ("--by=5 --delay=walls --by=5", "--by"),
    ] {
      run = run_on(example_bathroom(), arguments)
      expect run.exit_code == 2 and run.stdout == "" and run.stderr.starts_with("dates: {option} ")
    }
  })
}
