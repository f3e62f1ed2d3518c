# Project dates across calendars

This library and its small command schedule a project whose tasks follow different working calendars. On a
renovation, the plumbers may work four days a week and the painters five, while concrete cures around the
clock. You list the tasks and what each waits for. You get back the finish date, how far each task can slip,
the chain of tasks that controls the finish, and the reason for any date that can't be met.

## Scheduling a project

A project is a JSON file. This one is [examples/floor.json](examples/floor.json), which starts on a Monday.
Each link says that its `to` task waits for its `from` task to finish.

```json
{
  "start": "2027-03-01 07:00",
  "calendars": [
    {"name": "plumbers", "shifts": [{"days": ["mon", "tue", "wed", "thu"], "hours": ["07:00-17:00"]}]},
    {"name": "painters", "shifts": [{"days": ["mon", "tue", "wed", "thu", "fri"], "hours": ["08:00-16:00"]}]},
    {"name": "always", "shifts": [{"hours": ["00:00-24:00"]}]}
  ],
  "tasks": [
    {"name": "pipes", "calendar": "plumbers", "minutes": 2400},
    {"name": "concrete", "calendar": "always", "minutes": 4320},
    {"name": "walls", "calendar": "painters", "minutes": 960},
    {"name": "ceiling", "calendar": "painters", "minutes": 480}
  ],
  "links": [
    {"from": "pipes", "to": "concrete"},
    {"from": "concrete", "to": "walls"},
    {"from": "ceiling", "to": "walls"}
  ]
}
```

Build the command, and run it on the file:

    stet build
    tmp/main examples/floor.json

```text
Finish: 2027-03-09 16:00

Task      Earliest start    Earliest finish   Latest start      Latest finish     Slack
pipes     2027-03-01 07:00  2027-03-04 17:00  2027-03-01 07:00  2027-03-04 17:00     0h
concrete  2027-03-04 17:00  2027-03-07 17:00  2027-03-05 08:00  2027-03-08 08:00    15h
walls     2027-03-08 08:00  2027-03-09 16:00  2027-03-08 08:00  2027-03-09 16:00     0h
ceiling   2027-03-01 08:00  2027-03-01 16:00  2027-03-05 08:00  2027-03-05 16:00    32h

The chain that controls the finish:
  pipes     2027-03-01 07:00 to 2027-03-04 17:00  can't start before the project starts
  concrete  2027-03-04 17:00 to 2027-03-07 17:00  can't start until pipes finishes
  walls     2027-03-08 08:00 to 2027-03-09 16:00  can't start until concrete finishes
```

A task's slack is how far it can slip before the finish moves, in its own working hours. The concrete
controls the finish and still has slack, because it cures while the painters are away for the weekend.

To give the walls a deadline, add this line above `"links"`:

```json
"fixed_dates": [{"task": "walls", "rule": "finish_by", "at": "2027-03-08 16:00"}],
```

A date or a link that can't be met is a conflict, and the report ends by explaining it:

```text
Conflict: walls must finish by 2027-03-08 16:00, but its finish is 2027-03-09 16:00.
  (the chain begins as above)
  concrete  2027-03-04 17:00 to 2027-03-07 17:00  can't start until pipes finishes
  walls     2027-03-08 08:00 to 2027-03-09 16:00  can't start until concrete finishes
```

With no file, the command reads standard input. It exits with 0 if all is well, 1 if the schedule has
conflicts, 2 if the project can't be read or scheduled, and 3 if the output can't be written.

## Asking what a delay would do

Name a task of the first example, and say by how many of its own working minutes it slips:

    tmp/main examples/floor.json --delay concrete --by 960

The report and the exit code are those of the project with that delay, after one new line:

```text
What if concrete slips 16h? Without that, the finish is 2027-03-09 16:00.
Finish: 2027-03-10 09:00
```

## Writing a project

Times are on the site's clock, as in `2027-03-01 08:00`, in the years 1 to 9999. Amounts are whole working
minutes. [examples/bathroom.json](examples/bathroom.json) also has progress, a day off and a lag. In this
table, a `?` marks a field that can be left out.

| In | Fields |
|-|-|
| the project | `start`, `status_date?`, `calendars`, `crews?`, `tasks`, `links?`, `fixed_dates?` |
| a calendar | `name`, `shifts`, `exceptions?` |
| a shift | `days?` (`mon` to `sun`, all seven if left out), `hours` (such as `["08:00-12:00"]`) |
| an exception | `from` (a date), `through?` (its last date), `shifts?` (none makes them days off) |
| a crew | `name`, `teams?` (1 or more, and 1 if left out) |
| a task | `name`, `calendar`, `minutes`, `progress?`, `crew?`, `priority?` (0 or more, and 0 if left out) |
| progress | `state`: `not_started`; `started`, with `start` and `minutes_done`; or `finished`, with `start` and `finish` |
| a link | `from`, `to`, `kind?`, `lag?`, `calendar?` |
| a fixed date | `task`, `rule`, `at` |

- An exception's shifts replace the regular ones on its dates.
- A task works without a break, apart from its calendar's. One of 0 minutes is a milestone, which may fall
  outside working hours.
- Progress needs a `status_date`, and no work is planned before that. The dates of a task that has started
  are those of the work that it has left.
- A link's `kind` is `finish_to_start` (the default), `start_to_start`, `finish_to_finish` or
  `start_to_finish`. Its `lag` is a wait, counted in its `calendar` or else in that of `to`. A negative lag is
  a lead, and allows an overlap.
- A `rule` is `start_not_before`, `start_on`, `start_by`, `finish_not_before`, `finish_on` or `finish_by`.

A project is refused if it has a repeated or unknown name, a crew whose tasks aren't all on one calendar, a
loop of links, or impossible progress. That's progress which has no status date, is after that date, finishes
before it starts, or leaves a started task no minutes. It's also refused if its work doesn't fit in its
calendars.

## Sharing work among crews

A task with a `crew` takes one of that crew's teams for all the work that it has left, and each team does one
job at a time. Milestones and finished tasks take no team. The report lists each team's work just before any
conflicts:

```text
Crews:
  plumbers 1  2027-03-01 07:00 to 2027-03-02 17:00  bath
  plumbers 1  2027-03-03 07:00 to 2027-03-04 17:00  boiler   waits 20h
  plumbers 2  2027-03-01 07:00 to 2027-03-02 17:00  kitchen
```

If the project would finish sooner without crews, the report's second line says when, as in
`With no limit on crews: 2027-03-02 17:00`.

**The order isn't always the best one.** The task that could start soonest goes first. Another order may
finish sooner, meet a date that this one misses, or fit a calendar that this one runs out of, and the library
doesn't search for it. To settle a tie, give a task a higher `priority`. To make another task wait for it, even
if that leaves a team idle, link the two from finish to start.

**A project doesn't remember its order.** The work is given out afresh on every run, so recording progress can
change a crew's order and move the finish, even if the work went exactly to plan. So can writing in a slip
that's within a task's slack. To keep the order, link each team's tasks in turn, finish to start. Such a link
is like any other, so it's a conflict if its task started too soon, and a loop is refused.

## Using the library

Add this folder to a program with `stet add DIR me/dates`, and write `import me/dates`.
[dates.stet](dates.stet) lists the public names, and [examples/what_if.stet](examples/what_if.stet) is a whole
program. The library reaches no files, clock or network. Tasks, crews and calendars are given by their indexes
in the project.

| Call | Gives |
|-|-|
| `Schedule.of(project)` | `finish`, `finish_without_crews`, `conflicts`, and `tasks` with `earliest`, `latest`, `slack` and `safe_slack`. Or it fails with a `Problem` |
| `schedule.controlling_chain()` | the steps that lead to the finish, each with its cause. A team's hand-over is a `:link(edge)` with no `edge.link`, as `cause.is_hand_over()` tells |
| `schedule.also_controlling()` | each other `task` that controls the finish, and any that it `holds_up` |
| `schedule.jobs()` | each team's tasks in order, by crew and then team, with `task`, `crew`, `team` (from 1) and `wait` |
| `schedule.chain_to(conflict.point())` | the steps that lead to a conflict |
| `schedule.lag_calendar(edge)` | the calendar that a reason or a conflict names for a link's lag |
| `schedule.finish_if_delayed(task, minutes)` | the finish if one task slips. A finished task can't slip |
| `WhatIf.of(schedule, name, minutes)` | the whole `schedule` that follows if the named task slips, and `finish_without_delay`. That task's cause is then a `:delay(delay)`. Or it fails with a `DelayProblem` |
| `report_text(schedule)`, `what_if_text(what_if)` | what the command prints |

A caller's own mistake is checked at run time, and panics. That's passing the index of a task or a calendar
that the schedule doesn't have, or a value that its type rules out, such as a negative delay, one of 0 for
`WhatIf.of`, or `Hours` that end before they begin.

## What's proved

The compiler has proved the main promises for every project, and not just for examples. Each task gets exactly
its working time, and none could be done earlier. Every link and fixed date is met, or you're told that it
isn't. One task can slip by its slack without moving the finish. With crews, these promises and those below are
for the order that the teams were given. Choosing that order, reading your file and printing the report are
only tested.

The details also cover the plan that follows a delay. "Fine points" explains their terms.

**Dates**

- A calendar works exactly the minutes of its shifts and exceptions, on their real dates. Only the very last
  minute of 9999 is never worked.
- In both the earliest and the latest dates, each unfinished task gets exactly the minutes that it has left,
  and none before the project's start or the status date. A finished task keeps its recorded dates.
- The conflicts are exactly the links and fixed dates that the earliest dates don't meet. A link can only fail
  at a start or a finish that has already happened. That includes how a lead or a `finish_on` is met.
- No task could be earlier without breaking a link, or coming before a fixed date or a delay allows.
- Working to the latest dates doesn't move the finish, add a conflict or miss a date by more. No task could be
  later without doing one of those. Safe slack is the working time from a task's earliest start to its latest.

**Delays**

- Delaying an unfinished task by more than its slack moves the finish, or runs out of calendar.
- `finish_if_delayed` gives the soonest finish that's still possible, and only fails if no schedule with that
  delay fits in the calendars.
- With `WhatIf.of`, the named task starts later by at least the minutes that were asked for. No task is earlier
  than before, or later than it has to be, and each team keeps its tasks and their order.
  `finish_without_delay` is the old finish.
- The delay is never a conflict itself, and counts in the waits and in `finish_without_crews`.
- `WhatIf.of` only refuses a delay if the task is unknown, the task has finished, or no schedule with that
  delay fits in the calendars. The refusal says which.

**Chains**

- Each step of a chain has already happened, or its cause holds it and is the last such cause to let go. A
  hand-over loses a tie.
- Each step but the first is linked to the one before, and the controlling chain ends at the finish.
- `also_controlling` gives exactly the rows that "Chains and reasons" describes, and none for a finished task. A
  task that one of them holds up can't be any earlier unless that one is, however fast all the other work is done.

**Crews**

- `jobs` has exactly the tasks with a crew and work left, once each, on a team that their crew has, and with
  the right wait.
- There's a hand-over from each of a team's tasks to its next, and no other. No team is on two tasks at once,
  in the earliest dates or in the latest.
- `finish_without_crews` is the soonest finish with no limit on crews, and is never after the finish. A project
  without crews has no jobs or hand-overs, and the two finishes are the same.

**Refusals**

- A project with a mistake that "Writing a project" lists is refused, and the mistake that's named is really
  there. Any other project is accepted, unless no schedule fits in its calendars.
- No call of the library panics or runs forever, including the report, apart from a caller's own mistakes.
  `stet add` warns of 1 guard that could panic and 4 loops that may not end, because it doesn't use the claims.
  `stet prove` does, and rules those out.

**Where the proofs stop**

- They don't say that hurrying a task in the chain, or one that controls the finish, would help. If a crane's
  calendar only begins in June, every link to its first lift counts as holding it, however early the other
  work ends.
- They don't limit time or memory.
- They take the claims of Stet's own libraries as given, including one that Stet doesn't prove: that a sort
  only asks for the keys of its list's items.

The claims are in src/schedule.stet, src/schedule/ and src/what_if.stet, and their words are defined in
src/rules.stet, src/staffing.stet and src/refusals.stet.

## What's only tested

The tests draw small projects that run through midnights, weekends and overlapping exceptions, with and
without crews and a delay. As a check on the claims themselves, the library's answers are compared with those
of a slow model that shares no code with it. To settle ties for a team, the model takes the library's latest
finishes without crews, which it checks separately. These have tests and no proof:

- The choice of which task goes next and which team gets it is compared with the model, which tries every ready
  task at each turn. Adding links that are already satisfied has to change nothing. Telling whether two tasks
  have the same team is also only tested.
- Each date, amount, reason and conflict in a drawn project's report is read back and compared with the
  schedule, which also tests `schedule.time_of` and `conflict.point`. The calendar that a reason names, for a
  lead or for a wait, is compared with the model's.
- Examples test the reading of times and JSON, that `mon` to `sun` stand for the right days, the command's
  options and exit codes, and that the libraries which read its input don't panic. They also test a delay's
  first line, the wording of each refusal, which task is named when a calendar runs out, and this page's first
  project with its reports.
- A project of 200,000 tasks is scheduled and reported in good time, even if they all control the finish or all
  want the same crew, and after a delay.

## Fine points

[NOTES.md](NOTES.md) has the rules that must always hold, and some rarer cases.

### Calendars, links and dates

- Where exceptions overlap, the one that's listed later applies, even over a day off. An exception's shift with
  no `days` works on all seven, including days that are usually off.
- A shift can't pass midnight. Write a night shift as two: `22:00-24:00` on its days, and `00:00-06:00` on the
  days after them. A day off only removes the part that's on its own date.
- A lead that names no calendar allows no more than its minutes in either task's working time. A reason or a
  conflict names the calendar that lets go later, or that of `to` if they tie.
- If a task's calendar stopped work earlier on the date of its `finish_on`, and hasn't worked since, any finish
  from that stop up to the given time meets the date, even a recorded one. The task is only held until the
  stop, so `2027-03-05 24:00` means as Friday's work ends. Midnight belongs to the date that it ends. None of
  this applies to a milestone.
- Where slipping would cause a conflict, or miss a date by more, before it moved the finish, a task's row also
  says how soon. That's its safe slack, and its latest dates stop there. A link that's already broken doesn't
  stop them.

### Chains and reasons

A cause *holds* a task if it alone would keep that task from being any earlier. It *lets go* at the first time
that it allows. If 24 hours or more then pass on the clock before the start or the finish that it limits, the
reason ends `, and then has to wait for its calendar (crane)`, with the task's own calendar. After a fixed
date, any wait at all gets those words.

If paint ends on Friday and concrete on Saturday, both hold the walls until Monday. A chain follows one cause of
each task, so it shows the concrete, which lets go last. The report then goes on:

```text
Also controlling the finish:
  paint  2027-03-05 08:00 to 2027-03-05 17:00  holds up walls
```

A task *controls the finish* if it's unfinished and finishes last, or if it has a link that holds a task which
controls the finish. A link from a start or a finish that has already happened doesn't count, and slack plays
no part. Each such task that isn't in the chain gets a row, in the order of the project's tasks. The row names
the first controlling task that it holds up, or else says `also finishes last`. With no rows, there's no heading.

### How crews get their work

Tasks are placed one by one, each as early as it can be. A task is ready once all the tasks that link to it are
placed. A link from a start or a finish that has already happened still has to be met, with its lag, but
doesn't keep a task from being ready. A ready task that takes no team is placed at once. Otherwise the next is
the ready task, of any crew, that could start soonest on its crew's first team to be free. So no team waits for
a priority. Ties go, in order, to:

1. a task that has started
2. the higher `priority`
3. the earlier latest finish, in the same project without crews
4. the task that's listed first.

The task goes after that team's other work. An unused team is free first, and the lowest number settles a tie
between teams. In the report, a crew of one team gets no number.

A team's *hand-over* from one task to its next acts as a finish-to-start link with no lag, but it's never a
conflict or part of a refused loop. In a chain it reads `can't start until its crew (plumbers) finishes bath`.
A task that has started can be in a chain twice, for its recorded start and for its work. A task's *wait* is
its working time from when it could start but for its own hand-over, with every other task where it is, to its
start.

### Delays

A delay counts from the task's earliest start in the report without it. If the task has started, it holds back
the work that's left. It counts in every part of the report, and may cause conflicts.

Teams keep their order even if they then stand idle, so the slack that you were shown stays true. To have the
work given out afresh, put a `start_not_before` date in the project instead.

Besides a delay that `WhatIf.of` refuses, the command refuses either option without the other or given twice,
and an amount that isn't a whole number of 1 or more. Each has exit code 2 and no report.

### Speed

A million tasks with two million links take about 4 seconds and 1.1 GB, or about three times as long if they
all have crews. Asking about a delay adds about a third to the time. Exceptions that all overlap take time by
the square of their number: 10,000 take about 0.1 seconds, and 80,000 take 8.
