# Project dates across calendars

A library, with a small command, that schedules dependent tasks which each follow their own working
calendar. It gives each task's earliest and latest dates and its slack, shows the chain that controls
the finish and whatever ties with it, and explains any fixed date or link that can't be kept. It can also
give each crew one job at a time, and show the plan that would follow a delay.

## The command

    stet build
    tmp/main examples/bathroom.json

```text
Finish: 2027-03-11 17:00

Task      Earliest start    Earliest finish   Latest start      Latest finish     Slack
strip     2027-03-01 08:00  2027-03-01 17:00  2027-03-01 08:00  2027-03-01 17:00     0h  finished
pipes     2027-03-03 07:00  2027-03-04 17:00  2027-03-03 07:00  2027-03-04 17:00     0h  the last 20h of a task that started 2027-03-02 07:00
ceiling   2027-03-03 08:00  2027-03-03 17:00  2027-03-05 08:00  2027-03-05 17:00    16h
concrete  2027-03-04 17:00  2027-03-07 17:00  2027-03-05 08:00  2027-03-08 08:00    15h
walls     2027-03-08 08:00  2027-03-10 17:00  2027-03-08 08:00  2027-03-10 17:00     0h
fittings  2027-03-11 07:00  2027-03-11 17:00  2027-03-11 07:00  2027-03-11 17:00     0h
handover  2027-03-11 17:00  2027-03-11 17:00  2027-03-11 17:00  2027-03-11 17:00     0h

The chain that controls the finish:
  pipes     2027-03-03 07:00 to 2027-03-04 17:00  can't resume before the status date
  concrete  2027-03-04 17:00 to 2027-03-07 17:00  can't start until pipes finishes
  walls     2027-03-08 08:00 to 2027-03-10 17:00  can't start until concrete finishes
  fittings  2027-03-11 07:00 to 2027-03-11 17:00  can't start until 12h (always) after walls finishes
  handover  2027-03-11 17:00 to 2027-03-11 17:00  can't start until fittings finishes

Conflict: walls must finish by 2027-03-09 17:00, but its finish is 2027-03-10 17:00.
  (the chain begins as above)
  concrete  2027-03-04 17:00 to 2027-03-07 17:00  can't start until pipes finishes
  walls     2027-03-08 08:00 to 2027-03-10 17:00  can't start until concrete finishes
```

The concrete controls the finish and still has slack, because it cures while the painters are away
for the weekend. Slack is in hours of the task's own calendar. Where slipping would first cause a
conflict or miss a date by more, the row also says how soon, and the latest dates stop there. A link
that's already broken doesn't stop them.

If 24 hours or more pass on the clock between a cause letting go and the start or the finish that it
limits, the reason ends `, and then has to wait for its calendar (crane)`, with the task's own calendar. A
link lets go at the first time that it allows. After a fixed date, any wait at all gets those words.

A chain follows one cause of each task, so any other task that controls the finish is listed after it.
If paint ends on Friday and concrete on Saturday, both hold the walls until Monday. The chain shows the
concrete, and the report goes on:

```text
Also controlling the finish:
  paint  2027-03-05 08:00 to 2027-03-05 17:00  holds up walls
```

A link holds a task if it alone would keep that task from being any earlier. A task controls the finish
if it's unfinished and finishes last, or if it has a link that holds a task which controls the finish.
A link from a start or a finish that has already happened doesn't count, and slack plays no part. The
rows are in the order of the project's tasks. Each names the first controlling task that it holds up,
or else says `also finishes last`. With no rows, there's no heading.

With no file, the command reads standard input. It exits with 0 if all is well, 1 if the schedule has
conflicts, 2 if the project can't be read or scheduled, and 3 if the output can't be written. A
million tasks with two million links take about 4 seconds and 1.1 GB, or about three times as long if
they all have crews. Asking about a delay adds about a third to the time.

## What a delay would do

    tmp/main examples/bathroom.json --delay concrete --by 900

```text
What if concrete slips 15h? Without that, the finish is 2027-03-11 17:00.
Finish: 2027-03-11 17:00
...
The chain that controls the finish:
  concrete  2027-03-05 08:00 to 2027-03-08 08:00  is delayed by 15h
  walls     2027-03-08 08:00 to 2027-03-10 17:00  can't start until concrete finishes
...
```

The task can't start until that many of its own working minutes have passed since its earliest start in
the report without the delay. If it has started, that holds back the work that it has left. After the
first line come the usual report and exit code, for the project with that delay. The new limit counts in
every part of it, including the task's wait and the `With no limit on crews` line. It's never a conflict
itself, though it may cause some.

Each team keeps its tasks and their order, even if it then stands idle, so the slack that you were shown
stays true. To have the work given out afresh, put a `start_not_before` date in the project instead.

These are refused with exit code 2 and no report: either option without the other or given twice, an
amount that isn't a whole number of 1 or more, a task that's unknown or has finished, and a delay that
doesn't fit in the calendars.

## A project

[examples/bathroom.json](examples/bathroom.json) shows the format. Times are on the site's clock, as
in `2027-03-01 08:00`, in the years 1 to 9999. Amounts are whole working minutes. A `?` marks a field
that can be left out.

| In | Fields |
|-|-|
| the project | `start`, `status_date?`, `calendars`, `crews?`, `tasks`, `links?`, `fixed_dates?` |
| a calendar | `name`, `shifts`, `exceptions?` |
| a shift | `days?` (`mon` to `sun`, all seven if left out), `hours` (such as `["08:00-12:00"]`) |
| an exception | `from` (a date), `through?` (its last date), `shifts?` (none makes them days off) |
| a crew | `name`, `teams?` (1 or more, and 1 if left out) |
| a task | `name`, `calendar`, `minutes`, `progress?`, `crew?`, `priority?` (0 or more, and 0 if left out) |
| progress | `state`: `not_started`; `started`, with `start` and `minutes_done`; or `finished`, with `start` and `finish` |
| a link | `from`, `to`, `kind?`, `lag?`, `calendar?` |
| a fixed date | `task`, `rule`, `at` |

- An exception's shifts replace the regular ones on its dates. Where exceptions overlap, the one
  that's listed later applies. Write a night shift as two shifts: `22:00-24:00` on its days, and
  `00:00-06:00` on the days after them.
- A task works without a break, apart from its calendar's. One of 0 minutes is a milestone, which may
  fall outside working hours.
- Progress needs a `status_date`, and no work is planned before that. The dates of a task that has
  started are those of the work that it has left.
- A link's `kind` is `finish_to_start` (the default), `start_to_start`, `finish_to_finish` or
  `start_to_finish`. Its `lag` is counted in its `calendar`, or else in that of `to`. A negative lag is a
  lead, and allows an overlap. If it names no calendar, it has to hold in those of both tasks. A reason or
  a conflict then names the one that lets go later, or that of `to` if they tie.
- A `rule` is `start_not_before`, `start_on`, `start_by`, `finish_not_before`, `finish_on` or
  `finish_by`.
- If a task's calendar stopped work earlier on the date of its `finish_on`, and hasn't worked since, any
  finish from that stop up to the given time meets the date, even a recorded one. The task is only held
  until the stop, so `2027-03-05 24:00` means as Friday's work ends. Midnight belongs to the date that it
  ends. None of this applies to a milestone.

NOTES.md has the choices that were made where SPEC.md is silent.

## Crews

A task with a `crew` takes one of that crew's teams for all the work that it has left. Milestones and
finished tasks take none. All of a crew's tasks have to be on the same calendar.

Tasks are placed one by one, each as early as it can be. A task is ready once all the tasks that link
to it are placed. A link from a start or a finish that has already happened still holds, with its lag, but
doesn't keep a task from being ready. A ready task that takes no team is placed at once. Otherwise the next
is the ready task, of any crew, that could start soonest on its crew's first team to be free. Ties go, in
order, to:

1. a task that has started
2. the higher `priority`
3. the earlier latest finish, in the same project without crews
4. the task that's listed first.

It goes after that team's other work. An unused team is free first, and the lowest number settles a tie
between teams.

**This isn't always the best order.** Another may finish sooner, meet a date that this one misses, or fit
a calendar that this one runs out of, and the library doesn't search for it. You can change the order
in two ways:

- Give a task a higher priority. It then goes before the others that could start at the same time,
  unless they've started and it hasn't. No team waits for it, so one that can start sooner still goes
  first.
- Link it to the task that should wait. A task is placed after those that link to it, unless the link is
  from what has already happened. A finish-to-start link makes it wait even if that leaves a team idle.

**A project doesn't remember its order.** The work is given out afresh on every run, so recording progress
can change a crew's order and move the finish, even if the work went exactly to plan. So can writing in a
slip that's within a task's slack. To keep the order, link each team's tasks in turn, finish to start. Such
a link is like any other, so it's a conflict if its task started too soon, and a loop is refused.

Within one schedule, each team keeps its tasks in their order. Its hand-over from one to the next acts as
a finish-to-start link with no lag, in the dates, slack, delays, chains and "Also controlling the
finish". But it's never a conflict or part of a refused loop, and if anything else lets go of a task at
the same time, the chain shows that. In a chain it reads
`can't start until its crew (plumbers) finishes bath`. A task that has started can be in a chain twice,
for its recorded start and for its work.

If the project would finish sooner without crews, the report's second line says when, as in
`With no limit on crews: 2027-03-02 17:00`. Each team's earliest dates come just before any conflicts:

```text
Crews:
  plumbers 1  2027-03-01 07:00 to 2027-03-02 17:00  bath
  plumbers 1  2027-03-03 07:00 to 2027-03-04 17:00  boiler   waits 20h
  plumbers 2  2027-03-01 07:00 to 2027-03-02 17:00  kitchen
```

A wait is the task's working time from when it could start but for its own hand-over, with every other
task where it is, to its start. A crew of one team gets no number.

## The library

Add this folder to a program with `stet add DIR me/dates`, and write `import me/dates`.
[dates.stet](dates.stet) lists the public names, and [examples/what_if.stet](examples/what_if.stet) is
a whole program. The library reaches no files, clock or network.

| Call | Gives |
|-|-|
| `Schedule.of(project)` | `finish`, `finish_without_crews`, `conflicts`, and `tasks` with `earliest`, `latest`, `slack` and `safe_slack`. Or it fails with a `Problem` |
| `schedule.controlling_chain()` | the steps that lead to the finish, each with its cause. A hand-over is a `:link(edge)` whose `edge.link` is none, and `cause.is_hand_over()` tests for one |
| `schedule.also_controlling()` | the other tasks that control the finish, each with its `task` and the one that it `holds_up`, if any, as indexes |
| `schedule.jobs()` | each team's tasks in order, by crew and then team, each with its `task` and `crew` as indexes, its `team` from 1, and its `wait` |
| `schedule.chain_to(conflict.point())` | the steps that lead to a conflict |
| `schedule.lag_calendar(edge)` | the calendar that a reason or a conflict names for a link's lag, as an index |
| `schedule.finish_if_delayed(task, minutes)` | the finish if one task, given by its index, slips |
| `WhatIf.of(schedule, name, minutes)` | the whole `schedule` that follows if the named task slips, and `finish_without_delay`. That task's cause is then a `:delay(delay)`. Or it fails with a `DelayProblem` |
| `report_text(schedule)` | what the command prints |
| `what_if_text(what_if)` | what it prints with `--delay` and `--by` |

## What's proved

These hold for every `Project`, however it was made, and for the plan that follows a delay. Where there
are crews, they're about schedules in which each team keeps the order that it was given. A hand-over then
counts as a link, except in conflicts and loops.

Dates:

- A calendar works exactly the minutes of its shifts and exceptions, on their real dates. Only the very
  last minute of 9999 is never worked.
- In both the earliest and the latest dates, each unfinished task gets exactly the working minutes that it
  has left, and none before the project's start or the status date. A finished task keeps its recorded
  dates.
- The conflicts are exactly the links and fixed dates that the earliest dates don't meet. A link can only
  fail at a start or a finish that has already happened.
- A `finish_on` is met from the stop that's described under "A project", and only holds its task until then.
- A lead that names no calendar is a conflict, or allows no more than its minutes in either task's
  working time.
- No task could be earlier than its earliest dates without breaking a link, or coming before a fixed date
  or a delay allows.
- Working to the latest dates doesn't move the finish, add a conflict or miss a date by more. No task
  could be later without doing one of those. Safe slack is the working time from a task's earliest start
  to its latest.

Delays:

- Delaying one task by no more than its slack never moves the finish. Delaying an unfinished one by
  more moves it, or runs out of calendar.
- `finish_if_delayed` gives the soonest finish that's still possible, and only fails if no schedule with
  that delay fits in the calendars. A finished task can't slip.
- With `WhatIf.of`, the named task starts later by at least the minutes that were asked for, and still
  gets all of its own. No task is earlier than before, or later than it has to be, and each team keeps its
  tasks and their order. `finish_without_delay` is the old finish.
- The delay is never a conflict itself. It counts in the waits and in `finish_without_crews`.
- `WhatIf.of` only refuses a delay if the task is unknown, the task has finished, or no schedule with
  that delay fits in the calendars. The refusal says which.

Chains:

- Each step of a chain has already happened, or its cause alone would keep it from being earlier. If
  several things would, as when they all end during one weekend, its cause is the last to let go. A
  hand-over loses a tie.
- Each step but the first is linked to the one before, and the controlling chain ends at the finish.
- `also_controlling` gives exactly the tasks that control the finish and aren't in the chain, once each
  and in the project's order. None of them has finished. Each names the first controlling task that it
  holds up, or else finishes last.
- The task that one of those holds up can't be any earlier unless that one is, however fast all the other
  work is done.

Crews:

- `jobs` has exactly the tasks with a crew and work left, once each, on a team that their crew has. Each
  wait is as described under "Crews".
- There's a hand-over from each of a team's tasks to its next, and no other. No team is on two tasks at
  once, in the earliest dates or in the latest. Telling whether two tasks have the same team is only tested.
- `finish_without_crews` is the soonest finish with no limit on crews, and is never after the finish. A
  project without crews has no jobs or hand-overs, and the two finishes are the same.

Refusals:

- A project is refused if it has a repeated or unknown name, a crew whose tasks aren't on one calendar,
  a loop of links, or impossible progress. That's progress which has no status date, is after that date,
  finishes before it starts, or leaves a started task no minutes. The mistake that's named is really there.
- Any other project is accepted, unless no schedule fits in its calendars.
- No call of the library panics or runs forever, including the report, apart from the caller's mistakes
  under "What's checked at run time".

The proofs stop here:

- They don't cover another order of a crew's work. If you write progress or a slip into the project and run
  it again, the work is given out afresh. The finish can then move, even if the work went to plan or the
  slip was within the task's slack.
- They don't say that hurrying a task in the chain, or one that controls the finish, would help. If a
  crane's calendar only begins in June, every link to its first lift counts as holding it, however early
  the other work ends.
- They begin with a `Project` and end with a `Schedule`, so they don't say that text is read or printed
  correctly.
- They don't limit time or memory. Exceptions that all overlap take time by the square of their
  number: 10,000 take about 0.1 seconds, and 80,000 take 8.
- They take the claims of Stet's own libraries as given, including one that Stet doesn't prove: that a
  sort only asks for the keys of its list's items.

The claims are in src/schedule.stet and src/what_if.stet, and their words are defined in src/rules.stet,
src/staffing.stet and src/refusals.stet. `stet add` warns of 1 guard that could panic and 4 loops that may
not end, because it doesn't use the claims. `stet prove` does, and rules those out.

## What's checked at run time

A caller's own mistake panics: passing the index of a task or a calendar that the schedule doesn't have,
or a value that its type rules out, such as a negative delay, one of 0 for `WhatIf.of`, or `Hours` that
end before they begin.

## What's only tested

- Which task goes next, and which team gets it. On generated projects, that's compared with a model that
  tries every ready task at each turn, and adding links that are already satisfied has to change nothing.
- That `mon` to `sun` in a shift stand for the right days of the week.
- The printed report. On generated projects, each date, amount, reason and conflict in it is read back
  and compared with the schedule. That includes the rows under "Also controlling the finish"
  and "Crews", `schedule.time_of` and `conflict.point`. A delay's first line is tested on examples.
- Which calendar is named for a lead, and when a reason says that a task has to wait for its own. On
  generated projects, both are compared with the model.
- Which task is named when a calendar runs out, and the wording of each refusal.
- Reading times and JSON, the command's options and exit codes, and that the libraries which read its
  input don't panic.
- That a project of 200,000 tasks is scheduled and reported in good time, even if they all control the
  finish or all want the same crew, and after a delay.

As a check on the claims themselves, generated projects are also compared with a slow model that shares
no code with the library. They run through midnights, weekends and overlapping exceptions, with and
without crews and a delay. To settle ties for a team, it takes the library's latest finishes without
crews, which it checks separately.
