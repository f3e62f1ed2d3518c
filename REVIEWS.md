# Reviews

## 2027-01-07, after `--delay` and `--by`

**No bug found.**

### What was tried
- 10,000 drawn projects of up to nine tasks, against a new model written in Python. They mixed
  exceptions, progress, every kind of link and fixed date, leads, milestones, crews and many ties, in years
  from 1 to 9999. One task of each was also delayed by its slack, by a minute more and by a drawn amount.
  Every line of every report agreed, and so did the exit codes.
- Odd options and amounts, and odd names: dashes, line breaks, escapes, Hebrew, and none at all. Misspelled,
  repeated, doubled and cut-off JSON, the first and last minutes of time, a full disk, and the report as input.
- A caller of the library. `what_if_text` gave the command's text, `WhatIf.of` agreed with
  `finish_if_delayed` for every unfinished task of the example up to 50h, and a delay on top of a delay worked.
- 200,000 broken links, missed dates, calendars or copies of one link each took under 2 seconds. A million
  tasks took 2 seconds, or 8 with crews and a delay. 80,000 overlapping exceptions took 11.

### For the owner to decide
Each of these follows a rule in README.md or NOTES.md, but could hurt a manager. The calendars are those of
examples/bathroom.json, the project starts on 2027-03-01 at 07:00, and dates are in March unless given.

1. **With crews, a slip within the slack can move the finish once it's written into the project.** One team
   has bath (plumbers, 60) and kitchen (plumbers, 1200). Tiles (painters, 1440) waits for bath, and roof
   (painters, 1920) for nothing. Bath has 10h of slack, and `--delay bath --by 1` keeps the finish on the
   4th. But with `start_not_before` 07:01 on bath, kitchen takes the team and the finish is the 5th. A
   project can't record the order that the teams were given. Should it?
2. **The report can hide a delayed task that now finishes last.** The status date is the 2nd at 07:00. A
   (plumbers, 1200) started on the 1st at 07:00 and has 600 done. B (plumbers, 600) has a start-to-start
   link from it with a lag of 1200. After `--delay a --by 600` both finish last, but a's only reason is `its
   start was recorded as 2027-03-01 07:00`. Nothing says `is delayed by 10h` or `also finishes last`, so
   hurrying b alone looks enough, and gains nothing. Should such a task get a row for the work it has left?
3. **The chain can blame work that ended months before.** A crane's calendar works only on June 8th, and its
   lift waits for a (always, 60) and b (always, 120). The chain says that lift `can't start until b
   finishes`, and a `holds up lift`. Both end on March 1st, with over 2,300h of slack, and nothing mentions
   the crane's calendar. Should the reason name it?
4. **A team can stand idle for weeks because of a link that's already satisfied.** The status date is the
   2nd at 07:00. Boiler (plumbers, 1200) started on the 1st, has 600 done, and can't finish before April 5th
   at 17:00. Bath (600, same team) has a start-to-start link from it. Bath could run on the 2nd, but is put
   on April 6th, and misses its `finish_by` of the 10th. A link through a finished task does the same.
   Should a link from something that has happened still settle a crew's order?
5. **A second delay silently replaces the first.** `--delay walls --by 5 --delay ceiling --by 6` gives a
   finish of the 11th, though the delay to walls alone makes it the 15th. Only the first line shows that
   walls was dropped. Should that be refused?
6. **A day off only removes the part of a night shift that's on that date.** With `22:00-24:00` on Monday,
   `00:00-06:00` on Tuesday and Monday off, six hours of Monday night's shift are still planned. Should a
   shift be able to pass midnight?

## 2027-01-07, a second look

**No bug found.**

### What was tried
- Larger projects than before: 2,000 of 12 to 200 tasks, half of them with up to six crews of up to twelve
  teams. Their earliest dates and each team's order agreed with a new model written in Python. Shuffling
  or repeating links, and shuffling calendars, crews and fixed dates, changed no task's dates or slack.
- Each plan was fed back as progress at a drawn status date. Without crews, working to the earliest or the
  latest dates never moved the finish or added a conflict. For crews, see 7.
- A caller of the library, on 600 drawn projects. Each came back the same from being saved as JSON. For every
  unfinished task, a delay of its slack kept the finish, and one of its safe slack added no conflict. A
  minute more moved the finish, or added to the conflicts.
- About 100 near misses of times, hours, days, exceptions, numbers and progress. Each was refused or read
  rightly. Also a byte order mark, UTF-16, a project inside another, a link, a folder, a pipe that stalls for
  40 seconds, closed input and output, and names in Japanese, Thai, Persian and emoji.
- Other shapes of large input: 200,000 links into and out of one task, 719,400 links among 1,200 tasks,
  200,000 priorities or dated shifts, 2,000 calendars of 300 exceptions, and names of a megabyte. Each took
  about a second or less. 200,000 tasks on a calendar that works every other minute took 15.

### For the owner to decide
These too follow a written rule, but could hurt a manager. The calendars and dates are as above.

7. **With crews, work that goes exactly to plan can move the finish.** One team has bath (plumbers, 2400),
   boiler (plumbers, 1800) and drain (plumbers, 2400). Boiler waits for bath, and cure (always, 2880) for
   drain. The order is bath, drain, boiler, and the finish is the 17th at 17:00. Record bath as finished on
   its planned dates, with a status date of the 8th at 07:00. Boiler now goes before drain, and the finish is
   the 19th at 17:00, though the old plan still works. It's 1 again, but needs no slip, and README.md only
   warns of a slip. Of the 1,000 drawn projects with crews, 4 finished later this way, and 5 sooner. Should a
   project be able to keep its order?
8. **An hour's lead can allow days or weeks of overlap.** Concrete (always, 9240) ends on Sunday the 7th at
   17:00, and walls (painters, 60) follows it with a lag of -60. Walls is done on Friday the 5th at 17:00,
   with two days of curing left. Or frame (painters, 9600) ends on the 29th, and lift (60) follows it with a
   lag of -60, on a crane that only works on the 2nd from 08:00 to 16:00. Lift is put on the 2nd at 15:00, 27
   days before the frame is ready, and the exit code is 0. With no lag, that project is refused. Should a
   lead count in the calendar of `from`, whose work it overlaps?
9. **A missed date's explanation can leave out what would mend it.** The project starts on the 8th at 17:00,
   and paint (painters, 480) must start by the 9th at 17:00. The only reason given is `can't start before
   the project starts`. That's a day before the date, and the painters' day off on the 9th isn't mentioned.
   Or c waits for a and b (all plumbers, 600), and must finish by the 2nd at 12:00, while roof (painters,
   2400) sets the finish. The explanation names a alone, but hurrying a gains nothing, since b ties with it.
   Should a conflict name the calendar, and list ties as the finish does?
10. **A refusal doesn't say that a crew's order caused it.** On the crane of 8, one team has a (180), b (120)
    and c (120). B can't start before the 2nd at 08:30, and c follows b with a lag of 180. The project is
    refused with `a calendar runs out of working time before "c" can finish`, which suggests hiring the crane
    for longer. But b, a, c is done by 15:30, as a link from b to a shows. Should the message say when the
    project would fit without crews?
11. **"Finish on Friday" can push the work to Monday.** Paint (painters, 480) has a `finish_on` of the 5th at
    24:00. It's moved to the 5th at 08:01, so that it ends on the 8th at 08:01, and so does the project. The
    date is reported as missed, but it's missed by more than if paint ended on Friday at 17:00. Should a
    `finish_on` outside working hours mean the last working minute before it?
12. **An exception can add work on days that are meant to be off.** Give the painters short hours from the 1st
    through the 14th, as `{"hours": ["08:00-12:00"]}`. With no `days`, they now work both weekends, so paint
    (1680) ends on Sunday the 7th. Such a range also cancels any holiday inside it that's listed earlier. The
    report shows no weekdays, so neither is easy to notice. Should an exception's days default to the regular
    ones, and the shorter of two exceptions win?

## 2027-01-07, the owner's answers

All twelve questions are settled. The answers to 3, 4, 5, 8, 11 and the calendar of 9 were faults, and are
mended. Those to 1, 2, 6, 7, 10, 12 and the ties of 9 stay as they are, and README.md gives the limit of 1
and 7 under "Crews".
