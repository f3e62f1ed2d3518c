# Reviews

## 2027-01-07, after `--delay` and `--by`

**No bug found.**

### What was tried
- 10,000 drawn projects of up to nine tasks, against a new model written in Python. They mixed
  exceptions, progress, every kind of link and fixed date, leads, milestones, crews and many ties, in years
  from 1 to 9999. One task of each was also delayed by its slack, by a minute more and by a drawn amount.
  Every line of every report agreed, and so did the exit codes.
- Odd options and amounts, and odd names: dashes, line breaks, escapes, Hebrew, and none at all. Misspelled,
  repeated, doubled and cut-off JSON, the first and last minutes of time, a full disk, and the report as input.
- A caller of the library. `what_if_text` gave the command's text, `WhatIf.of` agreed with
  `finish_if_delayed` for every unfinished task of the example up to 50h, and a delay on top of a delay worked.
- 200,000 broken links, missed dates, calendars or copies of one link each took under 2 seconds. A million
  tasks took 2 seconds, or 8 with crews and a delay. 80,000 overlapping exceptions took 11.

### For the owner to decide
Each of these follows a rule in README.md or NOTES.md, but could hurt a manager. The calendars are those of
examples/bathroom.json, the project starts on 2027-03-01 at 07:00, and dates are in March unless given.

1. **With crews, a slip within the slack can move the finish once it's written into the project.** One team
   has bath (plumbers, 60) and kitchen (plumbers, 1200). Tiles (painters, 1440) waits for bath, and roof
   (painters, 1920) for nothing. Bath has 10h of slack, and `--delay bath --by 1` keeps the finish on the
   4th. But with `start_not_before` 07:01 on bath, kitchen takes the team and the finish is the 5th. A
   project can't record the order that the teams were given. Should it?
2. **The report can hide a delayed task that now finishes last.** The status date is the 2nd at 07:00. A
   (plumbers, 1200) started on the 1st at 07:00 and has 600 done. B (plumbers, 600) has a start-to-start
   link from it with a lag of 1200. After `--delay a --by 600` both finish last, but a's only reason is `its
   start was recorded as 2027-03-01 07:00`. Nothing says `is delayed by 10h` or `also finishes last`, so
   hurrying b alone looks enough, and gains nothing. Should such a task get a row for the work it has left?
3. **The chain can blame work that ended months before.** A crane's calendar works only on June 8th, and its
   lift waits for a (always, 60) and b (always, 120). The chain says that lift `can't start until b
   finishes`, and a `holds up lift`. Both end on March 1st, with over 2,300h of slack, and nothing mentions
   the crane's calendar. Should the reason name it?
4. **A team can stand idle for weeks because of a link that's already satisfied.** The status date is the
   2nd at 07:00. Boiler (plumbers, 1200) started on the 1st, has 600 done, and can't finish before April 5th
   at 17:00. Bath (600, same team) has a start-to-start link from it. Bath could run on the 2nd, but is put
   on April 6th, and misses its `finish_by` of the 10th. A link through a finished task does the same.
   Should a link from something that has happened still settle a crew's order?
5. **A second delay silently replaces the first.** `--delay walls --by 5 --delay ceiling --by 6` gives a
   finish of the 11th, though the delay to walls alone makes it the 15th. Only the first line shows that
   walls was dropped. Should that be refused?
6. **A day off only removes the part of a night shift that's on that date.** With `22:00-24:00` on Monday,
   `00:00-06:00` on Tuesday and Monday off, six hours of Monday night's shift are still planned. Should a
   shift be able to pass midnight?
