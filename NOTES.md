# Notes

## Open questions
None.

## Rules that must always hold
Where a project has crews, these are about the schedules in which each team keeps its order.

1. Each task gets exactly its duration, in its own working minutes.
2. Every link and fixed date is met, or I'm told that it isn't, and why. Nothing else is a conflict.
3. A lead that names no calendar never allows more than its minutes in either task's working time.
4. What has already happened isn't moved, and no work that's left is planned in the past.
5. No task could be any earlier than its earliest dates.
6. Working to the latest dates doesn't move the finish, add a conflict or miss a date by more. No task
   could be later than them without doing one of those.
7. If I delay one task by no more than its slack, the finish doesn't move. A minute more moves it.
8. If I ask what a delay would do, the task starts later by at least the minutes that I asked for, and
   that limit counts in every part of the report. I get the soonest finish that's still possible.
9. The chain that I'm shown really controls the finish: each step is held by the one before it, and by
   nothing that lets go later.
10. "Also controlling the finish" has exactly the other tasks that control it, once each, and every row
    there is true.
11. Each task that has a crew and work left gets one of that crew's teams for all of that work, and no team
    is on two tasks at once, in the earliest dates, in the latest, or after a delay.
12. A project is only refused for a mistake that's really in it, so never for a loop through a hand-over, or
    because no schedule fits in its calendars.
13. The report says what the schedule does.

## Other rules
Dates and progress:
- A link wins over a fixed date: the link is met, and the date is reported as missed.
- Clock changes don't count. Every day has 1,440 minutes on the site's clock, so work that runs through
  the night when the clocks change is an hour shorter or longer in real time.
- Progress isn't compared with the calendar, since people work overtime. A finished task's dates needn't
  match its duration, and more minutes may be done than have passed, to say that work is ahead of plan.
- A link or a fixed date on the start of a task that has started also holds back the rest of its work.
- A delayed milestone falls just as the last minute of its delay ends, even at the end of a working day.

Chains and conflicts:
- If several causes let go of a task at the same time, the chain shows the first of these: the project's
  start or the status date, a fixed date, a delay, a link in the order listed, and a hand-over. The status
  date is only named if it's after the start.
- If several tasks finish last, the chain leads to the one that's listed last.
- A started task that's in the chain only for its recorded start still counts as in the chain. It gets no
  row under "Also controlling the finish", even if the work that it has left is delayed or finishes last.
- A conflict's explanation follows one cause of each task, and doesn't list what ties with it.
- Missed dates are reported as they're listed, and then broken links, each before those further along the
  links. A hand-over that leads back to a started task can change the order of the broken links.

Crews:
- A crew's milestones and finished tasks have to be on its calendar like the rest.
- A crew with no tasks is allowed, and so is a priority on a task with no crew. Neither does anything.
- A deadline only counts in a tie for a team where it makes a latest finish without crews earlier.
- Progress doesn't say which team began a task, so any team of its crew may resume it. Recorded dates
  aren't compared with the number of teams.

Refusals:
- If a project has several mistakes, or several loops, the refusal names one of them.
- A loop is refused even if leads or overlaps would let all of its links be met. So a scaffold's hire can't
  be linked both to start before the painting starts and to finish after it finishes. Putting it up and
  taking it down have to be two tasks.
- When a calendar runs out, the refusal doesn't say whether a crew's order was the cause.
