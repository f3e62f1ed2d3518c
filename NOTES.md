# Notes

## Open questions
None.

## Rules that must always hold
Where a project has crews, these are about the schedules in which each team keeps its order.

1. Each task gets exactly its duration, in its own working minutes.
2. Every link holds in the schedule, or I'm told that it doesn't.
3. Every fixed date is met, or I'm told that it isn't, and why.
4. If I delay one task by no more than its slack, the finish doesn't move. A minute more moves it.
5. No task could be any earlier than its earliest dates.
6. What has already happened isn't moved, and no work that's left is planned in the past.
7. The chain that I'm shown really controls the finish: each step is held by the one before it,
   and by nothing that lets go later.
8. Working to the latest dates doesn't move the finish, add a conflict or miss a date by more. No task
   could be later than them without doing one of those.
9. If I ask what a delay would do, I get the soonest finish that's still possible.
10. A project is only refused for a mistake that's really in it, or because no schedule fits in its
    calendars. Another order of a crew's work might have fitted.
11. The report says what the schedule does.
12. Every task that controls the finish is shown, either in the chain or once under "Also controlling
    the finish".
13. Every task under that heading really controls the finish, and its row is true.
14. No team is on two tasks at once, in the earliest dates, in the latest, or after a delay.
15. Each task that has a crew and work left gets one of that crew's teams, for all of that work.
16. A hand-over is never a conflict or part of a refused loop.
17. Crews change nothing for a project that has none.
18. A task that I delay starts later by at least the minutes that I asked for, and still gets all of its
    own.
19. A delay's limit on its task's start counts in every part of the report, but is never a conflict
    itself.
20. If I don't ask for a delay, none is in any answer.
21. A lead that names no calendar never allows more than its minutes in either task's working time.

## Other rules
- A link wins over a fixed date: the link holds, and the date is reported as missed.
- Slack is measured to the finish, so a fixed date doesn't limit it. The latest dates do keep fixed
  dates, and the safe slack up to them is given beside it where it's less.
- Every loop of links is refused, even if leads or overlaps would let all of its links hold. So a
  scaffold's hire can't be linked both to start before the painting starts and to finish after it
  finishes. Putting it up and taking it down have to be two tasks.
- More minutes may be done than have passed, since that's how to say that work is ahead of plan.
- Clock changes don't count. Every day has 1,440 minutes on the site's clock, so work that runs through
  the night when the clocks change is an hour shorter or longer in real time.
- A finished task keeps its recorded dates, even if they don't match its duration or its calendar.
  Minutes done aren't compared with the calendar either, since people work overtime.
- A link or a fixed date on the start of a task that has started also holds back the rest of its work.
- A started task has to have some minutes left.
- If a project has several mistakes, or several loops, the refusal names one of them.
- If several things hold a task and let go at the same time, the chain shows one of them, and never
  a hand-over. If several tasks finish last, it leads to the one that's listed last.
- A started task that's in the chain only for its recorded start still counts as in the chain. It gets
  no row under "Also controlling the finish", even if the work that it has left controls the finish.
- A task that has the very first working minute of its calendar can't be earlier whatever its links say,
  so every link to it counts as holding it.
- A crew's milestones and finished tasks take no team, but have to be on its calendar like the rest.
- A crew with no tasks is allowed, and so is a priority on a task with no crew. Neither does anything.
- The latest finish that settles a tie for a team is the one that the report would show without crews,
  so a deadline counts where it makes that earlier.
- Progress doesn't say which team began a task, so any team of its crew may resume it. Recorded dates
  aren't compared with the number of teams.
- In the plan that follows a delay, each team keeps its tasks and their order, even if it then stands
  idle. Giving out the work again could move the finish within a task's slack, against rule 4. So that
  plan can differ from the one that comes of writing the same limit into the project as a fixed date.
- A delayed milestone falls just as the last minute of its delay ends, even at the end of a working day.
