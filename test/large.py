#!/usr/bin/env python3
"""Runs the built command, $PROGRAM, on projects far larger than any real one."""
import datetime
import json
import os
import subprocess

COUNT = 200_000
START = datetime.datetime(2027, 3, 1, 8, 0)  # A Monday.


def run(project, *options):
    done = subprocess.run(
        [os.environ["PROGRAM"], *options], input=json.dumps(project), text=True, capture_output=True, timeout=50
    )
    return done.returncode, done.stdout, done.stderr


# One chain of eight-hour tasks, listed backward, each of which misses a date. The crew takes every
# Friday off by an exception, so it does four tasks a week.
fridays = [START.date() + datetime.timedelta(weeks=week, days=4) for week in range(COUNT // 4)]
project = {
    "start": f"{START:%F %R}",
    "calendars": [{
        "name": "crew",
        "shifts": [{"days": ["mon", "tue", "wed", "thu", "fri"], "hours": ["08:00-16:00"]}],
        "exceptions": [{"from": str(friday)} for friday in fridays],
    }],
    "tasks": [{"name": f"t{n}", "calendar": "crew", "minutes": 480} for n in reversed(range(COUNT))],
    "links": [{"from": f"t{n - 1}", "to": f"t{n}"} for n in reversed(range(1, COUNT))],
    "fixed_dates": [{"task": f"t{n}", "rule": "finish_by", "at": f"{START:%F %R}"} for n in range(COUNT)],
}

code, out, err = run(project)
finish = START + datetime.timedelta(weeks=COUNT // 4 - 1, days=3, hours=8)
assert (code, err) == (1, ""), (code, err)
assert out.startswith(f"Finish: {finish:%F %R}\n"), out[:100]
assert out.count(" 0h\n") == COUNT
assert out.count("\nConflict: ") == COUNT
assert out.count("\n") < 8 * COUNT, "an explanation repeats the whole chain"

# A day's delay to the first task is handed down the whole chain, and over the last weekend.
code, out, err = run(project, "--delay", "t0", "--by", "480")
assert (code, err) == (1, ""), (code, err)
assert out.startswith(
    f"What if t0 slips 8h? Without that, the finish is {finish:%F %R}.\n"
    f"Finish: {finish + datetime.timedelta(days=4):%F %R}\n"
), out[:200]
assert out.count("\nConflict: ") == COUNT

# Closing the chain makes a loop of every task.
project["links"].append({"from": f"t{COUNT - 1}", "to": "t0"})
code, out, err = run(project)
assert (code, out) == (2, ""), code
assert err.startswith("dates: the links form a loop: "), err[:100]

# Pairs of tasks, each of which waits for both of the pair before, so that every pair doubles the paths
# to the finish. The chain has one of each pair, and the other is listed after it.
PAIRS = COUNT // 2
project = {
    "start": f"{START:%F %R}",
    "calendars": [{"name": "always", "shifts": [{"hours": ["00:00-24:00"]}]}],
    "tasks": [{"name": f"{x}{n}", "calendar": "always", "minutes": 1} for n in range(PAIRS) for x in "ab"],
    "links": [{"from": f"{x}{n - 1}", "to": f"{y}{n}"} for n in range(1, PAIRS) for x in "ab" for y in "ab"],
}

code, out, err = run(project)
assert (code, err) == (0, ""), (code, err)
chain, others = [part.splitlines() for part in out.split("\n\n")[2:]]
assert (chain[0], others[0]) == ("The chain that controls the finish:", "Also controlling the finish:")
assert len(chain) == len(others) == 1 + PAIRS
assert len({row.split()[0] for row in chain[1:] + others[1:]}) == COUNT
assert all(others[n].endswith(f"  holds up a{n}") for n in range(1, PAIRS))
assert others[PAIRS].endswith("  also finishes last")

# Tasks of one minute that all want a team at once, from one crew or from many.
for crews, teams in [(1, 1), (1, 1000), (1, 10**9), (COUNT // 2, 1)]:
    project["crews"] = [{"name": f"c{n}", "teams": teams} for n in range(crews)]
    project["tasks"] = [
        {"name": f"t{n}", "calendar": "always", "minutes": 1, "crew": f"c{n % crews}"} for n in range(COUNT)
    ]
    project["links"] = []

    code, out, err = run(project)
    finish = START + datetime.timedelta(minutes=max(COUNT // (crews * teams), 1))
    assert (code, err) == (0, ""), (code, err)
    assert out.startswith(f"Finish: {finish:%F %R}\n"), out[:100]
    rows = out.split("\nCrews:\n")[1].splitlines()
    assert len(rows) == COUNT
    assert sum("waits" not in row for row in rows) == min(crews * teams, COUNT)

    # The first task's team keeps its order, so all of its work waits.
    code, out, err = run(project, "--delay", "t0", "--by", "5")
    assert (code, err) == (0, ""), (code, err)
    assert out.split("\n", 2)[1] == f"Finish: {finish + datetime.timedelta(minutes=5):%F %R}", out[:200]

# Each crew has a started task that's due at the end of Tuesday, and a task with a lead from its start.
# That one goes first, so every hand-over leads back along a link.
project["status_date"] = f"{START:%F %R}"
project["calendars"].append({"name": "days", "shifts": [{"hours": ["08:00-16:00"]}]})
project["crews"] = [{"name": f"c{n}"} for n in range(PAIRS)]
begun = {"state": "started", "start": f"{START:%F %R}", "minutes_done": 0}
project["tasks"] = [
    {"name": f"{x}{n}", "calendar": "days", "minutes": 60, "crew": f"c{n}", "progress": progress}
    for n in range(PAIRS)
    for x, progress in [("a", begun), ("b", {"state": "not_started"})]
]
project["links"] = [{"from": f"a{n}", "to": f"b{n}", "kind": "start_to_start", "lag": -5} for n in range(PAIRS)]
project["fixed_dates"] = [{"task": f"a{n}", "rule": "finish_on", "at": "2027-03-02 24:00"} for n in range(PAIRS)]

code, out, err = run(project)
assert (code, err) == (0, ""), (code, err)
assert out.startswith("Finish: 2027-03-02 16:00\n"), out[:100]
assert out.split("\nCrews:\n")[1].count("2027-03-01 08:00 to 2027-03-01 09:00  b") == PAIRS
