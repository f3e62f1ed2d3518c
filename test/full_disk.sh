#!/bin/sh
# Runs the built command, $PROGRAM, with a full disk for its output. The project has a conflict, but
# the lost report decides the exit code.
if [ ! -w /dev/full ]; then
  echo "this system has no /dev/full" > "$SKIP_FILE"
  exit 0
fi

complaint=$("$PROGRAM" 2>&1 > /dev/full <<'END'
{
  "start": "2027-03-01 07:00",
  "calendars": [{"name": "always", "shifts": [{"hours": ["00:00-24:00"]}]}],
  "tasks": [{"name": "a", "calendar": "always", "minutes": 60}],
  "fixed_dates": [{"task": "a", "rule": "finish_by", "at": "2027-03-01 07:00"}]
}
END
)

result="$? $complaint"
case "$result" in
  "3 dates: the output is incomplete: "*) ;;
  *) echo "$result"; exit 1 ;;
esac
