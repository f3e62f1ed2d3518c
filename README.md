# Project dates across calendars

A library, with a small command, that schedules dependent tasks which each follow their own working
calendar. SPEC.md has the brief, and NOTES.md the rules.
