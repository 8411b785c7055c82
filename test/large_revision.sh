#!/bin/sh
# Amends and finishes a job in Chromium, with lists of 1,000 streets that each have 120 dry periods.
exec python3 -B "$(dirname "$0")/large_town/check_revision.py" "$PROGRAM"
