#!/bin/sh
# Opens screens in Chromium, for a town of 1,000 streets and 120 overlapping jobs.
exec python3 -B "$(dirname "$0")/large_town/check_screens.py" "$PROGRAM"
