#!/bin/sh
# Confirms a warning in Chromium that lists 1,000 streets, each with 120 dry periods.
exec python3 -B "$(dirname "$0")/large_town/check_warning.py" "$PROGRAM"
