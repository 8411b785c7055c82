#!/bin/sh
# Runs a town of 1,000 streets and 40 overlapping jobs through the built server.
exec python3 -B "$(dirname "$0")/large_town/check_board.py" "$PROGRAM"
