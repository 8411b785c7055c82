#!/bin/sh
# Starts $REAL_CHROME for test/play.sh, with its network service in the browser's own process.
# A separate one outlives the browser, and can write to the profile while that's being deleted.
exec "$REAL_CHROME" --enable-features=NetworkServiceInProcess2 "$@"
