#!/bin/sh
# Checks that replies outlast two real pauses of 20 minutes, however the dialogue ends. Linux gives
# up on a closed socket's data after about six. Run it from the project's top.
set -e
stet build
LONG_PAUSES=1 PROGRAM="$PWD/tmp/main" PORT="${PORT:-7402}" stet run test/endings.stet
