#!/bin/sh
# Checks that no reply to the largest pool with two tags takes ten seconds, on an optimized build.
# Run it from the project's top.
set -e
stet build
TIMED=1 PROGRAM="$PWD/tmp/main" PORT="${PORT:-7401}" stet run test/two_tags.stet
