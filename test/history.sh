#!/bin/sh
# The second is promised for a built program, and a .stet script isn't optimized.
set -eu

stet build timed/history.stet -o tmp/timed-history
tmp/timed-history
