#!/bin/sh
# The ten seconds are promised for a built program. A .stet script isn't optimized, and takes up to
# three times as long.
set -eu

stet build timed/ranges.stet -o tmp/timed-ranges
tmp/timed-ranges
