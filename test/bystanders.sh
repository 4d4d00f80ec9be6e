#!/bin/sh
# The second is promised for a built program, and a .stet script isn't optimized.
set -eu

stet build timed/bystanders.stet -o tmp/timed-bystanders
tmp/timed-bystanders
