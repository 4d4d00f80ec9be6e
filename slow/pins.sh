#!/bin/sh
# Takes about a minute and 4 GB, so the gate doesn't run it. Run it from the project's top.
set -eu

stet build timed/pins.stet -o tmp/timed-pins
tmp/timed-pins large
