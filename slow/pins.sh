#!/bin/sh
# Takes about a minute and several gigabytes, so the gate doesn't run it. Run it from the project's top.
set -eu

stet build timed/pins.stet -o tmp/timed-pins
tmp/timed-pins
