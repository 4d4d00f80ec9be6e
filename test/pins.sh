#!/bin/sh
# These playlists would take too long in a .stet script, which isn't optimized.
set -eu

stet build timed/pins.stet -o tmp/timed-pins
tmp/timed-pins
