#!/bin/sh
# Tests run vector code a lane at a time, so this runs large panoramas through an optimized build.
set -e
stet build bench/round_trip.stet -o tmp/round_trip
tmp/round_trip
