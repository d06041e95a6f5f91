#!/bin/sh
# Tests run vector code a lane at a time, so this runs large panoramas through an optimized build.
set -e
stet build tests/large.stet -o tmp/large
tmp/large
