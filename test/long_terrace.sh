#!/bin/sh
# The limit on time is for an optimized build, which a .stet script doesn't get.
set -e
stet build bench/long_terrace.stet -o tmp/long_terrace
tmp/long_terrace
