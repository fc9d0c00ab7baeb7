#!/bin/sh
# Runs the check of sorted points on an optimized build, which is what its time limit is for. As a
# script in this folder it would get a development build, which takes over twice as long.
set -e
stet build bench/sorted_points.stet -o tmp/sorted_points
exec tmp/sorted_points
