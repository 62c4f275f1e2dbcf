#!/bin/sh
# Checks that the benchmark's systems are factored and solved at full size, rightly and quickly.
set -e
stet build bench/solves.stet -o tmp/solves > /dev/null
tmp/solves
