#!/bin/sh
# Checks that the benchmark's circuit and band are solved about as quickly at any threshold.
set -e
stet build bench/thresholds.stet -o tmp/thresholds > /dev/null
tmp/thresholds
