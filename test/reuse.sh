#!/bin/sh
# Checks that large systems are factored with old pivots, rightly and quickly.
set -e
stet build bench/reuse.stet -o tmp/reuse > /dev/null
tmp/reuse
