#!/bin/sh
# Checks the benchmark's systems at full size, and that one core and several give the same bits.
set -e
stet build bench/check.stet -o tmp/check > /dev/null
several=$(tmp/check)
one=$(STET_CORES=1 tmp/check)
[ -n "$one" ] && [ "$one" = "$several" ]
