#!/bin/sh
# The other tests run vector code a lane at a time, on one thread. This compares the plain version
# with an optimized build, which uses the processor's own vector instructions and all of its cores.
set -e
stet build bench/main.stet -o tmp/bench
tmp/bench
stet build bench/main.stet --no-avx512 -o tmp/bench-no-avx512
tmp/bench-no-avx512
