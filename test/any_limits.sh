#!/bin/sh
# optimized.sh keeps to the default limits and the demo's guide. This tries all kinds of both, and of
# empty picture, with each set of vector instructions, and on several numbers of cores.
set -e
stet build bench/compare.stet -o tmp/compare
tmp/compare 1
STET_CORES=3 tmp/compare 2
stet build bench/compare.stet --no-avx512 -o tmp/compare-no-avx512
tmp/compare-no-avx512 3
STET_CORES=1 tmp/compare-no-avx512 4
