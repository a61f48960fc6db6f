#!/bin/sh
# optimized.sh keeps to the default limits and the demo's guide. This tries all kinds of both, and of
# empty picture, with each set of vector instructions, and on several numbers of cores.
set -e
stet build tests/compare.stet -o tmp/compare
stet build tests/compare.stet --no-avx512 -o tmp/compare-no-avx512

# The plain version takes most of the time, on one core, so the runs go side by side.
tmp/compare 1 & runs=$!
STET_CORES=3 tmp/compare 2 & runs="$runs $!"
tmp/compare-no-avx512 3 & runs="$runs $!"
STET_CORES=1 tmp/compare-no-avx512 4 & runs="$runs $!"
status=0
for run in $runs; do wait "$run" || status=1; done
exit $status
