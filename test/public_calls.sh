#!/bin/sh
# Nothing that an importer can call may panic, whatever it's given.
status=0

# importer.stet proves that of each call that it makes, so it mustn't leave one out.
calls=$(stet doc retake.stet --quiet | sed -nE 's/^(pub|export) ([a-z]+ )*(fn|table) ([A-Za-z0-9_.]+).*/\4/p')
[ -n "$calls" ] || { echo "found no public calls"; status=1; }
for call in $calls; do
  grep -qE "[ (.]$call\(" test/importer.stet && continue
  echo "test/importer.stet doesn't call $call"
  status=1
done

exit $status
