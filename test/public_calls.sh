#!/bin/sh
# Nothing that an importer can call may panic, whatever it's given.
mkdir -p tmp
status=0

# importer.stet proves that of each call that it makes, so it mustn't leave one out.
calls=$(stet doc retake.stet --quiet | sed -nE 's/^(pub|export) ([a-z]+ )*(fn|table) ([A-Za-z0-9_.]+).*/\4/p')
[ -n "$calls" ] || { echo "found no public calls"; status=1; }
for call in $calls; do
  grep -qE "[ (.]$call\(" test/importer.stet && continue
  echo "test/importer.stet doesn't call $call"
  status=1
done

# A photo's rows aren't offered, since a caller could ask for one that it doesn't have.
cat > tmp/any_row.stet <<'END'
import retake

pub fn any_row(photo: retake.Photo, n: Int) -> Int { photo.row(n).size }
END
if ! stet check tmp/any_row.stet 2>&1 | grep -q 'error: unknown-member'; then
  echo "a program can ask for a row that's outside the photo"
  status=1
fi
rm tmp/any_row.stet

exit $status
