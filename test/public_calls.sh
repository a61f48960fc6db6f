#!/bin/sh
# Nothing that an importer can call may panic, whatever it's given.
mkdir -p tmp
status=0

cat > tmp/any_row.stet <<'END'
import retake

pub fn any_row(photo: retake.Photo, n: Int) -> Int { photo.row(n).size }
END
if ! stet check tmp/any_row.stet 2>&1 | grep -q 'error: unknown-member'; then
  echo "a program can ask for a row that's outside the photo"
  status=1
fi
rm tmp/any_row.stet

exit $status
