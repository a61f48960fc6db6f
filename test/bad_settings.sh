#!/bin/sh
# `of` gives `none` for a number that's out of range. A booth's program that passes that on as a
# setting must not compile, or a mistyped number could turn a check off.
mkdir -p tmp
status=0

expect_refused() {
  cat > tmp/bad_setting.stet <<END
import retake

pub fn setting(n: Int, photo: retake.Photo) {
  _ = retake.$1
}
END
  stet check tmp/bad_setting.stet 2>&1 | grep -q 'error: type-mismatch' && return
  echo "should be a type error: $1"
  status=1
}

expect_refused 'Allowances { blacked_out: retake.BlackAllowance.of(n) }'
expect_refused 'Allowances { shadow: retake.PerMille.of(n) }'
expect_refused 'Allowances { shadow: :up_to(retake.PerMille.of(n)) }'
expect_refused 'EmptyBooth { photo, unfilled_allowance: retake.UnfilledAllowance.of(n) }'

# The same goes for every setting, including any that's added later.
for record in Limits Levels Allowances EmptyBooth; do
  fields=$(stet doc retake.stet -v | sed -n "/^pub data $record {$/,/^}/s/^  \([a-z_]*\):.*/\1/p")
  [ -n "$fields" ] || { echo "found no fields of $record"; status=1; }
  for field in $fields; do
    case $record.$field in
      EmptyBooth.photo) expect_refused "$record { photo: none }" ;;
      EmptyBooth.*) expect_refused "$record { photo, $field: none }" ;;
      *) expect_refused "$record { $field: none }" ;;
    esac
  done
done

rm tmp/bad_setting.stet
exit $status
