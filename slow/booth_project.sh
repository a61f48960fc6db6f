#!/bin/sh
# A booth's program that says `must not panic` can be proved and released. The package's own proofs
# don't show that, since an importer proves the package's guards again, and may rely on less.
# Run this from the package's folder.
set -e
package=$PWD
project=$(mktemp -d)
trap 'rm -rf "$project"' EXIT
cd "$project"
stet new . tool empty > /dev/null
stet add "$package" booth/retake

# The program is README.md's first example.
printf 'must not panic\n\n' > src/main.stet
awk '/^```/ && ++fences == 2 { exit } fences && !/^```/' "$package/README.md" >> src/main.stet
stet prove --thorough
stet release --no-tests
[ "$(out/main)" = "Ảnh đạt yêu cầu." ]

# So is one that has every public call, with any arguments.
sed 's|^import retake|import booth/retake|' "$package/test/importer.stet" > src/importer.stet
stet prove src/importer.stet --thorough
