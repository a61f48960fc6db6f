#!/bin/sh
# A booth's program that says `must not panic` can be proved and released. The package's own proofs
# don't show that, since an importer proves the package's guards again, and may rely on less.
# Run this from the package's folder.
set -e
package=$PWD
project=$(mktemp -d)
trap 'rm -rf "$project"' EXIT
cd "$project"
stet new . tool empty > /dev/null
stet add "$package" booth/retake

# Prints the nth fenced block of README.md.
block() { awk -v n="$1" '/^```/ { fences++; next } fences == 2 * n - 1' "$package/README.md"; }

# The program is README.md's first example, and the next block is what it prints.
{ printf 'must not panic\n\n'; block 1; } > src/main.stet
stet prove --thorough
stet release --no-tests
[ "$(out/main)" = "$(block 2)" ]

# So is one that has every public call, with any arguments.
sed 's|^import retake|import booth/retake|' "$package/test/importer.stet" > src/importer.stet
stet prove src/importer.stet --thorough
