#!/bin/sh
# Proves README.md's first sample in a project that imports the package. Run it from the package's
# top after changing a proof, since an importer proves the claims again, and may assume less.
set -e
package=$PWD
project=$(mktemp -d)
trap 'rm -rf "$project"' EXIT

cd "$project"
stet new . tool empty
rm -f src/main.tests
sed -n '/^```stet/,/^```$/p; /^```$/q' "$package/README.md" | grep -v '^```' >src/main.stet
stet add "$package" design/themesheet
stet prove
stet prove deps
