#!/bin/sh
# Runs README.md's first sample in a project that imports the package, as a new user would, and
# compares what it prints with the sheet that's shown under it.
set -e
package=$PWD
project=$(mktemp -d)
trap 'rm -rf "$project"' EXIT

first_block() {
  sed -n "/^\`\`\`$1\$/,/^\`\`\`\$/{p;/^\`\`\`\$/q;}" "$package/README.md" | grep -v '^```'
}

cd "$project"
stet new . tool empty
rm -f src/main.tests
first_block stet >src/main.stet
stet add "$package" design/themesheet
stet run >printed.css

# The sheet ends with a line break, and Console.print adds another.
{ first_block css; echo; } | diff - printed.css
