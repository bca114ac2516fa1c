#!/bin/sh
# Adds the package to a new project, as a user would, and releases programs there. An importer
# proves the claims that it relies on again, and that can fail even though they're proved here.
set -eu

package=$PWD
project=$(mktemp -d)
trap 'rm -rf "$project"' EXIT
cd "$project"

stet new . tool empty
rm -f src/main.tests
stet add "$package" city/permit_waits

sed 's|^import permit_waits|import city/permit_waits|' "$package/slow/importer/main.stet" > src/main.stet
stet release
out/main

# Prints the README's block of code in this language that has this number.
readme_block() {
  awk -v start="\`\`\`$1" -v wanted="$2" \
    '$0 == start && ++seen == wanted { on = 1; next } on && $0 == "```" { exit } on' "$package/README.md"
}

for example in 1 2; do
  readme_block stet $example > src/main.stet
  stet release
  out/main > printed.txt
  readme_block text $example | diff - printed.txt
done
