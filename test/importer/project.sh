# Shared by the scripts that act as a user. It moves to a new project, which is removed on exit, and
# adds the package there.

package=$PWD
scratch=$(mktemp -d)
trap 'rm -rf "$scratch"' EXIT

stet new "$scratch/project" tool empty
cd "$scratch/project"
rm -f src/main.tests
stet add "$package" city/permit_waits > "$scratch/said" 2>&1 || { cat "$scratch/said"; exit 1; }

# A count that could overflow only gets a warning.
if grep 'unproved guard' "$scratch/said"; then exit 1; fi
