#!/bin/sh
# Releases a user's program that makes every call. An importer proves the claims that it relies on
# again, and that can fail even though they're proved here.
set -eu
. test/importer/project.sh

sed 's|^import permit_waits|import city/permit_waits|' "$package/test/importer/main.stet" > src/main.stet
stet release
out/main
