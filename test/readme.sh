#!/bin/sh
# Releases each of the README's programs in a user's project, and compares what it prints with the
# block that follows it.
set -eu
. test/importer/project.sh

awk -v folder="$scratch" '
  $0 == "```stet" { example = folder "/example" ++count; file = example ".stet"; next }
  $0 == "```text" && example { file = example ".txt"; example = ""; next }
  $0 == "```" { file = "" }
  file { print > file }
' "$package/README.md"

for example in "$scratch"/example*.stet; do
  cp "$example" src/main.stet
  stet release
  out/main > "$scratch/printed"
  diff "${example%.stet}.txt" "$scratch/printed"
done
