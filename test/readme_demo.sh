#!/bin/sh
# Runs the README's commands for the demo, and compares what they print with the block that follows
# them, as far as its "…".
set -eu

scratch=$(mktemp -d)
trap 'rm -rf "$scratch"' EXIT

awk -v folder="$scratch" '
  $0 == "```sh" { file = folder "/commands"; is_due = 1; next }
  $0 == "```text" && is_due { file = folder "/expected"; is_due = 0; next }
  $0 == "```" || $0 == "…" { file = "" }
  file { print > file }
' README.md

sh -e "$scratch/commands" > "$scratch/printed"
head -n "$(wc -l < "$scratch/expected")" "$scratch/printed" | diff "$scratch/expected" -
