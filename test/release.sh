#!/bin/sh
# Releases README.md's examples, and programs with the commonest kinds of item.
. test/support/importers.sh

# Each of README.md's examples is followed by what it prints.
awk -v work="$work" '
  /^```stet/ { count += 1; file = work "/readme_" count ".stet"; next }
  /^```text/ { file = work "/readme_" count ".txt"; next }
  /^```/ { file = "" }
  file { print > file }
' README.md

[ -f "$work/readme_1.stet" ] || { echo "README.md has no examples"; exit 1; }

with_items texts 'type Item = Text' '"person {id}"'
with_items records 'data Item { id: Int, name: Text }' 'Item { id, name: "person {id}" }'

release_all "$@"
