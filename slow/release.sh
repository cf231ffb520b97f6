#!/bin/sh
# Proves, releases and runs programs that use the package, each in a new project that adds it. Such
# a project has to repeat the package's proofs, without proofs/found/ or this machine's cache.
#
# Run it from the package's folder. It tries every program, or just those that you name.
set -eu

package=$PWD
work=$(mktemp -d)
trap 'rm -rf "$work"' EXIT

# Each of README.md's examples is followed by what it prints.
awk -v work="$work" '
  /^```stet/ { count += 1; file = work "/readme_" count ".stet"; next }
  /^```text/ { file = work "/readme_" count ".txt"; next }
  /^```/ { file = "" }
  file { print > file }
' README.md

cd "$work"
[ $# -gt 0 ] || set -- $(basename -s .stet *.stet)

release() (
  stet new "$1" tool empty &&
    cd "$1" &&
    stet add "$package" sound/soundalike &&
    cp "../$1.stet" src/main.stet &&
    stet prove --fresh &&
    stet release &&
    out/main > printed.txt &&
    diff "../$1.txt" printed.txt
)

status=0
for name in "$@"; do
  if release "$name" > log.txt 2>&1; then
    echo "$name: released"
  else
    cat log.txt
    echo "$name: FAILED"
    status=1
  fi
done

exit $status
