#!/bin/sh
# format-1/ was sealed from the example by the first release. Every later one has to rebuild it, so
# don't seal it again to make this pass.
set -eu
here=$(dirname "$0")

for number in 1 2; do
  "$PROGRAM" "$here/format-1" rebuild "$number" --out "week$number"
  diff -r "$here/../example/week$number" "week$number"
done
