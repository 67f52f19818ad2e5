#!/bin/sh
# Checks that the built program prints what README.md shows for its example.
set -e
project=$(dirname "$0")/..
"$PROGRAM" "$project/examples/july.json" > printed
sed -n '/^NIGHT BY NIGHT/,/^No plan can cover/p' "$project/README.md" | diff - printed
