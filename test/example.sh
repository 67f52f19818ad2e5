#!/bin/sh
# Checks that the built program prints what README.md shows for its examples.
set -e
project=$(dirname "$0")/..
"$PROGRAM" "$project/examples/july.json" > printed
sed -n '/^NIGHT BY NIGHT/,/^No plan can cover/p' "$project/README.md" | diff - printed

# Save, change the roster, replan and save again.
"$PROGRAM" "$project/examples/july.json" --stays > agreed.json
sed '/"2027-07-12"/s/2027-07-01/2027-07-06/' "$project/examples/july.json" > roster.json
tables='/^AGREED BUT NOT KEPT/,/^Baker/p'
"$PROGRAM" roster.json --agreed agreed.json | sed -n "$tables" > printed
sed -n "$tables" "$project/README.md" | diff - printed
"$PROGRAM" roster.json --agreed agreed.json --stays > new.json
[ "$("$PROGRAM" --agreed new.json roster.json | grep -c '^None$')" = 2 ]
