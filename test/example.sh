#!/bin/sh
# Runs the commands in README.md as they're shown, and checks that they print what it says.
set -e
project=$(dirname "$0")/..
cp -R "$project/examples" .
mkdir -p tmp
ln -s "$PROGRAM" tmp/main
sed -n '/^```sh$/,/^```$/p' "$project/README.md" | grep -v '^```' > commands
sh -e commands > printed

# The first report is shown whole.
sed -n '/^NIGHT BY NIGHT/,/^No plan can cover/p' "$project/README.md" > shown
tmp/main examples/july.json | diff shown -
head -n "$(wc -l < shown)" printed | diff shown -

# Of the second, only the tables about agreed stays are.
tables='/^AGREED BUT NOT KEPT/,/^Baker/p'
sed -n "$tables" "$project/README.md" > shown
sed -n "$tables" printed | diff shown -

# After saving again, nothing is lost and nothing is left to agree.
[ "$(tmp/main --agreed agreed.json examples/july_changed.json | grep -c '^None$')" = 2 ]
