#!/bin/sh
# The list in README.md is what the program prints, even with a link to one of the drafts, and a
# linked folder isn't passed over.
set -e
project=$(dirname "$0")/..
cp -r "$project/example" .
sed -n '/^    SEND/,/to hold$/s/^    //p' "$project/README.md" > expected

run() {
  status=0
  "$PROGRAM" --rules example/rules.json --records example/records example/drafts > list 2> errors ||
    status=$?
}

run
test $status = 1
diff expected list

ln -s INV-102.xml example/drafts/latest
run
diff expected list

mkdir archive
ln -s ../../archive example/records/2025
run
test $status = 2
grep -q '^preflight: example/records/2025: ' errors
