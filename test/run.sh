#!/bin/sh
# Runs the built program, $PROGRAM, on the README's example. It starts in an empty folder.
set -eu
cp -r "$(dirname "$0")/../example" example

"$PROGRAM" example/feeds.json --state state --out all.xml
diff example/expected.xml all.xml
"$PROGRAM" example/feeds.json --state state | cmp - all.xml

# A link can't lead the feed over the record, whether or not there is one yet.
ln -s fresh/record.json link
for _ in first second; do
  code=0
  "$PROGRAM" example/feeds.json --state fresh --out link 2> err || code=$?
  test "$code" = 2
  "$PROGRAM" example/feeds.json --state fresh | cmp - all.xml
done

# A download that was cut short stops the run, and the last feed stays.
truncate -s 500 example/search.xml
code=0
"$PROGRAM" example/feeds.json --state state --out all.xml 2> err || code=$?
test "$code" = 1
grep -q '^onefeed: example/search.xml: XML syntax error' err
diff example/expected.xml all.xml
