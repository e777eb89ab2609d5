#!/bin/sh
# Runs the built program, $PROGRAM, on the README's example. It starts in an empty folder.
set -eu
cp -r "$(dirname "$0")/../example" example

"$PROGRAM" example/feeds.json --state state --out all.xml
diff example/expected.xml all.xml
"$PROGRAM" example/feeds.json --state state | cmp - all.xml

# The config may come from a pipe, which can only be read once, or from standard input.
cat example/feeds.json | "$PROGRAM" /dev/stdin --state state | cmp - all.xml
"$PROGRAM" /dev/stdin --state state < example/feeds.json | cmp - all.xml

# A link can't lead the feed over the record, whether or not there is one yet.
ln -s fresh/record.json link
for _ in first second; do
  code=0
  "$PROGRAM" example/feeds.json --state fresh --out link 2> err || code=$?
  test "$code" = 2
  "$PROGRAM" example/feeds.json --state fresh | cmp - all.xml
done

# A download that was cut short stops the run, and the last feed stays.
truncate -s 500 example/search.xml
code=0
"$PROGRAM" example/feeds.json --state state --out all.xml 2> err || code=$?
test "$code" = 1
grep -q '^onefeed: example/search.xml: XML syntax error' err
diff example/expected.xml all.xml

# With --keep-going, its last good contents give the same feed, and it gets one warning.
goes_on() {
  code=0
  "$PROGRAM" example/feeds.json --state state --keep-going "$@" 2> err || code=$?
  test "$code" = 4
  test "$(wc -l < err)" = 1
  grep -q '^onefeed: .*search.xml: warning: down since ' err
}

goes_on --out held.xml --report report.json
diff example/expected.xml held.xml
grep -q '"status": "held"' report.json

# It's the same if the file is a link that leads nowhere, and no output can take that place.
ln -sf ../gone.xml example/search.xml
goes_on --out held.xml --report report.json
diff example/expected.xml held.xml
for option in --out --report; do
  code=0
  "$PROGRAM" example/feeds.json --state state --keep-going $option gone.xml 2> err || code=$?
  test "$code" = 2
  test ! -e gone.xml
done

# A file in a missing folder gets just the one warning too, with new outputs or old ones.
sed -i.bak 's|example/search.xml|nowhere/search.xml|' example/feeds.json
for _ in first second; do goes_on --out absent.xml --report absent.json; done
grep -q '"status": "absent"' absent.json
