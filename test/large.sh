#!/bin/sh
# Runs the built program, $PROGRAM, on a wide tree, the deepest path and the longest paste.
set -eu

# Saves the report in the file out, and checks the exit code. A third argument has options.
ask() {
  code=0
  printf '%s' "$2" | timeout 60 "$PROGRAM" ${3:-} share > out || code=$?
  [ "$code" = "$1" ] || { echo "expected exit code $1, but got $code: $(head -c 500 out)"; exit 1; }
}

expect_lines() {
  count=$(grep -c -- "$2" out) || true
  [ "$count" = "$1" ] || { echo "expected $1 lines with '$2', but got $count"; exit 1; }
}

repeat() { yes "$2" | head -n "$1" | tr -d '\n'; }

trap 'rm -rf share' EXIT
seq 5000 | sed 's|.*|share/Staff/Person&/Claims|' | xargs mkdir -p
mkdir -p "share/$(repeat 2040 d/)"

ask 7 'staff\claims'
expect_lines 5000 '^1\. (tie) '

ask 5 ' "S:\staff\No%20body\Claims\x.pdf". '
expect_lines 1 'nothing named “No body”'

ask 7 'Staff/Persno77/Claims'
expect_lines 1 '^[0-9]'

ask 1 "$(repeat 2040 D/)"
expect_lines 2040 'changed the case'

ask 0 "$(repeat 2040 d/)" '--reply S:'
expect_lines 1 '^S:\(\\d\)\{2040\}$'

ask 5 " \"'file:///share/a%2520
$(repeat 16350 x/)b\\ c/ '.\". "
expect_lines 2 'has nothing named'

# With share/ before it, that's 4,095 bytes, which is the most that Linux takes.
touch share/Staff/w4x
ask 0 "$(repeat 2040 ./)Staff/w4x"

ask 4 "$(repeat 2100 ./)Staff"
expect_lines 1 "^   The full path to .* is over Linux's limit"

# With those above, there are over 100,000 files in 10,000 folders.
seq 0 99999 | awk '{ print "share/Staff/Person" int($1 / 20) + 1 "/Claims/" $1 ".pdf" }' | xargs touch
touch "share/$(repeat 2040 d/)deep"

ask 7 ' "S:\Old\My%20Claims\99999.PDF". ' --moved
expect_lines 1 '^1\. “Staff/Person5000/Claims/99999.pdf”'

ask 7 'a/b/claims' --moved
expect_lines 5000 'guessed that it was moved'

ask 7 " \"'file:///share/a%2520
$(repeat 16350 x/)deep'.\". " --moved
expect_lines 1 'guessed that it was moved'

ask 7 " \"'file:///share/a%2520
$(repeat 16350 x/)deep'.\". " '--moved --reply S:'
expect_lines 1 '^S:\(\\d\)\{2040\}\\deep$'

ask 7 'a/b/claims' '--moved --reply S:'
expect_lines 5000 'guessed that it was moved'

ask 5 'gone.pdf' --moved

# A real name with an escape in it makes the search start again. Thousands of others don't.
touch "share/Staff/Person77/Claims/a%20b"
ask 7 " \"'file:///$(repeat 6400 x%20/)share/old/
a%20b'.\". " --moved
expect_lines 1 '^1\. “Staff/Person77/Claims/a%20b”'

# Nobody can say what's in a folder that's past Linux's limit.
(cd share/d && mkdir -p "$(repeat 2039 d/)too-deep/to")
ask 6 'gone.pdf' --moved
expect_lines 1 "^   - Failed: The full path to .* is over Linux's limit"

# Linux can't say where a link leads if that's past the limit, so no line may have it.
ln -s "$(repeat 2040 d/)" share/far
ln -s to share/far/too-deep/link
ask 0 far/too-deep/link '--reply S:'
expect_lines 1 '^Opens: '
