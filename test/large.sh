#!/bin/sh
# Runs every command on 10,000 scans of 20,003 breakers (200 MB), with a known number of each event.
set -eu

# In each of 900 rounds, one breaker trips and recloses, one stalls, and one loses its link.
awk 'function change(breaker, bits) { lines[++count] = "  B" breaker " " bits }
BEGIN {
  for (scan = 0; scan < 10000; scan++) {
    count = 0
    if (scan == 0) for (breaker = 0; breaker < 20003; breaker++) change(breaker, "closed")
    round = int(scan / 10); phase = scan % 10
    if (round < 900) {
      if (phase == 1) { change(round * 7, "open"); change(7000 + round * 7, "moving") }
      if (phase == 1) change(20002 - round * 7, "open+unreliable")
      if (phase == 6) { change(round * 7, "closed"); change(20002 - round * 7, "closed") }
    }

    ms = scan * 20
    printf "scan 2027-01-07T09:%02d:%02d.%03dZ%s\n", int(ms / 60000), int(ms / 1000) % 60, ms % 1000,
      (count > 1 ? " (order unknown)" : "")
    for (i = 1; i <= count; i++) print lines[i]
  }
}' > list

"$PROGRAM" replay list -o scans
"$PROGRAM" changes scans > extracted
cmp list extracted

cat > expected <<'END'
TOTALS, for 20,003 breakers in 10,000 scans
  openings                900
  automatic reclosures    900
  other closings          0
  stalled movements       900
  communication losses    900
  contradictory readings  0
END
"$PROGRAM" report scans > report
tail -n 7 report | diff expected -

# A pipe hands over the scans in pieces of other sizes.
cat scans | "$PROGRAM" report - > piped
cmp report piped

# Standard input that's a file is shared among the cores too, and one core gives the same answer.
"$PROGRAM" report - < scans | cmp report -
STET_CORES=1 "$PROGRAM" report scans | cmp report -

# With this limit, every scan but the first follows a gap, so no opening has a time.
cat > expected <<'END'
  openings                900
  automatic reclosures    0
  other closings          900
  stalled movements       900
  communication losses    900
  contradictory readings  0
  gaps in the recording   9999
END
"$PROGRAM" report scans --gap 19ms > gaps
tail -n 7 gaps | diff expected -
awk '/^scan/ { if (last) print "GAP: no scans for 20ms, between " last " and " $2; last = $2 }' list > expected
grep '^GAP' gaps | cmp expected -
cat scans | "$PROGRAM" report - --gap 19ms | cmp gaps -

# The last trip begins 20s before the end, so the 50 that begin latest haven't held for 30s.
cat > expected <<'END'
TOTALS, for 20,003 breakers in 10,000 scans
  trips                   900
  restored automatically  850
  locked out              0
  needing attention       900
END
"$PROGRAM" trips scans > trips
tail -n 5 trips | diff expected -
cat scans | "$PROGRAM" trips - | cmp trips -
STET_CORES=1 "$PROGRAM" trips scans | cmp trips -

printf '%s\n' 'FIRST TO TRIP' '  B0 tripped first, at 2027-01-07T09:00:00.020Z' '  B7 tripped next, 200ms later' \
  '  B7000 may have gone earlier; see the timeline' '' > expected
"$PROGRAM" trips scans --first > first
sed -n '/^FIRST TO TRIP$/,/^$/p' first | diff expected -
sed '/^FIRST TO TRIP$/,/^$/d' first | cmp trips -

# All of 100,000 breakers trip in one scan, so they share the first place.
awk 'BEGIN {
  for (scan = 0; scan < 2; scan++) {
    print "scan 2027-01-07T09:00:0" scan ".000Z"
    for (breaker = 0; breaker < 100000; breaker++) print "  B" breaker (scan ? " open" : " closed")
  }
}' | "$PROGRAM" replay - -o blackout
"$PROGRAM" trips blackout --first > first
[ "$(grep -c ' was among the first to trip, at 2027-01-07T09:00:01.000Z (order unknown)$' first)" = 100000 ]

"$PROGRAM" trips scans --gap 19ms > trips
[ "$(grep -c ', then a gap (began in a gap)$' trips)" = 900 ]
grep '^GAP' gaps > expected
grep '^GAP' trips | cmp expected -

# One breaker stays open, so the 100,000 trips of another all wait for its line. A third never holds.
awk 'BEGIN {
  for (scan = 0; scan <= 300000; scan++) {
    printf "scan 2027-01-07T09:%02d:%02d.%03dZ\n", int(scan / 60000), int(scan / 1000) % 60, scan % 1000
    if (scan < 2) print "  A " (scan ? "open" : "closed")
    if (scan == 0 || scan % 3) print "  B " (scan % 3 == 1 ? "open" : "closed")
    print "  C " (scan % 2 ? "open" : "closed")
  }
}' | "$PROGRAM" replay - -o flapping

cat > expected <<'END'
TRIPS
  2027-01-07T09:00:00.001Z  A  1 opening, seen open for 299.999s: STAYED OPEN (order unknown)
  2027-01-07T09:00:00.001Z  B  1 opening, seen open for 1ms: restored automatically (order unknown)
  2027-01-07T09:00:00.001Z  C  150,000 openings, seen open for 150s: unfinished, last seen closed (order unknown)
  2027-01-07T09:00:00.004Z  B  1 opening, seen open for 1ms: restored automatically
END
"$PROGRAM" trips flapping --reset 1ms > trips
head -n 5 trips | diff expected -
grep -qx '  restored automatically  100000' trips
grep ' B  ' trips | LC_ALL=C sort -cu

# Output that's lost while the cores are at work ends the run as it would any other.
{ "$PROGRAM" changes scans || echo $? > code; } | head -c 400000 > /dev/null
[ "$(cat code)" = 141 ]

# The file gets another start while the output is waiting to be read, as it would in a pager. By
# then the first scan and a batch of 838 have been read.
size=$(wc -c < scans)
cp scans reused
{ "$PROGRAM" changes reused 2> err || echo $? > code; } | {
  read -r _
  printf '\1\1' | dd of=reused bs=1 seek=$((size - 10000 * 20011)) conv=notrunc 2> /dev/null
  tail -n 1 > last
}
[ "$(cat code)" = 2 ]
grep -qx "INCOMPLETE: scan 840 couldn't be read. This list stops at scan 839." last

# A time that goes back in the middle of the file ends the report there, as it does for a pipe.
printf '\0\0\0\0\0\0\0\0' | dd of=scans bs=1 seek=$((size - 4000 * 20011)) conv=notrunc 2> /dev/null
code=0
"$PROGRAM" report scans > report 2> err || code=$?
[ "$code" = 1 ]
grep -q 'INCOMPLETE: scan 6001 is older than the one before it. This report stops at scan 5999' report
cat scans | "$PROGRAM" report - 2> err | cmp report -

code=0
"$PROGRAM" trips scans > trips 2> err || code=$?
[ "$code" = 1 ]
[ "$(grep INCOMPLETE trips)" = "$(grep INCOMPLETE report)" ]

# Each of these gives a command the file "reused" as its standard input.
unread() { "$@" < reused; }
partly_read() { { read -r _; "$@"; } < reused; }
writable() { "$@" <> reused; }

# Runs a command on one file, and copies another over that while the output is waiting to be read.
# The read has to fail, and all but the last line has to be the start of the first file's answer.
expect_unmixed() {
  first=$1 second=$2
  shift 2
  "$PROGRAM" "$@" "$first" > whole
  for way in 'unread reused' 'unread -' 'writable -' 'partly_read -'; do
    given=${way% *} input=${way#* }
    if [ $given = partly_read ]; then printf '# %070000d\n' 0; fi > title
    cat title "$first" > reused
    $given "$PROGRAM" "$@" $input > part
    cmp whole part

    echo 0 > code
    { $given "$PROGRAM" "$@" $input 2> err || echo $? > code; } | {
      dd bs=1 count=1 2> /dev/null
      cat title "$second" > reused
      cat
    } > part
    [ "$(cat code)" = 2 ] || { echo "$*, $way: the exit code was $(cat code)"; exit 1; }
    LC_ALL=C sed '$d' part > start
    head -c "$(wc -c < start)" whole | cmp start -
  done
}

for list in '09 closed' '10 open'; do
  set -- $list
  awk -v hour="$1" -v state="$2" 'BEGIN {
    for (ms = 0; ms < 3600000; ms += 20) {
      printf "scan 2027-01-07T%s:%02d:%02d.%03dZ\n", hour, int(ms / 60000), int(ms / 1000) % 60, ms % 1000
      if (ms == 0) print "  A " state
    }
  }' > "$2"
done

expect_unmixed closed open replay -o /dev/stdout

# These two recordings start at the same time.
"$PROGRAM" replay closed -o alder
sed 's/A closed/B open/' closed | "$PROGRAM" replay - -o birch
expect_unmixed alder birch changes
