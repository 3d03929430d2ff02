#!/bin/sh
# Tests the output and exit codes of the built program, $PROGRAM. It runs in an empty folder.
set -eu

# Runs a command, saves what it prints in the files out and err, and checks its exit code.
expect_exit() {
  expected_code=$1
  shift
  code=0
  "$@" > out 2> err || code=$?
  if [ "$code" != "$expected_code" ]; then
    echo "$*: expected exit code $expected_code, but got $code: $(cat err)"
    exit 1
  fi
}

expect_text() {
  grep -qF -- "$2" "$1" || { echo "expected '$2' in $1, but got: $(cat "$1")"; exit 1; }
}

printf 'BRKSCAN1\nA\n\n\001\0\0\0\0\0\0\0\362' > in
printf 'scan 1970-01-01T00:00:00.001Z\n  A closed\n' > expected
expect_exit 0 "$PROGRAM" changes in
diff expected out

expect_exit 2 "$PROGRAM" changes missing
expect_text err 'no such file or folder'

expect_exit 3 "$PROGRAM" replay expected -o missing/scans
expect_text err "can't write the output"

# A list is never replaced by its own replay, however it's given.
unread() { "$@" < list; }
partly_read() { { read -r _; "$@"; } < list; }
all_read() { { cat > /dev/null; "$@"; } < list; }
writable() { "$@" <> list; }

{ echo '# A title'; cat expected; } > titled
cp titled list
ln -s list link
ln list other_name
for output in list link other_name; do
  for input in list - /dev/stdin; do
    for given in unread partly_read all_read writable; do
      expect_exit 2 $given "$PROGRAM" replay $input -o $output
      expect_text err '--out is the input'
      cmp titled $output
    done
  done
done

for given in unread partly_read writable; do
  expect_exit 0 $given "$PROGRAM" replay - -o in
done

if [ -w /dev/full ]; then
  for command in report trips; do
    expect_exit 3 sh -c '"$PROGRAM" $0 in > /dev/full' $command
    expect_text err "can't write the output"
  done
fi

expect_exit 0 "$PROGRAM" --help
expect_text out usage
