#!/bin/sh
# Tests the output and exit codes of the built program, $PROGRAM. It runs in an empty folder.
set -eu

# Runs a command, saves what it prints in the files out and err, and checks its exit code.
expect_exit() {
  expected_code=$1
  shift
  code=0
  "$@" > out 2> err || code=$?
  if [ "$code" != "$expected_code" ]; then
    echo "$*: expected exit code $expected_code, but got $code: $(cat err)"
    exit 1
  fi
}

expect_text() {
  grep -qF -- "$2" "$1" || { echo "expected '$2' in $1, but got: $(cat "$1")"; exit 1; }
}

cat > setup.json <<'END'
{"area": ["A1:B1"], "imagery_taken": "2023-02-07T10:00:00Z", "first_reviewers": ["rex"],
 "rules": {"approvals_to_promote": 2, "overturns_to_demote": 2}}
END
printf 'mapped A1 by ann\napproved A1 by Ann\napproved A1 by rex\n' > log
expect_exit 0 "$PROGRAM" report setup.json - < log
expect_text out 'trusted          50.00%'
expect_text err 'line 2 refused: they mapped that square'

# Not every system has this device, which is always full.
if [ -c /dev/full ]; then
  expect_exit 3 sh -c '"$PROGRAM" report setup.json log > /dev/full'
  expect_text err 'output was lost'

  echo 'approved A1 by Sue' > refused
  expect_exit 3 sh -c '"$PROGRAM" report setup.json refused 2> /dev/full'
  expect_text out 'unmapped         100.00%'

  # Each command exits with 0 just if all that it had to say was written, and prints what it can.
  : > empty
  for command in 'report setup.json -' 'squares setup.json -' 'next setup.json - ann'; do
    for input in empty log; do
      expect_exit 0 "$PROGRAM" $command < $input
      mv out printed
      mv err warned
      if [ -s warned ]; then code_if_full=3; else code_if_full=0; fi
      expect_exit $code_if_full sh -c '"$PROGRAM" "$@" 2> /dev/full' - $command < $input
      cmp out printed
      expect_exit 3 sh -c '"$PROGRAM" "$@" > /dev/full' - $command < $input
      grep -v 'output was lost' err | cmp - warned
      expect_exit 3 sh -c '"$PROGRAM" "$@" > /dev/full 2> /dev/full' - $command < $input
    done
  done
fi

echo 'traced A1' >> log
expect_exit 1 "$PROGRAM" report setup.json log
expect_text err 'line 4: expected mapped'
test ! -s out

expect_exit 2 "$PROGRAM" report setup.json missing
expect_text err 'no such file or folder'

expect_exit 0 "$PROGRAM" --help
expect_text out usage
