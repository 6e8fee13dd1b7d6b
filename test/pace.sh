#!/bin/sh
# A line of the log should take time for the ground that it names, and not for the whole project.
# Each run here takes a few seconds at most, and would take minutes if its lines searched it all.
set -e

# Takes the area and a count of outdated squares, and reads the log from standard input.
expect_outdated() {
  cat > setup.json <<END
{"area": ["$1"], "imagery_taken": "2023-02-07T10:00:00Z", "first_reviewers": ["rex", "sue"],
 "rules": {"approvals_to_promote": 5, "overturns_to_demote": 20}}
END
  timeout 60 "$PROGRAM" squares setup.json - > out 2> err || { echo "$1: exit code $?"; exit 1; }
  test "$(grep -c ' outdated ' out)" = "$2"
}

# New pictures of 500,000 cells arrive in tiles of four.
awk 'BEGIN {
  for (row = 1; row < 250000; row += 2) {
    print "mapped A" row " by ann"
    print "imagery A" row ":B" (row + 1) " taken 2023-02-21T09:00:00Z"
  }
}' | expect_outdated A1:B250000 125000
test ! -s err

# Every other kind of line, on as many cells. The last two of each row are refused.
awk 'BEGIN {
  for (row = 1; row <= 125000; row++) {
    print "mapped A" row " by ann\napproved A" row " by rex\nrejected A" row " by rex"
    print "mapped C" row " by ann\napproved C" row " by rex\nconfirmed C" row " by sue"
    print "split B" row "\nimagery A" row " taken 2023-02-21T09:00:00Z"
    print "imagery E" row ":F" row " taken 2023-02-21T09:00:00Z\nmapped A" row ".nw by ann"
  }
}' | expect_outdated A1:D125000 125000
test "$(wc -l < err)" -eq 250000

# One cell is split into 262,144 squares. Lines name a square, its parent, and a part of it.
awk 'function visit(name, splits) {
  if (splits == 9) return
  print "split " name
  visit(name ".nw", splits + 1); visit(name ".ne", splits + 1)
  visit(name ".sw", splits + 1); visit(name ".se", splits + 1)
  if (splits < 8) return
  print "mapped " name " by ann\napproved " name ".nw by rex\nrejected " name ".ne by rex"
  print "confirmed " name ".nw by sue"
  print "imagery " name ".se.se taken 2023-02-21T09:00:00Z"
  print "imagery " name ".sw taken 2023-02-21T09:00:00Z"
  print "imagery " name " taken 2023-02-21T09:00:00Z"
  print "mapped " name ".nw.nw by ann"
}
BEGIN { visit("A1", 0) }' | expect_outdated A1 262144
test "$(wc -l < err)" -eq 65536

# Half of 250,000 trusted squares are reset, and one is mapped and reset as often. New pictures then
# outdate just the other half.
awk 'BEGIN {
  for (row = 1; row <= 125000; row++) {
    print "mapped A" row " by ann\napproved A" row " by rex"
    print "mapped B" row " by ann\napproved B" row " by rex\nreset B" row
    print "mapped B1 by bo\napproved B1 by rex\nreset B1"
  }
  print "imagery A1:B125000 taken 2023-02-21T09:00:00Z"
}' | expect_outdated A1:B125000 125000
test ! -s err
