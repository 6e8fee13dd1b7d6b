#!/bin/sh
# A line of the log should take time for the ground that it names, and not for the whole project.
# Each run here takes a few seconds at most, and would take minutes if its lines searched it all.
set -e

# Takes the area and a count of outdated squares, and reads the log from standard input.
expect_outdated() {
  cat > setup.json <<END
{"area": ["$1"], "imagery_taken": "2023-02-07T10:00:00Z", "first_reviewers": ["rex"],
 "rules": {"approvals_to_promote": 5, "overturns_to_demote": 20}}
END
  timeout 60 "$PROGRAM" squares setup.json - > out 2> err || { echo "$1: exit code $?"; exit 1; }
  test "$(grep -c ' outdated ' out)" = "$2"
}

# New pictures of 500,000 cells arrive in tiles of four.
awk 'BEGIN {
  for (row = 1; row < 250000; row += 2) {
    print "mapped A" row " by ann"
    print "imagery A" row ":B" (row + 1) " taken 2023-02-21T09:00:00Z"
  }
}' | expect_outdated A1:B250000 125000
test ! -s err
