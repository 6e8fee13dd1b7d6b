#!/bin/sh
# Deals rechecks of 100,000 trusted squares to 900 reviewers. Each run here takes seconds, and would
# take minutes if every task searched all the squares.
set -e

# Takes the recheck_percent, and then a command's name and its options.
run() {
  cat > setup.json <<END
{"area": ["A1:T5000"], "imagery_taken": "2023-02-07T10:00:00Z",
 "first_reviewers": [$(awk 'BEGIN { for (n = 0; n < 900; n++) printf "%s\"r%d\"", n ? "," : "", n }')],
 "rules": {"approvals_to_promote": 5, "overturns_to_demote": 20, "recheck_percent": $1}}
END
  command=$2
  shift 2
  timeout 60 "$PROGRAM" "$command" setup.json log "$@" > out 2> err
  test ! -s err
}

# That many rechecks were dealt, and all were of different squares.
expect_rechecks() {
  grep -o 'recheck [A-Z0-9]*' out > dealt
  test "$(wc -l < dealt)" -eq "$1"
  test "$(sort -u dealt | wc -l)" -eq "$1"
}

# The first 100 reviewers approve 1,000 squares each. The other 800 confirm a tenth of each one's.
awk 'BEGIN {
  for (n = 0; n < 100000; n++) {
    square = sprintf("%c%d", 65 + n % 20, 1 + n / 20)
    print "mapped " square " by ann\napproved " square " by r" (n % 100)
    if (n % 1000 < 100) print "confirmed " square " by r" (100 + confirmed++ % 800)
  }
}' > log

run 100 report
grep -q '^  confirmed  *10.00%  *10000$' out
test "$(grep -c '^r[0-9]* .* 10.00%  recheck' out)" = 100
expect_rechecks 2700

# Each approver needs ten more.
run 11 report
expect_rechecks 1000

run 50 report -n 40
expect_rechecks 36000

run 100 next r899 -n 100000
expect_rechecks 90000

run 100 squares
test "$(grep -c ' r[0-9]*  *r[0-9]*  *ann$' out)" = 10000
