#!/bin/sh
# With -n 0, nobody's work is weighed, so a report takes about as long as the list of squares. Each
# run here takes a few seconds at most, and dealing to these people would take up to two minutes.
set -e

cat > setup.json <<END
{"area": ["A1:ALL1000"], "imagery_taken": "2023-02-07T10:00:00Z",
 "first_reviewers": [$(awk 'BEGIN { for (n = 0; n < 900; n++) printf "%s\"r%d\"", n ? "," : "", n }')],
 "rules": {"approvals_to_promote": 5, "overturns_to_demote": 20, "recheck_percent": 100}}
END

# Takes a log, and the row of the report that has the whole area.
expect_quick() {
  started=$(date +%s)
  "$PROGRAM" squares setup.json "$1" > /dev/null
  limit=$((3 * ($(date +%s) - started + 2)))

  timeout $limit "$PROGRAM" report setup.json "$1" -n 0 > out 2> err \
    || { echo "$1: exit code $?, with a limit of $limit s"; exit 1; }
  test ! -s err
  grep -q "^$2  *100.00%  *1000000\$" out
  test "$(grep -c '^r[0-9]* .* -$' out)" = 900
}

: > empty
expect_quick empty unmapped

# They map every cell in a scattered order, and again after new pictures.
awk 'function column(n) { return n ? column(int((n - 1) / 26)) sprintf("%c", 65 + (n - 1) % 26) : "" }
function map_all(stride) {
  for (n = 0; n < 1000000; n++) {
    cell = n * stride % 1000000
    print "mapped " names[cell % 1000] (1 + int(cell / 1000)) " by r" int(rand() * 900)
  }
}
BEGIN {
  for (n = 0; n < 1000; n++) names[n] = column(n + 1)
  map_all(618033)
  print "imagery A1:ALL1000 taken 2023-02-21T09:00:00Z"
  map_all(414213)
}' > backlog
expect_quick backlog 'awaiting review'
