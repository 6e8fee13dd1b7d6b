#!/bin/sh
# Runs each command on a large project: 40,000 cells, 100,000 squares and 900 volunteers.
set -e

cat > setup.json <<'END'
{"area": ["A1:T2000"], "imagery_taken": "2023-02-07T10:00:00Z", "first_reviewers": ["rex", "sue"],
 "rules": {"approvals_to_promote": 5, "overturns_to_demote": 20}}
END

# The first 1,000 rows are split, and Sue approves their quarters. Rex approves the rest, until Sue
# rejects his last row. Then there's newer imagery of each cell in the first 500 rows.
awk 'function cell(column, row) { return sprintf("%c%d", 64 + column, row) }
function work(square, reviewer) {
  print "mapped " square " by volunteer " (done++ % 900)
  print "approved " square " by " reviewer
}
BEGIN {
  split("nw ne sw se", quarters)
  for (row = 1; row <= 2000; row++) for (column = 1; column <= 20; column++) {
    if (row > 1000) { work(cell(column, row), "rex"); continue }
    print "split " cell(column, row)
    for (each = 1; each <= 4; each++) work(cell(column, row) "." quarters[each], "sue")
  }
  for (column = 1; column <= 20; column++) print "rejected " cell(column, 2000) " by sue"
  for (row = 1; row <= 500; row++) for (column = 1; column <= 20; column++)
    print "imagery " cell(column, row) " taken 2023-02-21T09:00:00Z"
}' > log

"$PROGRAM" report setup.json log > out 2> err
test ! -s err
cat > expected <<'END'
status             area  squares
trusted          25.00%    40000
  confirmed       0.00%        0
awaiting review  49.95%    19980
rejected          0.05%       20
outdated         25.00%    40000
unmapped          0.00%        0
END
head -n 7 out | diff expected -
test "$(grep -c '^volunteer [0-9]* *reviewer' out)" = 900
grep -q '^rex  *mapper' out

"$PROGRAM" squares setup.json log > out
test "$(wc -l < out)" -eq 100001

"$PROGRAM" next setup.json log sue -n 1 > out
echo 'sue  review S1999' | diff - out

# The largest area that's allowed.
sed 's/A1:T2000/A1:T50000/' setup.json > largest.json
"$PROGRAM" report largest.json /dev/null > out
grep -q '^unmapped  *100.00%  *1000000$' out
