#!/bin/sh
# Tests the built program, $PROGRAM, in an empty folder.
set -e

cat > pay.csv <<END
employee,period_start,period_end,deadline,pay,rate_percent
ann,2027-02-01,2027-02-28,2027-03-09,1000,12
END
"$PROGRAM" pay pay.csv | grep -q '^1 added'
"$PROGRAM" pay pay.csv | grep -q '1 unchanged'
"$PROGRAM" --books other pay pay.csv | grep -q '^1 added'
