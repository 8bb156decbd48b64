employee,date,fund,account
ann,2026-07-01,CLOSED01,1001
bob,2026-07-01,WATTLE01,2002
