employee,date,fund,account
ann,2026-12-20,BANKSIA01,3003
