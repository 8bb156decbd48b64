employee,period_start,period_end,deadline,pay,rate_percent
ann,2026-12-01,2026-12-14,2026-12-23,4000.00,12
bob,2026-12-01,2026-12-14,2026-12-23,2500.50,12
