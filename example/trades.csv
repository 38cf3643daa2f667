id,side,security,shares,cash,trade_date,settlement_date
T1,buy,ACME,50,1000.00,2027-01-05,2027-01-07
T2,sell,BOLT,200,3000.00,2026-12-30,2027-01-04
