date,event,security,new_security,new_shares,old_shares,fractions,fraction_price,cash_per_share
2027-01-04,split,ACME,,2,1,keep,,
2027-01-04,rename,CRUX,CRXN,,,,,
2027-01-05,split,CRXN,,1,3,cash,30.00,
