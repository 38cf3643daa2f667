security,shares,cash
ACME,200,
BOLT,1200,
CRXN,33,
DYNA,70,
,,46020.00
