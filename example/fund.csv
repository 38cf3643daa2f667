security,shares,cash
ACME,150,
BOLT,1000,
CRUX,101,
DYNA,75,
,,48000.00
