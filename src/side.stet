// The two keepers of the records that are compared.

pub type Side = fund | custodian
