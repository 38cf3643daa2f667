// Reconciles the two statements.
import time { Date }
import ./position { Position }

pub data Records { date: Date, fund: Position, custodian: Position }

pub data Outcome {
  remainder: Position,  // the fund's figures minus the custodian's, less what's explained
}

pub fn Outcome.needs_attention(self) -> Bool { not @remainder.is_empty() }

pub fn reconcile(records: Records) -> Outcome {
  Outcome { remainder: records.fund.minus(records.custodian) }
}
