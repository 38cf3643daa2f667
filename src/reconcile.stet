// Reconciles the two statements.
import time { Date }
import ./position { Position }
import ./trade { Trade }

pub data Records { date: Date, fund: Position, custodian: Position, trades: List<Trade> }

pub data Outcome {
  overdue: List<Trade>,
  remainder: Position,  // the fund's figures minus the custodian's, less what's explained
}

pub fn Outcome.needs_attention(self) -> Bool {
  not @remainder.is_empty() or not @overdue.is_empty()
}

pub fn reconcile(records: Records) -> Outcome {
  // A trade that's past its settlement date is always flagged, and no other is called overdue.
  claim every trade in records.trades {
    if trade.settlement_date < records.date {
      result.overdue.has(trade) and result.needs_attention()
    }
  }

  claim every trade in result.overdue { trade.settlement_date < records.date }

  Outcome {
    overdue: records.trades.filter(trade => trade.is_overdue(records.date)),
    remainder: records.fund.minus(records.custodian),
  }
}
