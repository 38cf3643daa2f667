// Puts a family's trades in the order that they're due, and finds the sets that may have settled.
import time { Date }
import ./family { Family }
import ./fraction { Fraction }
import ./subsets { with_sum }

// Any one trade may have settled, and those due first are likeliest. A list that's out of date is
// just one surprise too: a batch has settled, which is all the trades that were due by some day.
pub data Schedule {
  steps: List<Size>,        // each trade's index among the family's steps, the first due first
  shares: List<Fraction>,   // their shares, in the same order
  batch_sizes: List<Size>,  // how many of the first trades are in each batch, smallest first
}

pub fn Schedule.new(family: Family) -> Schedule {
  var due = List<(Date, Size, read Fraction)>()
  for index, step in family.steps {
    if step is :trade(trade) { due.push((trade.settlement_date, index, trade.shares)) }
  }

  due.sort_by(((date, _, _)) => date)
  var schedule = Schedule { steps: [], shares: [], batch_sizes: [] }
  for day in due.chunks_by(((date, _, _)) => date) {
    for (_, index, shares) in day {
      schedule.steps.push(index)
      schedule.shares.push(shares)
    }

    if schedule.steps.size > 1 { schedule.batch_sizes.push(schedule.steps.size) }
  }

  schedule
}

// A set of trades: the size of the largest batch in it, and the other trades' places in the
// schedule.
pub data Settled { batch: Size?, singles: List<Size> }

fn Settled.surprises(self) -> Int {
  @singles.size + if @batch is none { 0 } else { 1 }
}

// `places` is in rising order.
fn Schedule.settled(self, places: [Size]) -> Settled {
  batch: Size? = @batch_sizes.last_where(size => places.get(size - 1) == size - 1)
  Settled { batch, singles: places[(batch else 0)..] }
}

// In a security with no events, every set of up to this many trades is tried.
pub const max_trades = 12

// With no events, the shares fit just if the settled trades add up to what the difference lacks.
// Returns each such set, or none if there's an event or too much to try. The simplest come first,
// and among those, the ones with a batch.
pub fn Schedule.fitting_sets(self, family: Family) -> List<Settled>? {
  if family.steps.any(step => step is :event(_)) { return none }

  security = family.securities[0]
  var lacking = family.custodian.held(security).minus(family.fund.held(security))
  for count in @shares { lacking = lacking.plus(count) }

  // It's quick for any number of trades that can only be pending.
  can_only_be_pending =
    lacking.is_zero() and @shares.all(count => count.sign() == @shares[0].sign())
  if @shares.size > max_trades and not can_only_be_pending { return none }

  var sets = with_sum(@shares, lacking).map(places => @settled(places))
  sets.sort_by(set => (set.surprises(), set.batch is none, set.batch else 0, set.singles[..]))
  sets
}
