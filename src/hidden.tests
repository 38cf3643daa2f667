// Says what two statements no longer show of a company's week. The model's tests excuse the program
// for nothing else, and README.md lists these cases under "What it can't explain".
import ./fund_model { Books, Entry, Side, Terms, Week, company_of, parts_per_share }

// An event that one side recorded while it held the security, and that side's books just before.
data Booking { index: Int, entry: Entry, before: Books }

fn bookings(week: Week, side: Side) -> List<Booking> {
  var all = List<Booking>()
  for index, entry in week.entries {
    before = week.books_after(side, index)
    if entry.action is :event(_, _)
        and not entry.lacking.has(side)
        and before.held(entry.name) != 0 {
      all.push(Booking { index, entry, before })
    }
  }

  all
}

fn Booking.held(self) -> Int { @before.held(@entry.name) }

fn Booking.cash_out(self) -> Terms? {
  :event(:split(terms) | :merger(terms, _, _), _) = @entry.action else return none
  if terms.fraction_dollars is none { none } else { terms }
}

fn Booking.is_beside_another(self) -> Bool {
  @before.parts.any(
    (name, _) => name != @entry.name and company_of(name) == company_of(@entry.name)
  )
}

fn Booking.gives_no_long_share(self) -> Bool {
  @cash_out() is some(terms) and @held() * terms.new / terms.old < parts_per_share
}

// Whether the holding is lost in the cash, or among the buyer's shares that were held already.
fn Booking.pools(self) -> Bool {
  match @entry.action {
    :event(:cash_merger(_), _) => true
    :event(:merger(_, _, _), buyer) => @before.held(buyer) != 0
    else => false
  }
}

// The search only guesses at whole holdings, and at none that's cashed out whole beside another.
fn Booking.loses_fraction(self) -> Bool {
  if @held() % parts_per_share != 0 { return @cash_out() is not none or @pools() }
  @cash_out() is some(terms)
    and @is_beside_another()
    and @held().abs() * terms.new / terms.old < parts_per_share
}

fn on_both_sides(week: Week, is_lost: fn(Booking) -> Bool) -> Bool {
  Side.all.all(side => bookings(week, side).any(is_lost))
}

fn on_either_side(week: Week, is_lost: fn(Booking) -> Bool) -> Bool {
  Side.all.any(side => bookings(week, side).any(is_lost))
}

// A missed split can't be found if both sides later pooled the holding.
fn hides_a_split(week: Week) -> Bool {
  missed = week.entries.find_where(
    entry => entry.action is :event(:split(_), _) and not entry.lacking.is_empty()
  )
  missed is some(index)
    and on_either_side(
      week,
      booking => booking.index > index and booking.pools() and booking.entry.lacking.is_empty(),
    )
}

// If each side missed a merger or a renaming, neither shows all that went into a later pooling.
fn hides_a_chain(week: Week) -> Bool {
  on_either_side(week, Booking.pools) and Side.all.all(side => week.entries.any(entry => {
    entry.lacking.has(side) and entry.action is :event(change, _) and change is not :split(_)
  }))
}

// Nor is a pooled holding followed through a cash-out in some other event.
fn hides_a_second_fraction(week: Week) -> Bool {
  all = Side.all.flat_map(side => bookings(week, side))
  all.any(
    pooling => pooling.pools()
      and all.any(other => other.index != pooling.index and other.cash_out() is not none)
  )
}

// A side that missed an event has the old company's shares mixed up with the newcomer's. They're
// told apart by the other side's, but not once those have been pooled or rounded.
fn hides_a_newcomer(week: Week) -> Bool {
  on_either_side(week, booking => booking.pools() or booking.cash_out() is not none)
    and on_either_side(week, booking => {
      booking.entry.action is :event(:rename, new_name) and booking.before.held(new_name) != 0
    })
}

// Fractions round toward zero, so it matters whether a holding that was pooled was short.
fn hides_a_short(week: Week) -> Bool {
  on_either_side(week, booking => {
    booking.pools()
      and booking.cash_out() is not none
      and booking.before.parts.any((_, held) => held < 0)
  })
}

// The search starts from the least that could have given a side's shares. That's enough for one
// long holding in one cash-out. Otherwise, what both sides had may lie beyond both starting points.
fn hides_a_holding(week: Week) -> Bool {
  on_both_sides(week, Booking.loses_fraction) and on_either_side(week, booking => {
    is_second =
      on_either_side(week, other => other.index < booking.index and other.cash_out() is not none)
    booking.loses_fraction()
      and (booking.gives_no_long_share() or booking.is_beside_another() or is_second)
  })
}

// Whether a holding is gone from both statements, and was never traded.
fn has_vanished(week: Week) -> Bool {
  not week.opening.parts.is_empty()
    and Side.all.all(side => week.statement(side).parts.is_empty())
    and week.entries.all(entry => entry.action is :event(_, _))
}

// Whether neither statement shows just what was held before a company's events. A missed event that
// the shares don't call for is then not looked for in the cash.
pub fn opening(week: Week) -> Bool {
  on_both_sides(week, booking => {
    booking.cash_out() is not none or booking.entry.action is not :event(:split(_) | :rename, _)
  })
}

// Whether there may be no story to find for some company's shares.
pub fn shares(week: Week) -> Bool {
  week.by_company().any(
    part => hides_a_split(part)
      or hides_a_chain(part)
      or hides_a_newcomer(part)
      or hides_a_second_fraction(part)
      or hides_a_short(part)
      or hides_a_holding(part)
  )
}

// Whether the statements may no longer say what was paid in some event.
pub fn cash(week: Week) -> Bool {
  shares(week)
    or week.by_company()
      .any(part => on_both_sides(part, Booking.loses_fraction) or has_vanished(part))
}
