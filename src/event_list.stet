// Reads the list of splits, mergers and identifier changes.
import time { Date }
import ./event { Event, Exchange, Fractions, Kind }
import ./event_day { EventDay }
import ./fraction { Fraction }
import ./row { Row, read_distinct, read_rows }

const columns: [Str] = [
  "date", "event", "security", "new_security", "new_shares", "old_shares", "fractions",
  "fraction_price", "cash_per_share",
]

const terms: [Str] = ["new_shares", "old_shares", "fractions", "fraction_price"]

// Returns the events in the file's order.
pub fn read(text: Str) -> List<Event> {
  var days = Map<Date, EventDay>()
  read_distinct(
    read_rows(text, columns),
    read_event,
    "event",
    event => event,
    check: (event, row) => {
      days.get_or_insert_by(event.date, EventDay.new).add(event, row)
    },
  )
}

fn read_event(row: Row) -> Event {
  date = row.date("date")
  kind = Kind.from_name(row.cell("event").lower_ascii())
    else fail row.bad_cell("event", "split, merger or rename")
  security = row.name("security")
  if kind != :split and row.cell("new_security") == security {
    fail row.bad_cell("new_security", "another security")
  }

  if kind != :merger { row.require_empty(["cash_per_share"], "in a {kind.name}") }
  cash_per_share = if row.has("cash_per_share") {
    row.price("cash_per_share")
  } else {
    Fraction.zero()
  }

  Event { date, kind, security, exchange: read_exchange(row, kind), cash_per_share }
}

fn read_exchange(row: Row, kind: Kind) -> Exchange? {
  match kind {
    :split =>
      read_terms(row, row.name(if row.has("new_security") { "new_security" } else { "security" }))
    :merger if row.has("new_security") => read_terms(row, row.name("new_security"))
    :merger => {
      row.require_empty(terms, "in a merger with no new_security")
      if not row.has("cash_per_share") {
        fail row.problem("a merger needs a new_security, a cash_per_share or both")
      }

      none
    }
    :rename => {
      row.require_empty(terms, "in a rename")
      Exchange { security: row.name("new_security"), ratio: Fraction.from_int(1), fractions: :kept }
    }
  }
}

fn read_terms(row: Row, security: Str) -> Exchange {
  ratio = row.positive_number("new_shares").divided_by(row.positive_number("old_shares"))
  Exchange { security, ratio, fractions: read_fractions(row) }
}

fn read_fractions(row: Row) -> Fractions {
  match row.cell("fractions").lower_ascii() {
    "cash" => :cashed_out(row.price("fraction_price"))
    "keep" => {
      row.require_empty(["fraction_price"], "when fractions are kept")
      :kept
    }
    else => fail row.bad_cell("fractions", "keep or cash")
  }
}
