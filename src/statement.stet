// Reads the fund's or the custodian's statement.
import ./position { Position }
import ./row { BadInput, read_rows }

// Each row is a holding or a cash balance. Rows for the same thing, such as lots, are added up.
pub fn read(text: Str) -> Position {
  var position = Position.empty(), has_cash = false
  for row in read_rows(text, ["security", "shares", "cash"]) {
    if not row.has("cash") {
      position.add_shares(row.name("security"), row.number("shares"))
    } else if row.has("security") or row.has("shares") {
      fail row.problem("cash goes on a row of its own, with no security or shares")
    } else {
      position.add_cash(row.cash("cash"))
      has_cash = true
    }
  }

  if not has_cash {
    fail BadInput { line: none, message: "no row gives the cash balance" }
  }

  position
}
