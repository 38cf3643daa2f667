import ./family { families, timeline }
import ./samples { events, holding, january, trades }

// Lists each cause that stands, then each trade that doesn't, and then the gap in the cash.
fn verdicts(fund: Str, custodian: Str, event_rows: [Str], trade_rows: [Str]) -> Text {
  steps = timeline(events(event_rows), trades(trade_rows), january(8))
  difference = holding(fund).cash.minus(holding(custodian).cash)
  accounts = settle_accounts(families(holding(fund), holding(custodian), steps), difference)
  var words = List<Text>()
  for account in accounts.list {
    for explanation in account.explanations {
      words.push(match explanation.cause {
        :missed(side, event) => "{side.name} missed {event.kind.name}"
        :unsettled(trade) => trade.id
      })
    }

    for each in account.unmatched { words.push("{each.trade.id} {each.reason.name}") }
    if account.is_ambiguous { words.push("ambiguous") }
  }

  if accounts.cash_gap is some(gap) { words.push("off by {gap}") }
  words.join(", ")
}

const two_trades: [Str] = ["buy,A,50,1000,06,09", "sell,B,10,300,06,09"]

test "trades stand when their shares and their cash fit" {
  expect verdicts("150 A, -700 cash", "100 A, 10 B", [], two_trades) == "T1, T2"
}

test "no trade stands when the cash is off by a cent" {
  expect verdicts("150 A, -700.01 cash", "100 A, 10 B", [], two_trades)
    == "T1 cash_does_not_fit, T2 cash_does_not_fit, off by -0.01"
}

test "one trade's error doesn't take the other with it, if the cash says which it is" {
  (fund, expected) = each(
    ("150 A, -1000 cash", "T1, T2 cash_does_not_fit"),
    ("150 A, 1 B, -700 cash", "T1, T2 only_cash_fits"),
    ("150 A, 10 B, -700 cash", "T1, T2 only_cash_fits"),
    ("150 A, 1 B, -1000 cash", "T1, T2 shares_do_not_fit"),
    ("150 A, 10 B, -1000 cash", "T1, T2 already_settled"),
  )
  expect verdicts(fund, "100 A, 10 B", [], two_trades) == expected
}

test "the cash tells apart two trades of the same size" {
  same_size = ["buy,A,50,1000,06,09", "buy,A,50,1010,06,09"]
  expect verdicts("50 A, -1000 cash", "", [], same_size) == "T1, T2 already_settled"
  expect verdicts("50 A, -1010 cash", "", [], same_size) == "T2, T1 already_settled"
  expect verdicts("50 A, -1005 cash", "", [], same_size)
    == "T1 already_settled, T2 cash_does_not_fit, ambiguous, off by 5.00"
}

test "the cash tells a pending trade from a missed split" {
  (split, trade) = (["04,split,A,,2,1,keep,,"], ["buy,A,50,900,03,09"])
  expect verdicts("200 A, -900 cash", "100 A", split, trade) == "T1"
  expect verdicts("200 A", "100 A", split, trade) == "custodian missed split, T1 already_settled"
}

test "trades that cancel out in shares still need their cash" {
  round_trip = ["buy,A,50,1000,06,09", "sell,A,50,1020,07,09"]
  expect verdicts("20 cash", "", [], round_trip) == "T1, T2"
  expect verdicts("", "", [], round_trip) == "T1 already_settled, T2 already_settled"
}

test "a missed event stands even if the cash is off" {
  expect verdicts("150 A, -905 cash", "200 A", ["04,split,A,,2,1,keep,,"], ["buy,A,50,900,05,09"])
    == "fund missed split, T1 cash_does_not_fit, off by -5.00"
}

test "twin trades are ambiguous, and the one due first is taken to have settled" {
  expect verdicts("5 A, -9 cash", "", [], ["buy,A,5,9,05,10", "buy,A,5,9,06,07"])
    == "T1, T2 already_settled, ambiguous"
}

test "an account that explains everything beats a refusal of the same amount" {
  // T2 has settled, and the custodian missed the split. Without those two surprises, the shares
  // would fit if T2 were pending, and the cash would fit if T1 had moved none.
  (split, rows) =
    (["04,split,B,,3,2,keep,,"], ["buy,A,10,500,05,09", "buy,B,50,500,05,09", "buy,B,7,80,06,09"])
  expect verdicts("10 A, 207 B, -580 cash", "150 B", split, rows)
    == "T1, custodian missed split, T3, T2 already_settled"
}

test "it's ambiguous which of two holdings' trades has the wrong cash, if they cost the same" {
  expect verdicts("5 A, 7 B, -9 cash", "", [], ["buy,A,5,9,05,10", "buy,B,7,9,06,10"])
    == "T1 cash_does_not_fit, ambiguous, T2, ambiguous"
}

test "a fee isn't put down to a purchase and a sale that happen to differ by it" {
  rows = ["buy,A,1,1000,06,09", "sell,B,1,1025,06,09", "buy,C,1,400,06,09"]
  expect verdicts("1 A, 1 C, -400 cash", "1 B", [], rows)
    == "T1 cash_does_not_fit, T2 cash_does_not_fit, T3 cash_does_not_fit, off by -25.00"
}

type Fate = pending | settled | shares_are_off
type Price = Int where 50 <= it <= 99
type Fee = Int where -49 <= it <= 49 and it != 0
data Order { is_sale: Bool, price: Price, fate: Fate }

test "cash that's off by less than any trade is reported, and no trade stands" (
  orders: [Order; 8],
  fee: Fee,
) {
  var rows = List<Text>(), fund = "{fee} cash", custodian = ""
  for index, order in orders {
    (side, sign) = if order.is_sale { ("sell", -1) } else { ("buy", 1) }
    rows.push("{side},S{index},1,{order.price},06,09")
    custodian.add(", 10 S{index}")
    fund.add(match order.fate {
      :pending => ", {10 + sign} S{index}, {-sign * order.price} cash"
      :settled => ", 10 S{index}"
      :shares_are_off => ", 15 S{index}, {-sign * order.price} cash"
    })
  }

  words = verdicts(fund, custodian, [], rows.map(row => row[..]))
  expect words.ends_with("off by {fee}.00") and words.split_text(", ").all(word => word.has(' '))
}

test "an old renaming isn't blamed for the company that now has the identifier" {
  renaming = "01,rename,A,B,,,,,"
  expect verdicts("150 A, -500 cash", "100 A", [renaming], ["buy,A,50,500,07,09"]) == "T1"
  expect verdicts("100 A", "200 A", [renaming, "05,split,A,,2,1,keep,,"], []) == "fund missed split"
}

type Lots = Int where 1 <= it <= 1000

test "an event that retired an identifier changes no verdict on the company that has it now" (
  lots: Lots,
) {
  retirement = each(
    "01,rename,A,Z,,,,,",
    "01,split,A,Z,1,3,cash,7,",
    "01,merger,A,Z,2,1,keep,,7",
    "01,merger,A,,,,,,7",
  )

  held = 10 * lots
  (event, after) = each(
    ("05,split,A,,2,1,keep,,", "{2 * held} A"),
    ("05,rename,A,B,,,,,", "{held} B"),
    ("05,merger,A,B,3,1,keep,,", "{3 * held} B"),
    ("05,merger,A,,,,,,1", "{held} cash"),
  )

  stray = each("", ", 1/7 A")
  (fund, custodian) = each(("{held} A{stray}", after), (after, "{held} A{stray}"))
  expect verdicts(fund, custodian, [retirement, event], [])
    == verdicts(fund, custodian, [event], [])

  (bought, purchase) = ("{held + 5} A, -9 cash{stray}", ["buy,A,5,9,07,09"])
  expect verdicts(bought, "{held} A", [retirement], purchase)
    == verdicts(bought, "{held} A", [], purchase)
}

test "a tie is flagged even if the first account that's tried fits" {
  rows = ["buy,A,5,100,06,09", "buy,A,5,101,06,09", "buy,B,5,51,06,09", "buy,B,5,50,06,09"]
  expect verdicts("10 A, 10 B, -151 cash", "5 A, 5 B", [], rows)
    == "T2, T1 already_settled, ambiguous, T4, T3 already_settled, ambiguous"
}
