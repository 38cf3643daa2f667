// Each test spoils a right answer, to see that the check notices.
import ./account { Unmatched }
import ./dividend { Dividend }
import ./reconcile { Outcome }
import ./samples { holding, january, number, reconciled, trades }

const two_purchases: [Str] = ["buy,A,50,1000,06,09", "buy,B,10,300,06,09"]

test "the last check refuses a trade that leaves shares or cash over" {
  outcome = reconciled("50 A, 9 B, -1300 cash", "", [], two_purchases)
  expect outcome.remainder == holding("9 B, -300 cash")
  expect trades_fit(outcome.accounts, outcome.remainder)
  expect not trades_fit(outcome.accounts, holding(each("1 A, -300 cash", "-300.01 cash", "")))
}

// Moves an amount from the second explanation to the first, so that they still add up.
fn with_amount_moved(outcome: Outcome, amount: Str) -> List<Account> {
  var accounts = copy outcome.accounts
  accounts[0].explanations[0].effect.add(holding(amount))
  accounts[0].explanations[1].effect.subtract(holding(amount))
  accounts
}

test "a trade can't explain another trade's shares or cash" {
  outcome = reconciled("60 A, -1300 cash", "", [], ["buy,A,50,1000,06,09", "buy,A,10,300,06,09"])
  expect trades_fit(with_amount_moved(outcome, ""), outcome.remainder)
  amount = each("1 A", "-1/3 A", "1 B", "0.01 cash", "-40 A, 700 cash")
  expect not trades_fit(with_amount_moved(outcome, amount), outcome.remainder)
}

test "a trade can't explain part of a missed split" {
  outcome =
    reconciled("150 A, -900 cash", "200 A", ["04,split,A,,2,1,keep,,"], ["buy,A,50,900,04,09"])
  expect trades_fit(outcome.accounts, outcome.remainder)

  // A trade on the day of a split is in the new shares, so this doubles it wrongly.
  expect not trades_fit(with_amount_moved(outcome, "-50 A"), outcome.remainder)
}

test "a trade's part of a cash-out is checked to the cent" {
  outcome = reconciled(
    "4 B, 980 cash",
    "3 B, 1004 cash",
    ["04,merger,A,B,1,3,cash,12,", "05,split,B,,1,1,keep,,"],
    ["buy,A,1,10,03,09", "buy,A,1,10,03,09"],
  )
  expect outcome.accounts[0].explanations.map(each => each.effect)
    == [holding("-6 cash"), holding("1 B, -18 cash")]
  amount = each("0.01 cash", "1 B, -12 cash", "1 A")
  expect not trades_fit(with_amount_moved(outcome, amount), outcome.remainder)
}

type Slip = dropped | flag_dropped | repeated | also_flagged | altered

test "every trade needs exactly one verdict" {
  outcome = reconciled("50 A, 9 B, -1300 cash", "", [], two_purchases)
  listed = trades(two_purchases)
  expect trades_are_answered(listed, outcome.accounts, outcome.remainder)

  var accounts = copy outcome.accounts
  match each(Slip.all) {
    :dropped => accounts[0].explanations.clear()
    :flag_dropped => accounts[1].unmatched.clear()
    :repeated => accounts[0].explanations.push(outcome.accounts[0].explanations[0])
    :also_flagged =>
      accounts[0].unmatched.push(Unmatched { trade: listed[0], reason: :already_settled })
    :altered => accounts[1].unmatched[0].trade.cash = Cash.zero()
  }

  expect not trades_are_answered(listed, accounts, outcome.remainder)
}

test "refusing trades that fit doesn't pass" {
  outcome = reconciled("50 A, 10 B, -1300 cash", "", [], two_purchases)
  listed = trades(two_purchases)
  expect trades_are_answered(listed, outcome.accounts, outcome.remainder)

  var accounts = copy outcome.accounts, remainder = Position.empty()
  refused_count = each(1, 2)
  for index in 0..refused_count {
    accounts[index].explanations.clear()
    accounts[index].unmatched.push(Unmatched { trade: listed[index], reason: :cash_does_not_fit })
    listed[index].apply(edit remainder)
  }

  // With no trade accepted, the other check has nothing to object to.
  expect trades_fit(accounts, remainder) == (refused_count == 2)
  expect not trades_are_answered(listed, accounts, remainder)
}

test "a blamed dividend has to be the only one, leave no cash over, and refuse no trade's cash" {
  outcome = reconciled("50 A, 9 B, -1300 cash", "", [], two_purchases)
  dividend = Dividend {
    security: "A",
    ex_date: january(4),
    pay_date: january(5),
    per_share: number("1"),
    shares: number("5"),
  }

  blamed = Payout { index: 0, dividend, is_due: true, worked_back: none, missed_by: :fund }
  expect blame_fits([blamed], outcome.accounts, outcome.remainder)
  expect not blame_fits([blamed, blamed], outcome.accounts, outcome.remainder)
  expect not blame_fits([blamed], outcome.accounts, holding("9 B, -300.01 cash"))

  refusal = reconciled("50 A, 10 B, -1000 cash", "", [], two_purchases)
  expect refusal.remainder == holding("10 B")
  expect not blame_fits([blamed], refusal.accounts, refusal.remainder)
}
