// Dividends, which the fund books on the ex-date and the custodian on the pay date.
import big
import time { Date }
import ./cash { Cash }
import ./fraction { Fraction }
import ./row { Row, read_distinct, read_rows }
import ./side { Side }

pub data Dividend {
  security: Text,
  ex_date: Date,
  pay_date: Date,
  per_share: Fraction,
  shares: Fraction?,  // none if the file leaves them to be worked out
}

pub fn Dividend.is_due(self, statement_date: Date) -> Bool { @pay_date <= statement_date }

fn Dividend.dates(self) -> Text { "(ex {@ex_date}, due {@pay_date})" }

pub Dividend is Shown {
  fn text(self) -> Text { "the dividend on {@security} {@dates()}" }
}

// A dividend whose ex-date has come, as it stands on the statement date.
pub data Payout {
  index: Size,  // its place among the payouts, which are in the file's order
  dividend: Dividend,
  is_due: Bool,
  worked_back: Fraction?,  // what the fund's books held on the ex-date, unless that's hidden
  missed_by: Side? = none,
  is_ambiguous: Bool = false,  // it's blamed, but another account fits just as well
}

// Returns none if they can't be worked out.
pub fn Payout.shares(self) -> Fraction? {
  claim if @dividend.shares is not none { result == @dividend.shares }

  @dividend.shares else @worked_back
}

// Whether the shares depend on which events the fund is blamed for missing.
pub fn Payout.is_worked_back(self) -> Bool { @dividend.shares is none and @worked_back is not none }

// What the dividend adds to the fund's cash minus the custodian's.
pub fn Payout.effect(self) -> Cash {
  spec cents = result.cents.value()
  spec at_fund_only = if @is_due {
    @missed_by is some(:custodian)
  } else {
    @missed_by is not some(:fund)
  }

  spec at_custodian_only = @is_due and @missed_by is some(:fund)

  // If just one side has booked it, it explains its own amount to the nearest cent.
  claim if @shares() is some(count) and (at_fund_only or at_custodian_only) {
    big.is_rounded_quotient(
      if at_fund_only { cents } else { -cents },
      100 * count.top() * @dividend.per_share.top(),
      count.bottom() * @dividend.per_share.bottom(),
      :half_up,
    )
  } else {
    cents == 0
  }

  shares = @shares() else return Cash.zero()
  amount = Cash.value_of(shares, @dividend.per_share)
  at_fund = if @missed_by is some(:fund) { Cash.zero() } else { amount }
  at_custodian = if @is_due and @missed_by is not some(:custodian) { amount } else { Cash.zero() }
  at_fund.minus(at_custodian)
}

pub fn total_effect(payouts: [Payout]) -> Cash { Cash.total(payouts.map(Payout.effect)) }

pub fn Payout.is_unmatched(self) -> Bool { @shares() is none and not @is_due }

pub fn Payout.is_flagged(self) -> Bool {
  @is_unmatched() or @missed_by is not none or @is_ambiguous
}

pub Payout is Shown {
  fn text(self) -> Text {
    shares = @shares() else return "{@dividend}"
    "the dividend on {shares} {@dividend.security} {@dividend.dates()}"
  }
}

const columns: [Str] = ["security", "ex_date", "pay_date", "per_share", "shares"]

pub fn read_list(text: Str) -> List<Dividend> {
  read_distinct(read_rows(text, columns), read_dividend, "dividend", Dividend.identity)
}

fn Dividend.identity(self) -> (Text, Date, Date) { (@security, @ex_date, @pay_date) }

fn read_dividend(row: Row) -> Dividend {
  (ex_date, pay_date) = (row.date("ex_date"), row.date("pay_date"))
  if pay_date < ex_date { fail row.problem("the dividend is paid before its ex-date") }
  Dividend {
    security: row.name("security"),
    ex_date,
    pay_date,
    per_share: row.positive_number("per_share"),
    shares: if row.has("shares") { row.number("shares") } else { none },
  }
}
