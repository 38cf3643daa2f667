import server/scenarios { CommandResult }
import ./command { Files }
import ./deals { Deal, records_of, report_on }
import ./dividend { Dividend }
import ./samples { events, holding, january, number }

test "a trade under the old name doesn't change a dividend, though the shares don't fit"
    with scenarios {
  files = Files {
    date: january(6),
    fund: "AAA,110,\nZZZ,10,\n,,750.00",
    custodian: "BBB,95,\n,,1000.00",
    trades: """
      T1,buy,BBB,10,300.00,2027-01-05,2027-01-07
      T2,buy,ZZZ,10,50.00,2027-01-05,2027-01-07
      """,
    events: "2027-01-04,rename,AAA,BBB,,,,,",
    dividends: "AAA,2027-01-02,2027-01-20,1,",
  }

  stdout = """
    Holdings against the custodian on 2027-01-06
    A difference is the fund's figure minus the custodian's.

    Shares
      AAA: fund 110, custodian 0, difference +110
      BBB: fund 0, custodian 95, difference -95
        +110 AAA, -110 BBB: the fund missed the renaming of AAA to BBB on 2027-01-04
        +15 BBB: unresolved
      ZZZ: fund 10, custodian 0, difference +10
        +10 ZZZ, -50.00 cash: trade T2 (buy 10 ZZZ for 50.00 on 2027-01-05, due 2027-01-07) hasn't settled

    Cash
      fund 750.00, custodian 1000.00, difference -250.00
        -50.00: trade T2 hasn't settled
        +100.00: the dividend on 100 AAA (ex 2027-01-02, due 2027-01-20) hasn't been paid
        -300.00: unresolved

    Flags
      UNMATCHED: trade T1 (buy 10 BBB for 300.00 on 2027-01-05, due 2027-01-07): its cash fits, but its shares don't
      MISSED: the fund missed the renaming of AAA to BBB on 2027-01-04

    Unresolved remainder
      +15 BBB
      -300.00 cash

    """
  expect files.run() == CommandResult { exit_code: 1, stdout }
}

type Held = Int where 51 <= it <= 200
type Traded = Int where -50 <= it <= 50

// What follows the renaming of A to B, and comes before any trade.
table Sequel | rows: List<Text>           | security: Str | ratio: Int {
  nothing    | []                         | "B"           | 1
  split      | ["05,split,B,,2,1,keep,,"] | "B"           | 2
  renaming   | ["05,rename,B,C,,,,,"]     | "C"           | 1
}

test "after a missed renaming, a dividend is on what was held, whatever the custodian shows" (
  held: Held,
  drawn: Traded,
) {
  set_time_limit(120s)
  (sequel, traded) = (each(Sequel.all), each(0, drawn))
  (keeps_old_name, has_shortfall, has_fee) =
    (each(false, true), each(false, true), each(false, true))

  // In these only the cash could show what the fund booked, as README.md says.
  needs_cash = (sequel == :split and traded == 0 and has_shortfall)
    or (sequel == :renaming and traded < 0 and not has_shortfall)
  if keeps_old_name and needs_cash and has_fee { return }

  var deals: List<Deal> = [Deal { security: "Z", shares: 10, dollars: 5000 }]
  if traded != 0 {
    deals.push(Deal { security: sequel.security, shares: traded, dollars: 3000 })
  }

  var records = records_of(deals, held + if has_fee { 100_000 } else { 0 })
  records.events = events((["04,rename,A,B,,,,,"] + sequel.rows).map(row => row[..]))
  records.dividends = [
    Dividend {
      security: "A",
      ex_date: january(2),
      pay_date: january(20),
      per_share: number("1"),
      shares: none,
    },
  ]

  records.custodian.add(holding("{held * sequel.ratio} {sequel.security}"))
  if has_shortfall { records.custodian.add(holding("-1/7 {sequel.security}")) }
  records.fund.add(
    holding(
      if keeps_old_name {
        "{held * sequel.ratio + traded} A, {-traded} {sequel.security}"
      } else {
        "{held} A"
      }
    )
  )

  printed = report_on(records)
  expect printed.other_cash.map(line => line.amount) == [holding("{held} cash")]
  expect printed.refused_for_cash().is_empty() or has_fee
}
