// Runs the real main on funds that come near the search's limits, or reach them.
import server/scenarios { CommandResult }
import ./command { Files }

test "a holding's lines say so if the search gave up on it" with scenarios {
  var trades = "", flags = ""
  for index in 1..=30 {
    trades.add("T{index.zero_pad(2)},buy,AAA,10,100.00,2027-01-14,2027-01-18\n")
    trade = "trade T{index.zero_pad(2)} (buy 10 AAA for 100.00 on 2027-01-14, due 2027-01-18)"
    flags.add("  UNMATCHED: {trade}: its cash fits, but its shares don't\n")
  }

  files = Files { fund: "AAA,405,\n,,2000.00", custodian: "AAA,100,\n,,5000.00", trades }
  stdout = """
    Holdings against the custodian on 2027-01-15
    A difference is the fund's figure minus the custodian's.

    Shares
      AAA: fund 405, custodian 100, difference +305
        +305 AAA: unresolved
          there are too many combinations of its trades and events to test them all

    Cash
      fund 2000.00, custodian 5000.00, difference -3000.00
        -3000.00: unresolved

    Flags
    {flags}
    Unresolved remainder
      +305 AAA
      -3000.00 cash

    """
  expect files.run() == CommandResult { exit_code: 1, stdout }
}

test "a fee beside 15 day trades refuses them all, and Cash says that a limit was reached"
    with scenarios {
  var trades = "", flags = ""
  for index in 1..=15 {
    number = index.zero_pad(2)
    for (id, side, price) in [("B", "buy", "1000.00"), ("S", "sell", "1010.00")] {
      trades.add("{id}{number},{side},R{number},100,{price},2027-01-14,2027-01-18\n")
      deal = "{side} 100 R{number} for {price} on 2027-01-14, due 2027-01-18"
      flags.add("  UNMATCHED: trade {id}{number} ({deal}): its shares fit, but its cash doesn't\n")
    }
  }

  files = Files { fund: ",,5150.00", custodian: ",,4965.00", trades }
  stdout = """
    Holdings against the custodian on 2027-01-15
    A difference is the fund's figure minus the custodian's.

    Shares
      Every holding agrees.

    Cash
      fund 5150.00, custodian 4965.00, difference +185.00
        +185.00: unresolved
          counting the pending trades' cash would leave +35.00
        there are too many combinations to test them all

    Flags
    {flags}
    Unresolved remainder
      +185.00 cash

    """
  expect files.run("--short") == CommandResult { exit_code: 1, stdout }
}
