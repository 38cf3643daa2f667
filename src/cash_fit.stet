// Chooses one option for each family, so that their cash adds up to the difference in cash.
import ./cash { Cash }
import ./subsets { Subsets }

// The cost says how unlikely the option is. A break is an option that refuses the family's trades.
pub data Option { cash: Cash, cost: Int, is_break: Bool = false }

pub data Fit {
  choices: List<Size>,   // which option each family takes
  ambiguous: Set<Size>,  // the families that take another option in an equally cheap fit
}

// A family takes an option other than its first.
type Switch { family: Size, choice: Size, extra_cash: Cash, extra_cost: Int, is_break: Bool }

// Every single switch is tried, and this many combinations of them. More would find sums that
// match by chance, and then a real error in the cash would pass as explained.
const max_combinations = 10_000

// Each family's first option has to be its cheapest. Returns none if nothing that was tried fits.
pub fn fit_cash(families: [List<Option>], difference: Cash) -> Fit? {
  gap = gap_with_first_options(families, difference)
  switches = possible_switches(families)
  var best: Fit? = none, lowest_cost = Int.max_value(), tried = 0
  for subset in Subsets.new(switches.size) {
    if subset.size > 1 { tried += 1 }
    if tried > max_combinations { break }
    chosen = subset.map(index => switches[index])
    if not closes_gap(chosen, gap) { continue }

    var choices = List.filled(families.size, Size(0))
    for switch in chosen { choices[switch.family] = switch.choice }
    cost = chosen.sum(switch => switch.extra_cost)
    if cost < lowest_cost {
      (best, lowest_cost) = (Fit { choices, ambiguous: Set() }, cost)
    } else if cost == lowest_cost and edit best is some(fit) {
      for family, choice in choices {
        if choice != fit.choices[family] { fit.ambiguous.add(family) }
      }
    }
  }

  best
}

pub fn gap_with_first_options(families: [List<Option>], difference: Cash) -> Cash {
  difference.minus(Cash.total(families.map(options => options[0].cash)))
}

fn possible_switches(families: [List<Option>]) -> List<Switch> {
  var switches = List<Switch>()
  for family, options in families {
    for choice in 1..options.size {
      extra_cash = options[choice].cash.minus(options[0].cash)
      extra_cost = options[choice].cost - options[0].cost
      is_break = options[choice].is_break
      switches.push(Switch { family, choice, extra_cash, extra_cost, is_break })
    }
  }

  // The likeliest go first, in case there are too many to combine.
  switches.sorted_by(switch => switch.extra_cost)
}

// Only one switch may be to a break. Every family with a trade offers one, so that among a dozen
// trades, some would often add up to a fee or a wrong price by chance.
fn closes_gap(switches: [Switch], gap: Cash) -> Bool {
  Cash.total(switches.map(switch => switch.extra_cash)) == gap
    and Set.of(switches.map(switch => switch.family)).size == switches.size
    and switches.count(switch => switch.is_break) <= 1
}
