// Chooses one option for each family, so that their cash adds up to the difference in cash.
// One missed dividend may make up the rest.
import ./cash { Cash }
import ./story { Side }
import ./subsets { Subsets }

// A side may have missed a dividend, which would add `extra_cash` to an option's cash.
pub data Miss { payout: Size, side: Side, extra_cash: Cash }

// The cost says how unlikely the option is. A break is an option that refuses the family's trades.
pub data Option {
  cash: Cash,
  cost: Int,
  is_break: Bool = false,
  refuses_cash: Bool = false,  // it's a break, though the shares of some of those trades fit
  misses: List<Miss> = [],
}

pub data Fit {
  choices: List<Size>,   // which option each family takes
  ambiguous: Set<Size>,  // the families that take another option in an equally cheap fit
  miss: Miss?,
  has_rival_miss: Bool = false,  // an equally cheap fit blames another dividend, or none
}

// Notes where an equally cheap fit differs. One that blames no dividend is kept, and otherwise the
// one whose dividend comes first.
fn Fit.add_rival(edit self, take rival: Fit) {
  for family, choice in rival.choices {
    if choice != @choices[family] { @ambiguous.add(family) }
  }

  if rival.miss != @miss { @has_rival_miss = true }
  if @miss is some(own)
      and (rival.miss is none or (rival.miss is some(other) and other.payout < own.payout)) {
    (@choices, @miss) = (rival.choices, rival.miss)
  }
}

// A miss can only be blamed if its family takes the option that it came with.
type Suspect { family: Size, choice: Size, miss: Miss }

// A missed dividend is as unlikely as one missed event.
const miss_cost = 1

// A family takes an option other than its first.
type Switch {
  family: Size,
  choice: Size,
  extra_cash: Cash,
  extra_cost: Int,
  is_break: Bool,
  refuses_cash: Bool,
}

// Every single switch is tried, and this many combinations of them. More would find sums that
// match by chance, and then a real error in the cash would pass as explained.
const max_combinations = 10_000

// Each family's first option has to be its cheapest. Returns none if nothing that was tried fits.
pub fn fit_cash(families: [List<Option>], difference: Cash) -> Fit? {
  gap = gap_with_first_options(families, difference)
  switches = possible_switches(families)
  suspects = suspects_by_cash(families)
  var best: Fit? = none, lowest_cost = Int.max_value(), tried = 0
  for subset in Subsets.new(switches.size) {
    if subset.size > 1 { tried += 1 }
    if tried > max_combinations { break }
    chosen = subset.map(index => switches[index])
    left = gap.minus(Cash.total(chosen.map(switch => switch.extra_cash)))
    if not (left.is_zero() or suspects.has(left)) or not can_combine(chosen) { continue }

    // Some trade and some dividend would often add up to a fee or a wrong price by chance.
    if not left.is_zero() and chosen.any(switch => switch.refuses_cash) { continue }

    cost = chosen.sum(switch => switch.extra_cost) + if left.is_zero() { 0 } else { miss_cost }
    if cost > lowest_cost { continue }

    var choices = List.filled(families.size, Size(0))
    for switch in chosen { choices[switch.family] = switch.choice }
    for miss in ways_to_close(left, choices, suspects) {
      fit = Fit { choices, ambiguous: Set(), miss }
      if cost < lowest_cost {
        (best, lowest_cost) = (fit, cost)
      } else if edit best is some(earlier) {
        earlier.add_rival(fit)
      }
    }
  }

  best
}

pub fn gap_with_first_options(families: [List<Option>], difference: Cash) -> Cash {
  difference.minus(Cash.total(families.map(options => options[0].cash)))
}

fn possible_switches(families: [List<Option>]) -> List<Switch> {
  var switches = List<Switch>()
  for family, options in families {
    for choice in 1..options.size {
      extra_cash = options[choice].cash.minus(options[0].cash)
      extra_cost = options[choice].cost - options[0].cost
      (is_break, refuses_cash) = (options[choice].is_break, options[choice].refuses_cash)
      switches.push(Switch { family, choice, extra_cash, extra_cost, is_break, refuses_cash })
    }
  }

  // The likeliest go first, in case there are too many to combine.
  switches.sorted_by(switch => switch.extra_cost)
}

// They're looked up by their cash, so that any number of dividends uses up no combinations.
fn suspects_by_cash(families: [List<Option>]) -> Map<Cash, List<Suspect>> {
  var suspects = List<Suspect>()
  for family, options in families {
    for choice, option in options {
      for miss in option.misses { suspects.push(Suspect { family, choice, miss }) }
    }
  }

  suspects.sorted_by(suspect => suspect.miss.payout).group_by(suspect => suspect.miss.extra_cash)
}

// Returns no miss if nothing is left, and otherwise the first two, which is enough to show a tie.
fn ways_to_close(left: Cash, choices: [Size], suspects: Map<Cash, List<Suspect>>) -> List<Miss?> {
  if left.is_zero() { return [none] }

  var misses = List<Miss?>()
  matching = suspects.get(left) else return misses
  for suspect in matching {
    if choices[suspect.family] == suspect.choice { misses.push(suspect.miss) }
    if misses.size == 2 { break }
  }

  misses
}

// Only one switch may be to a break. Every family with a trade offers one, so that among a dozen
// trades, some would often add up to a fee or a wrong price by chance.
fn can_combine(switches: [Switch]) -> Bool {
  Set.of(switches.map(switch => switch.family)).size == switches.size
    and switches.count(switch => switch.is_break) <= 1
}
