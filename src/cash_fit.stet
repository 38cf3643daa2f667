// Chooses one option for each family, so that their cash adds up to the difference in cash.
// One missed dividend may make up the rest.
import ./cash { Cash }
import ./limit { Limit }
import ./side { Side }

// A side may have missed a dividend, which would add `extra_cash` to an option's cash.
pub data Miss { payout: Size, side: Side, extra_cash: Cash }

// What an option supposes about the cash of its family's trades.
pub type TradeCash =
  | as_expected        // it has moved for each trade that isn't shown to have settled
  | wrong_with_shares  // it's wrong, and no trade's shares would have explained anything either
  | wrong_alone        // it's wrong, so a trade whose shares fit is refused for its cash

// The cost says how unlikely the option is.
pub data Option {
  cash: Cash,
  cost: Int,
  trade_cash: TradeCash = :as_expected,
  misses: List<Miss> = [],
}

pub data Fit {
  choices: List<Size>,   // which option each family takes
  ambiguous: Set<Size>,  // the families that take another option in an equally cheap fit
  miss: Miss?,
  has_rival_miss: Bool = false,  // an equally cheap fit blames another dividend, or none
}

// Notes where an equally cheap fit differs. One that blames no dividend is kept, and otherwise the
// one whose dividend comes first.
fn Fit.add_rival(edit self, take rival: Fit) {
  for family, choice in rival.choices {
    if choice != @choices[family] { @ambiguous.add(family) }
  }

  @ambiguous.add_all(rival.ambiguous)
  if rival.miss != @miss { @has_rival_miss = true }
  if @miss is some(own)
      and (rival.miss is none or (rival.miss is some(other) and other.payout < own.payout)) {
    (@choices, @miss) = (rival.choices, rival.miss)
  }
}

// A miss can only be blamed if its family takes the option that it came with.
type Suspect { family: Size, choice: Size, miss: Miss }

// A missed dividend is as unlikely as one missed event.
const miss_cost = 1

// A family takes an option other than its first.
type Switch { family: Size, choice: Size, extra_cash: Cash, extra_cost: Int, trade_cash: TradeCash }

fn Switch.has_wrong_cash(self) -> Bool { @trade_cash != :as_expected }

// Every single switch is tried, and this many combinations of them. More would find sums that
// match by chance, and then a real error in the cash would pass as explained.
const max_combinations = 10_000

// If that isn't all, as many again are tried among the switches that cost no more than this, so
// that unlikely ones can't crowd them out.
const likely_cost = 2

// The cheapest fit so far.
type Best { fit: Fit? = none, cost: Int = Int.max_value() }

fn Best.offer(edit self, take fit: Fit, cost: Int) {
  if cost < @cost {
    (@fit, @cost) = (fit, cost)
  } else if cost == @cost and edit @fit is some(earlier) {
    earlier.add_rival(fit)
  }
}

pub data CashSearch {
  fit: Fit?,  // none if nothing that was tried fits
  limit_reached: Limit?,
}

// Each family's first option has to be its cheapest, and can't refuse a trade for its cash.
pub fn fit_cash(families: [List<Option>], difference: Cash) -> CashSearch {
  gap = gap_with_first_options(families, difference)
  suspects = suspects_by_cash(families)

  // Every family with a pending trade could have it refused for its cash. Those switches are
  // looked up by their cash, so that any number of them uses up no combinations.
  var switches = possible_switches(families)
  wrong_alone = switches
    .filter(switch => switch.trade_cash == :wrong_alone)
    .group_by(switch => switch.extra_cash)
  switches.retain(switch => switch.trade_cash != :wrong_alone)

  var tried = Combinations.new(switches)
  likely = switches.count(switch => switch.extra_cost <= likely_cost)
  if tried.limit_reached is not none {
    tried.list.append(Combinations.new(switches[..likely]).list)
  }

  var best = Best {}
  for combination in tried.list {
    chosen = combination.map(index => switches[index])
    left = gap.minus(Cash.total(chosen.map(switch => switch.extra_cash)))
    cost = chosen.sum(switch => switch.extra_cost)

    // What's left is a dividend or one of those switches, and never both. Some trade and some
    // dividend would often add up to a fee or a wrong price by chance.
    closed_cost = cost + if left.is_zero() { 0 } else { miss_cost }
    if (left.is_zero() or suspects.has(left)) and closed_cost <= best.cost {
      choices = choices_after(chosen, families.size)
      for miss in ways_to_close(left, choices, suspects) {
        best.offer(Fit { choices, ambiguous: Set(), miss }, closed_cost)
      }
    }

    matching = wrong_alone.get(left) else continue
    last = matching.first_where(each => each.can_join(chosen)) else continue
    if cost + last.extra_cost > best.cost { continue }
    best.offer(last.fit_beside(chosen, matching, families.size), cost + last.extra_cost)
  }

  CashSearch { fit: best.fit, limit_reached: tried.limit_reached }
}

fn choices_after(switches: [Switch], family_count: Size) -> List<Size> {
  var choices = List.filled(family_count, Size(0))
  for switch in switches { choices[switch.family] = switch.choice }
  choices
}

// It's a tie if more than one of the `matching` switches would do at the same cost.
fn Switch.fit_beside(self, chosen: [Switch], matching: [Switch], family_count: Size) -> Fit {
  tied = matching.filter_map(
    other => if other.extra_cost == @extra_cost and other.can_join(chosen) {
      other.family
    } else {
      none
    }
  )

  Fit {
    choices: choices_after(chosen + [self], family_count),
    ambiguous: if tied.size > 1 { Set.of(tied) } else { Set() },
    miss: none,
  }
}

pub fn gap_with_first_options(families: [List<Option>], difference: Cash) -> Cash {
  difference.minus(Cash.total(families.map(options => options[0].cash)))
}

fn possible_switches(families: [List<Option>]) -> List<Switch> {
  var switches = List<Switch>()
  for family, options in families {
    for choice in 1..options.size {
      extra_cash = options[choice].cash.minus(options[0].cash)
      extra_cost = options[choice].cost - options[0].cost
      trade_cash = options[choice].trade_cash
      switches.push(Switch { family, choice, extra_cash, extra_cost, trade_cash })
    }
  }

  // The likeliest go first, in case there are too many to combine.
  switches.sorted_by(switch => switch.extra_cost)
}

// They're looked up by their cash, so that any number of dividends uses up no combinations.
fn suspects_by_cash(families: [List<Option>]) -> Map<Cash, List<Suspect>> {
  var suspects = List<Suspect>()
  for family, options in families {
    for choice, option in options {
      for miss in option.misses { suspects.push(Suspect { family, choice, miss }) }
    }
  }

  suspects.sorted_by(suspect => suspect.miss.payout).group_by(suspect => suspect.miss.extra_cash)
}

// Returns no miss if nothing is left, and otherwise the first two, which is enough to show a tie.
fn ways_to_close(left: Cash, choices: [Size], suspects: Map<Cash, List<Suspect>>) -> List<Miss?> {
  if left.is_zero() { return [none] }

  var misses = List<Miss?>()
  matching = suspects.get(left) else return misses
  for suspect in matching {
    if choices[suspect.family] == suspect.choice { misses.push(suspect.miss) }
    if misses.size == 2 { break }
  }

  misses
}

// Only one switch may have wrong cash. Every family with a trade offers one, so that among a dozen
// trades, some would often add up to a fee or a wrong price by chance.
fn Switch.can_join(self, others: [Switch]) -> Bool {
  others.all(
    other => other.family != @family and not (other.has_wrong_cash() and @has_wrong_cash())
  )
}

// The sets of switches that can be taken together, smallest first. Each is a list of indexes.
type Combinations { list: List<List<Size>>, limit_reached: Limit? }

fn Combinations.new(switches: [Switch]) -> Combinations {
  indexes = List<Size>.filled_by(switches.size, index => index)
  as_expected = indexes.filter(index => not switches[index].has_wrong_cash())
  var list: List<List<Size>> = [[]], extended = 0
  while extended < list.size {
    smaller = copy list[extended]
    extended += 1
    chosen = smaller.map(index => switches[index])

    // This saves going through every pair of thousands of switches with wrong cash.
    candidates: [Size] = if chosen.any(Switch.has_wrong_cash) { as_expected } else { indexes }
    first = candidates.partition_point(index => smaller.last() is some(last) and index <= last)
    for index in candidates[first..] {
      if not switches[index].can_join(chosen) { continue }
      if list.size > switches.size + max_combinations {
        return Combinations { list, limit_reached: :combinations }
      }

      list.push(smaller + [index])
    }
  }

  Combinations { list, limit_reached: none }
}
