// Chooses one option for each family, so that their cash adds up to the difference in cash.
// One missed dividend may make up the rest.
import ./cash { Cash }
import ./limit { Limit }
import ./side { Side }

// A side may have missed a dividend, which would add `extra_cash` to an option's cash.
pub data Miss { payout: Size, side: Side, extra_cash: Cash }

// What an option supposes about the cash of its family's trades.
pub type TradeCash =
  | as_expected        // it has moved for each trade that isn't shown to have settled
  | wrong_with_shares  // it's wrong, and no trade's shares would have explained anything either
  | wrong_alone        // it's wrong, so a trade whose shares fit is refused for its cash

// The cost says how unlikely the option is.
pub data Option {
  cash: Cash,
  cost: Int,
  trade_cash: TradeCash = :as_expected,
  misses: List<Miss> = [],
}

pub data Fit {
  choices: List<Size>,           // which option each family takes
  ambiguous: Set<Size> = Set(),  // the families that take another option in an equally cheap fit
  miss: Miss? = none,
  has_rival_miss: Bool = false,  // an equally cheap fit blames another dividend, or none
}

// Notes where an equally cheap fit differs. One that blames no dividend is kept, and otherwise the
// one whose dividend comes first.
fn Fit.add_rival(edit self, take rival: Fit) {
  for family, choice in rival.choices {
    if choice != @choices[family] { @ambiguous.add(family) }
  }

  @ambiguous.add_all(rival.ambiguous)
  if rival.miss != @miss { @has_rival_miss = true }
  if @miss is some(own)
      and (rival.miss is none or (rival.miss is some(other) and other.payout < own.payout)) {
    (@choices, @miss) = (rival.choices, rival.miss)
  }
}

// A miss that came with an option can only be blamed if that family makes that choice.
type Suspect { miss: Miss, family_and_choice: (Size, Size)? }

fn Suspect.goes_with(self, choices: [Size]) -> Bool {
  (family, choice) = @family_and_choice else return true
  choices[family] == choice
}

// A missed dividend is as unlikely as one missed event.
const miss_cost = 1

// A family takes an option other than its first.
type Switch { family: Size, choice: Size, extra_cash: Cash, extra_cost: Int, trade_cash: TradeCash }

fn Switch.has_wrong_cash(self) -> Bool { @trade_cash != :as_expected }

fn Switch.refuses_trade_for_cash(self) -> Bool { @trade_cash == :wrong_alone }

// Every single switch is tried, and this many combinations of them. More would find sums that
// match by chance, and then a real error in the cash would pass as explained.
const max_combinations = 10_000

// If that isn't all, as many again are tried among the switches that cost no more than this, so
// that unlikely ones can't crowd them out.
const likely_cost = 2

pub data CashSearch {
  fit: Fit?,  // none if nothing that was tried fits
  limit_reached: Limit?,
}

// Each family's first option has to be its cheapest, and can't refuse a trade for its cash.
// `other_misses` can be blamed whichever options are taken.
pub fn fit_cash(
  families: [List<Option>],
  difference: Cash,
  other_misses: [Miss] = [],
) -> CashSearch {
  gap = gap_with_first_options(families, difference)
  suspects = suspects_by_cash(families, other_misses)

  // Every family with a pending trade could have it refused for its cash. Those switches are
  // looked up by their cash, so that any number of them uses up no combinations.
  var switches = possible_switches(families)
  refusing = switches.filter(Switch.refuses_trade_for_cash).group_by(switch => switch.extra_cash)
  switches.retain(switch => not switch.refuses_trade_for_cash())

  tried = combinations_to_try(switches)
  var best = Best { family_count: families.size }
  for combination in tried.list {
    chosen = combination.map(index => switches[index])
    left = gap.minus(Cash.total(chosen.map(switch => switch.extra_cash)))

    // What's left is a dividend or one family's trades, and never both. Some trade and some
    // dividend would often add up to a fee or a wrong price by chance.
    if left.is_zero() {
      best.offer_alone(chosen)
    } else if suspects.get(left) is some(matching) {
      best.offer_with_miss(chosen, matching)
    }

    if refusing.get(left) is some(matching) { best.offer_with_refused_cash(chosen, matching) }
  }

  CashSearch { fit: best.fit, limit_reached: tried.limit_reached }
}

// The cheapest fit so far.
type Best { family_count: Size, fit: Fit? = none, cost: Int = Int.max_value() }

fn Best.offer(edit self, take fit: Fit, cost: Int) {
  if cost < @cost {
    (@fit, @cost) = (fit, cost)
  } else if cost == @cost and edit @fit is some(earlier) {
    earlier.add_rival(fit)
  }
}

fn Best.offer_alone(edit self, chosen: [Switch]) {
  cost = total_cost(chosen)
  if cost > @cost { return }
  @offer(Fit { choices: choices_after(chosen, @family_count) }, cost)
}

// Offers the first two suspects that go with the switches, which is enough to show a tie.
fn Best.offer_with_miss(edit self, chosen: [Switch], matching: [Suspect]) {
  cost = total_cost(chosen) + miss_cost
  if cost > @cost { return }

  choices = choices_after(chosen, @family_count)
  var offered = 0
  for suspect in matching {
    if not suspect.goes_with(choices) { continue }
    @offer(Fit { choices, miss: suspect.miss }, cost)
    offered += 1
    if offered == 2 { break }
  }
}

// Offers the first of `matching` that can join. It's a tie if another would do at the same cost.
fn Best.offer_with_refused_cash(edit self, chosen: [Switch], matching: [Switch]) {
  added = matching.first_where(each => each.can_join(chosen)) else return
  cost = total_cost(chosen) + added.extra_cost
  if cost > @cost { return }

  tied = matching.filter_map(
    each => if each.extra_cost == added.extra_cost and each.can_join(chosen) {
      each.family
    } else {
      none
    }
  )

  choices = choices_after(chosen + [added], @family_count)
  @offer(Fit { choices, ambiguous: if tied.size > 1 { Set.of(tied) } else { Set() } }, cost)
}

fn total_cost(switches: [Switch]) -> Int { switches.sum(switch => switch.extra_cost) }

fn choices_after(switches: [Switch], family_count: Size) -> List<Size> {
  var choices = List.filled(family_count, Size(0))
  for switch in switches { choices[switch.family] = switch.choice }
  choices
}

pub fn gap_with_first_options(families: [List<Option>], difference: Cash) -> Cash {
  difference.minus(Cash.total(families.map(options => options[0].cash)))
}

fn possible_switches(families: [List<Option>]) -> List<Switch> {
  var switches = List<Switch>()
  for family, options in families {
    for choice in 1..options.size {
      extra_cash = options[choice].cash.minus(options[0].cash)
      extra_cost = options[choice].cost - options[0].cost
      trade_cash = options[choice].trade_cash
      switches.push(Switch { family, choice, extra_cash, extra_cost, trade_cash })
    }
  }

  // The likeliest go first, in case there are too many to combine.
  switches.sorted_by(switch => switch.extra_cost)
}

// They're looked up by their cash, so that any number of dividends uses up no combinations.
fn suspects_by_cash(families: [List<Option>], other_misses: [Miss]) -> Map<Cash, List<Suspect>> {
  var suspects = other_misses.map(miss => Suspect { miss, family_and_choice: none })
  for family, options in families {
    for choice, option in options {
      for miss in option.misses {
        suspects.push(Suspect { miss, family_and_choice: (family, choice) })
      }
    }
  }

  suspects.sorted_by(suspect => suspect.miss.payout).group_by(suspect => suspect.miss.extra_cash)
}

// Only one switch may have wrong cash. Every family with a trade offers one, so that among a dozen
// trades, some would often add up to a fee or a wrong price by chance.
fn Switch.can_join(self, others: [Switch]) -> Bool {
  others.all(
    other => other.family != @family and not (other.has_wrong_cash() and @has_wrong_cash())
  )
}

// The sets of switches that can be taken together, smallest first. Each is a list of indexes.
type Combinations { list: List<List<Size>>, limit_reached: Limit? }

fn combinations_to_try(switches: [Switch]) -> Combinations {
  var tried = Combinations.new(switches)
  if tried.limit_reached is not none {
    likely = switches.count(switch => switch.extra_cost <= likely_cost)
    tried.list.append(Combinations.new(switches[..likely]).list)
  }

  tried
}

fn Combinations.new(switches: [Switch]) -> Combinations {
  indexes = List<Size>.filled_by(switches.size, index => index)
  as_expected = indexes.filter(index => not switches[index].has_wrong_cash())
  var list: List<List<Size>> = [[]], extended = 0
  while extended < list.size {
    smaller = copy list[extended]
    extended += 1
    chosen = smaller.map(index => switches[index])

    // This saves going through every pair of thousands of switches with wrong cash.
    candidates: [Size] = if chosen.any(Switch.has_wrong_cash) { as_expected } else { indexes }
    first = candidates.partition_point(index => smaller.last() is some(last) and index <= last)
    for index in candidates[first..] {
      if not switches[index].can_join(chosen) { continue }
      if list.size > switches.size + max_combinations {
        return Combinations { list, limit_reached: :combinations }
      }

      list.push(smaller + [index])
    }
  }

  Combinations { list, limit_reached: none }
}
