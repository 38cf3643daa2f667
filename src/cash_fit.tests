import big { Integer }

fn cents(count: Int) -> Cash { Cash { cents: Integer.from_int(count) } }

// Each option costs one more than the one before it.
fn options(amounts: [Int]) -> List<Option> {
  List.filled_by(amounts.size, index => Option { cash: cents(amounts[index]), cost: index })
}

fn chosen(families: [List<Option>], difference: Int) -> Text {
  fit = fit_cash(families, cents(difference)).fit else return "no fit"
  "{fit.choices}, unsure of {fit.ambiguous.keys()}"
}

test "takes the cheapest options that add up" {
  families = [options([100, 0, 30]), options([70, 0])]
  expect chosen(families, 170) == "[0, 0], unsure of []"
  expect chosen(families, 100) == "[0, 1], unsure of []"
  expect chosen(families, 30) == "[2, 1], unsure of []"
  expect chosen(families, 171) == "no fit"
  expect chosen([], 0) == "[], unsure of []" and chosen([], 1) == "no fit"
}

test "a family takes only one option" { expect chosen([options([0, 1, 2])], 3) == "no fit" }

test "names the families that a tie leaves open" {
  expect chosen([options([5, 0]), options([9, 0]), options([5, 0])], 14)
    == "[1, 0, 0], unsure of [0, 2]"
}

test "a single switch is found among any number" {
  families = List.filled_by(max_combinations + 5, index => options([0, 1_000_000 + index]))
  fit = fit_cash(families, cents(1_000_000 + families.size - 1)).fit else panic("no fit")
  expect fit.choices.sum() == 1 and fit.choices.last() == 1
}

type Amount = Int where -4 <= it <= 4
type Cost = Int where 0 <= it <= 2
data Drawn { amount: Amount, cost: Cost, trade_cash: TradeCash }

fn Drawn.option(self, misses: [Miss] = []) -> Option {
  Option { cash: cents(@amount), cost: @cost, trade_cash: @trade_cash, misses }
}

// How many of the three families switch to an option in which their trades' cash is wrong.
fn wrong_switches(choices: [Size], taken: [Option]) -> Int {
  [0, 1, 2].count(family => choices[family] > 0 and taken[family].trade_cash != :as_expected)
}

fn cheapest_first(drawn: [Option]) -> List<Option> {
  var sorted = drawn.sorted_by(option => option.cost)
  if sorted[0].trade_cash == :wrong_alone { sorted[0].trade_cash = :wrong_with_shares }
  sorted
}

test "agrees with trying everything" (drawn: [[Drawn; 3]; 3]) {
  difference = each(-4..=4)
  families = drawn.map(row => cheapest_first(row.map(one => one.option())))

  var costs = Map<List<Size>, Int>()
  for number in 0..27 {
    choices: List<Size> = [number / 9, number / 3 % 3, number % 3]
    taken = List.filled_by(3, family => families[family][choices[family]])
    if wrong_switches(choices, taken) > 1 { continue }
    if Cash.total(taken.map(option => option.cash)) == cents(difference) {
      costs[choices] = taken.sum(option => option.cost)
    }
  }

  (fit, lowest) = (fit_cash(families, cents(difference)).fit, costs.values().min())
  expect (fit is none) == costs.is_empty()
  if fit is some(found) {
    expect costs.get(found.choices) == lowest
    expect found.ambiguous.is_empty() == (costs.count((_, cost) => cost == lowest) == 1)
  }
}

fn miss(payout: Size, amount: Int) -> Miss {
  Miss { payout, side: :fund, extra_cash: cents(amount) }
}

test "any number of dividends leaves the combinations for the families" {
  misses = List.filled_by(max_combinations, index => miss(index, 1_000 * (index + 1)))
  families = [options([0, 1]), options([0, 2]), [Option { cash: cents(0), cost: 0, misses }]]
  expect fit_cash(families, cents(3)).fit?.choices == [1, 1, 0]
  expect fit_cash(families, cents(1_000 * max_combinations + 3)).fit?.miss == misses.last()
}

// Each family has two dividends. Their amounts depend on its option, and the file interleaves them.
// There may be one more, which belongs to no family.
test "with dividends, agrees with trying everything" (
  drawn: [[(Drawn, [Amount; 2]); 2]; 3],
  other: Amount,
) {
  difference = each(-4..=4)
  other_misses = [miss(6, each(0, other))].filter(one => not one.extra_cash.is_zero())
  families = List.filled_by(3, family => {
    cheapest_first(drawn[family].map(((one, amounts)) => {
      misses = [miss(family, amounts[0]), miss(5 - family, amounts[1])]
      one.option(misses.filter(each => not each.extra_cash.is_zero()))
    }))
  })

  var fits = List<(Int, List<Size>, Miss?)>()
  for number in 0..8 {
    choices: List<Size> = [number / 4, number / 2 % 2, number % 2]
    taken = List.filled_by(3, family => families[family][choices[family]])
    if wrong_switches(choices, taken) > 1 { continue }
    left = cents(difference).minus(Cash.total(taken.map(option => option.cash)))
    cost = taken.sum(option => option.cost)
    if left.is_zero() { fits.push((cost, choices, none)) }
    if taken.any(option => option.trade_cash == :wrong_alone) { continue }
    for each in taken.flat_map(option => option.misses) + other_misses {
      if each.extra_cash == left { fits.push((cost + 1, choices, each)) }
    }
  }

  lowest = fits.map(each => each.0).min()
  fits.retain(each => each.0 == lowest)
  found = fit_cash(families, cents(difference), other_misses).fit
  expect (found is none) == fits.is_empty()
  if found is some(fit) {
    expect fits.any(each => each.1 == fit.choices and each.2 == fit.miss)
    expect fits.all(each => (each.2?.payout else -1) >= (fit.miss?.payout else -1))
    expect fit.has_rival_miss == fits.any(each => each.2 != fit.miss)
    expect fit.ambiguous.keys().sorted() == List<Size>
      .filled_by(3, family => family)
      .filter(family => fits.any(each => each.1[family] != fit.choices[family]))
  }
}
