import big { Integer }

fn cents(count: Int) -> Cash { Cash { cents: Integer.from_int(count) } }

// Each option costs one more than the one before it.
fn options(amounts: [Int]) -> List<Option> {
  List.filled_by(amounts.size, index => Option { cash: cents(amounts[index]), cost: index })
}

fn chosen(families: [List<Option>], difference: Int) -> Text {
  fit = fit_cash(families, cents(difference)) else return "no fit"
  "{fit.choices}, unsure of {fit.ambiguous.keys()}"
}

test "takes the cheapest options that add up" {
  families = [options([100, 0, 30]), options([70, 0])]
  expect chosen(families, 170) == "[0, 0], unsure of []"
  expect chosen(families, 100) == "[0, 1], unsure of []"
  expect chosen(families, 30) == "[2, 1], unsure of []"
  expect chosen(families, 171) == "no fit"
  expect chosen([], 0) == "[], unsure of []" and chosen([], 1) == "no fit"
}

test "a family takes only one option" { expect chosen([options([0, 1, 2])], 3) == "no fit" }

test "names the families that a tie leaves open" {
  expect chosen([options([5, 0]), options([9, 0]), options([5, 0])], 14)
    == "[1, 0, 0], unsure of [0, 2]"
}

test "a single switch is found among any number" {
  families = List.filled_by(max_combinations + 5, index => options([0, 1_000_000 + index]))
  fit = fit_cash(families, cents(1_000_000 + families.size - 1)) else panic("no fit")
  expect fit.choices.sum() == 1 and fit.choices.last() == 1
}

type Amount = Int where -4 <= it <= 4
type Cost = Int where 0 <= it <= 2
data Drawn { amount: Amount, cost: Cost, is_break: Bool }

test "agrees with trying everything" (drawn: [[Drawn; 3]; 3]) {
  difference = each(-4..=4)
  families = drawn.map(row => {
    row
      .map(one => Option { cash: cents(one.amount), cost: one.cost, is_break: one.is_break })
      .sorted_by(option => option.cost)
  })

  var costs = Map<List<Size>, Int>()
  for number in 0..27 {
    choices: List<Size> = [number / 9, number / 3 % 3, number % 3]
    taken = List.filled_by(3, family => families[family][choices[family]])
    breaks = [0, 1, 2].count(family => choices[family] > 0 and taken[family].is_break)
    if breaks <= 1 and Cash.total(taken.map(option => option.cash)) == cents(difference) {
      costs[choices] = taken.sum(option => option.cost)
    }
  }

  (fit, lowest) = (fit_cash(families, cents(difference)), costs.values().min())
  expect (fit is none) == costs.is_empty()
  if fit is some(found) {
    expect costs.get(found.choices) == lowest
    expect found.ambiguous.is_empty() == (costs.count((_, cost) => cost == lowest) == 1)
  }
}
