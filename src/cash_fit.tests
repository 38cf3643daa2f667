import big { Integer }

fn cents(count: Int) -> Cash { Cash { cents: Integer.from_int(count) } }

// Each option costs one more than the one before it.
fn options(amounts: [Int]) -> List<Option> {
  List.filled_by(amounts.size, index => Option { cash: cents(amounts[index]), cost: index })
}

fn chosen(families: [List<Option>], difference: Int) -> Text {
  fit = fit_cash(families, cents(difference)) else return "no fit"
  "{fit.choices}, unsure of {fit.ambiguous.keys()}"
}

test "takes the cheapest options that add up" {
  families = [options([100, 0, 30]), options([70, 0])]
  expect chosen(families, 170) == "[0, 0], unsure of []"
  expect chosen(families, 100) == "[0, 1], unsure of []"
  expect chosen(families, 30) == "[2, 1], unsure of []"
  expect chosen(families, 171) == "no fit"
  expect chosen([], 0) == "[], unsure of []" and chosen([], 1) == "no fit"
}

test "a family takes only one option" { expect chosen([options([0, 1, 2])], 3) == "no fit" }

test "names the families that a tie leaves open" {
  expect chosen([options([5, 0]), options([9, 0]), options([5, 0])], 14)
    == "[1, 0, 0], unsure of [0, 2]"
}

test "a single switch is found among any number" {
  families = List.filled_by(max_combinations + 5, index => options([0, 1_000_000 + index]))
  fit = fit_cash(families, cents(1_000_000 + families.size - 1)) else panic("no fit")
  expect fit.choices.sum() == 1 and fit.choices.last() == 1
}

type Amount = Int where -4 <= it <= 4

test "agrees with trying everything" (amounts: [[Amount; 3]; 3], difference: Amount) {
  var costs = List<Int>()
  for a in 0..3 {
    for b in 0..3 {
      for c in 0..3 {
        if amounts[0][a] + amounts[1][b] + amounts[2][c] == difference { costs.push(a + b + c) }
      }
    }
  }

  fit = fit_cash(amounts.map(row => options(row.map(amount => Int(amount)))), cents(difference))
  expect fit.map(found => found.choices.sum()) == costs.min()
  if fit is some(found) {
    [a, b, c] = found.choices else panic("three families")
    expect amounts[0][a] + amounts[1][b] + amounts[2][c] == difference
    expect found.ambiguous.is_empty() == (costs.count(cost => cost == a + b + c) == 1)
  }
}
