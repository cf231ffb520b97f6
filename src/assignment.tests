import random

// Lists every way to give the rows different columns, in dictionary order.
fn all_assignments(costs: [Costs]) -> List<List<Size>> {
  last = costs.last() else return [[]]
  var all = List<List<Size>>()
  for start in all_assignments(costs[..costs.size - 1]) {
    for column, cost in last {
      if cost is not none and not start.has(column) { all.push(start + [column]) }
    }
  }

  all
}

fn sum_of(costs: [Costs], columns: [Size]) -> Int {
  List.filled_by(costs.size, row => costs[row][columns[row]] else panic("it's allowed")).sum()
}

fn check_against_every_assignment(costs: [Costs], width: Size) {
  first_cheapest = all_assignments(costs).min_by(columns => sum_of(costs, columns))
  expect cheapest_assignment(costs, width) == first_cheapest
}

test "a row gives up its best column if that lowers the total" {
  expect cheapest_assignment([[1, 2], [0, 2]], 2) == [1, 0]
  expect cheapest_assignment([[0, 1, none], [none, 0, 1], [0, none, 9]], 3) == [1, 2, 0]
}

test "in a tie, each row in turn takes the earliest column that it can" {
  expect cheapest_assignment([[1, 1, 1], [1, 1, 1]], 3) == [0, 1]
  expect cheapest_assignment([[1, 0], [1, 0]], 2) == [0, 1]
  expect cheapest_assignment([[1, 0, 9], [9, 0, 1]], 3) == [0, 1]
}

test "every table of three rows and columns, with costs of 0 and 1, breaks its ties rightly" {
  set_time_limit(120s)
  choices: Costs = [none, 0, 1]
  for number in 0..3.pow(9) {
    costs = List<Costs>.filled_by(3, row => {
      Costs.filled_by(3, column => choices[number / 3.pow(3 * row + column) % 3])
    })

    check_against_every_assignment(costs, 3)
  }
}

test "there's no assignment if some rows have too few columns between them" {
  expect cheapest_assignment([[0, none, none], [0, 0, 0], [0, none, none]], 3) is none
  expect cheapest_assignment([[0], [0]], 1) is none
  expect cheapest_assignment([[]], 0) is none
}

test "random tables agree with a look at every assignment" (seed: u64) {
  set_time_limit(120s)
  var rng = random.new(seed)
  for _ in 0..10 {
    width = Size(rng.below(7))
    dearest = rng.below(6)
    gaps = rng.below(6)
    costs = List<Costs>.filled_by(rng.below(6), _ => {
      Costs.filled_by(width, _ => if rng.below(8) < gaps { none } else { rng.below(dearest + 1) })
    })

    check_against_every_assignment(costs, width)
  }
}
