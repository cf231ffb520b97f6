// Gives each row of a table a column of its own, at the least total cost.
//
// This is the Hungarian method. Each column has a price, which is 0 while it's free, and each row
// holds a column for which it pays the least, in cost and price together. No other assignment of
// those rows can then be cheaper. The time is at most rows × rows × columns, where trying every
// assignment would take years for 30 words that sound alike.

part assignment_proof

// A row's cost for each column, which is none if it can't have that one.
pub type Costs = List<Size?>

type Assignment {
  // The column of each row that has been added.
  columns: List<Size>,
  // The row that holds each column, if any.
  holders: List<Size?>,
  prices: List<Int>,
}
  claim @holders.size == @prices.size
  claim every row, column in @columns { column < @holders.size and @holders[column] == row }
  claim every column, holder in @holders {
    if holder is some(row) { row < @columns.size and @columns[row] == column }
  }

// A way to fill a column: `row` moves there, another takes its place, and so on back to the new
// row. `cost` is what the new row pays, plus how much more the others do.
data Route { row: Size, cost: Int }

// The best route that was found to each column, and the free column that's cheapest to reach.
data Search { routes: List<Route?>, end: Size }

// Returns each row's column, or none if the rows can't all have one. Among equally cheap answers,
// the first row takes the earliest column that it can, then the second, and so on.
pub fn cheapest_assignment(costs: [Costs], width: Size) -> List<Size>? {
  require every row in costs { row.size == width }

  claim if result is some(columns) { is_assignment(costs, columns) }
  claim every other: List<Size> {
    if is_assignment(costs, other) {
      result is some(columns)
        and comes_first(total_cost(costs, columns), columns, total_cost(costs, other), other)
    }
  }

  var assignment = Assignment {
    columns: [],
    holders: List.filled(width, none),
    prices: List.filled(width, 0),
  }

  for row in 0..costs.size {
    invariant assignment.columns.size == row and assignment.is_balanced(costs)

    search = try assignment.search(costs)
    spec before = assignment
    assignment.raise_prices(search)
    proof raising_opens_the_route(before, assignment, costs, search)
    assignment.add_row(costs, search)
  }

  for row in 0..costs.size {
    // The prices no longer change, so staying in balance keeps the total at its least.
    invariant assignment.columns.size == costs.size and assignment.is_balanced(costs)
    invariant every other: List<Size> {
      if fits_prices(costs, assignment.prices, other) {
        is_no_later(assignment.columns, other, row)
      }
    }

    assignment.move_earlier(costs, row)
  }

  prove every other: List<Size> {
    if is_assignment(costs, other) {
      comes_first(
        total_cost(costs, assignment.columns),
        assignment.columns,
        total_cost(costs, other),
        other,
      )
    }
  } by {
    none_is_cheaper(assignment, costs, other)
  }

  assignment.columns
}

// Looks for a way to make room for the next row, by Dijkstra's algorithm.
fn Assignment.search(self, costs: [Costs]) -> Search? {
  proved require @is_balanced(costs) and @columns.size < costs.size

  claim if result is some(found) { @is_shortest(costs, found) }
  claim every other: List<Size> {
    if result is none { not is_assignment(costs, other) }
  }

  var routes = List<Route?>.filled(@prices.size, none), is_passed = List.filled(@prices.size, false)
  @extend_routes(edit routes, costs, @columns.size, 0)
  spec var level = 0
  loop {
    invariant @is_explored(costs, routes, @columns.size)
    invariant every column in 0..@prices.size {
      if is_passed[column] {
        is_within(routes, column, level)
          and @holders[column] is some(row)
          and @is_explored(costs, routes, row)
      } else if routes[column] is some(route) {
        route.cost >= level
      } else {
        true
      }
    }

    invariant every column, found in routes {
      if found is some(route) {
        @is_route(costs, routes, column, route)
          and (route.row == @columns.size or is_passed[@columns[route.row]])
      }
    }

    nearest = @nearest(routes, is_passed) else {
      prove every other: List<Size> { not is_assignment(costs, other) } by {
        too_few_columns(self, costs, is_passed, other)
      }

      return none
    }

    spec level = cost_of(routes, nearest)
    holder = @holders[nearest] else return Search { routes, end: nearest }
    is_passed[nearest] = true
    @extend_routes(
      edit routes,
      costs,
      holder,
      route_to(routes, nearest).cost - @paid(costs, holder),
    )
  }
}

// Tries moving a row to each of its columns, on a route that costs `so_far` without it.
fn Assignment.extend_routes(self, edit routes: [Route?], costs: [Costs], row: Size, so_far: Int) {
  proved require has_width(costs, @prices.size) and row < costs.size and routes.size == @prices.size

  claim every column in 0..routes.size {
    @is_extended(costs, row, so_far, column, (old routes)[column], routes[column])
  }

  for column, own_cost in costs[row] {
    invariant every done in 0..column {
      @is_extended(costs, row, so_far, done, (old routes)[done], routes[done])
    }

    cost = so_far + (own_cost else continue) + @prices[column]
    if routes[column] is some(known) and known.cost <= cost { continue }
    routes[column] = Route { row, cost }
  }
}

// Returns the cheapest column to reach, of those that haven't been passed. A free one wins a tie,
// since it ends the search.
fn Assignment.nearest(self, routes: [Route?], is_passed: [Bool]) -> Size? {
  claim if result is some(at) {
    at < routes.size and routes[at] is not none and not is_passed[at]
  }

  claim every column, found in routes {
    if found is some(route) and not is_passed[column] {
      result is some(at) and cost_of(routes, at) <= route.cost
    }
  }

  var nearest: Size? = none, least = (0, false)
  for column, found in routes {
    invariant if nearest is some(at) {
      at < column
        and routes[at] is not none
        and not is_passed[at]
        and least.0 == cost_of(routes, at)
    }

    invariant every done in 0..column {
      if routes[done] is some(route) and not is_passed[done] {
        nearest is not none and least.0 <= route.cost
      }
    }

    rank = ((found else continue).cost, @holders[column] is not none)
    if not is_passed[column] and (nearest is none or rank < least) {
      nearest = column
      least = rank
    }
  }

  nearest
}

// Afterward, no move on the route to the search's end makes a row pay more than it has to.
fn Assignment.raise_prices(edit self, search: Search) {
  proved require search.routes.size == @prices.size

  claim @columns == old @columns and @holders == old @holders
  claim every column, price in @prices { price == (old @prices)[column] + rise(search, column) }

  level = route_to(search.routes, search.end).cost
  for column, found in search.routes {
    if found is some(route) and route.cost < level { @prices[column] += level - route.cost }
  }
}

// Makes the moves on the route to the search's end, last first.
fn Assignment.add_row(edit self, costs: [Costs], search: Search) {
  proved require @is_ready(costs, search, search.end)

  claim @is_balanced(costs) and @columns.size == old @columns.size + 1

  var free = search.end
  loop {
    invariant @is_ready(costs, search, free) and @columns.size == old @columns.size

    row = route_to(search.routes, free).row
    if row == @columns.size { break }
    vacated = @columns[row]
    @swap_holders(free, vacated)
    free = vacated
  }

  @holders[free] = @columns.size
  @columns.push(free)
}

// Gives a row the earliest column that it can have at no extra cost, without moving an earlier row.
fn Assignment.move_earlier(edit self, costs: [Costs], row: Size) {
  proved require @is_balanced(costs) and row < @columns.size and @columns.size == costs.size

  claim @is_balanced(costs) and @prices == old @prices and @columns.size == old @columns.size
  claim every earlier in 0..row { @columns[earlier] == (old @columns)[earlier] }
  claim every other: List<Size> {
    if fits_prices(costs, @prices, other) and start_alike(old @columns, other, row) {
      @columns[row] <= other[row]
    }
  }

  home = @columns[row]
  if not @wants_earlier(costs, row) { return }

  var moves = @moves_to_fill(costs, row)
  prove every other: List<Size> {
    if fits_prices(costs, @prices, other) and start_alike(@columns, other, row) {
      is_freed(moves, home, other[row])
    }
  } by {
    no_move_is_missed(self, costs, row, moves, other)
  }

  for earlier in 0..home {
    if moves[earlier] is not none and @suits(costs, row, earlier) {
      @rotate(costs, edit moves, row, earlier)
      return
    }
  }
}

// This is usually false, which saves looking for moves.
fn Assignment.wants_earlier(self, costs: [Costs], row: Size) -> Bool {
  proved require @is_balanced(costs)

  claim result or every earlier in 0..@columns[row] {
    (@holders[earlier] is some(holder) and holder < row)
      or not is_content(costs, @prices, row, earlier)
  }

  for earlier in 0..@columns[row] {
    is_settled = @holders[earlier] is some(holder) and holder < row
    if not is_settled and @suits(costs, row, earlier) { return true }
  }

  false
}

// Finds the columns that a row could take at no extra cost to the later rows. For each, it returns
// where that column's holder would go, in a chain that ends by filling the row's own column. A free
// column's "holder" is a gap, which can go to any column that has no price.
fn Assignment.moves_to_fill(self, costs: [Costs], row: Size) -> List<Size?> {
  proved require @is_balanced(costs) and row < @columns.size

  spec home = @columns[row]

  claim @are_moves(costs, row, result) and @are_all_moves(costs, row, result)

  var moves = List<Size?>.filled(@prices.size, none), have_gaps_moved = false
  var targets: List<Size> = [@columns[row]]
  while targets.pop() is some(target) {
    // Every move is a fair one, and none is missing but those into the targets that are waiting.
    invariant @are_moves(costs, row, moves)
      and every each in targets { is_freed(moves, home, each) }
    invariant if have_gaps_moved { @have_all_gaps_moved(moves) }
    invariant every each in 0..moves.size {
      if is_freed(moves, home, each) and not targets.has(each) {
        @is_filled_every_way(costs, row, moves, each)
      }
    }

    for later in row + 1..@columns.size {
      invariant every each in 0..moves.size {
        if is_freed(moves, home, each) and not targets.has(each) and each != target {
          @is_filled_every_way(costs, row, moves, each)
        }
      }

      invariant if have_gaps_moved { @have_all_gaps_moved(moves) }
      invariant @have_rows_moved(costs, row, later, moves, target)

      column = @columns[later]
      if moves[column] is none and @suits(costs, later, target) {
        moves[column] = target
        targets.push(column)
      }
    }

    if have_gaps_moved or @prices[target] != 0 { continue }
    have_gaps_moved = true
    for column, holder in @holders {
      invariant every each in 0..moves.size {
        if is_freed(moves, home, each) and not targets.has(each) and each != target {
          @is_filled_every_way(costs, row, moves, each)
        }
      }

      if holder is none {
        moves[column] = target
        targets.push(column)
      }
    }
  }

  moves
}

// Moves a row to `start`, and follows the chain from there. Whoever has just been displaced waits
// in the column that the row left.
fn Assignment.rotate(edit self, costs: [Costs], edit moves: [Size?], row: Size, start: Size) {
  proved require @is_balanced(costs) and row < @columns.size and @are_moves(costs, row, moves)
  proved require is_content(costs, @prices, row, start)

  claim @is_balanced(costs) and @prices == old @prices and @columns.size == old @columns.size
  claim every earlier in 0..row { @columns[earlier] == (old @columns)[earlier] }
  claim @columns[row] == start

  home = @columns[row]
  var column = start
  while column != home {
    invariant @is_balanced_but(costs, home) and accepts(costs, @prices, @holders[home], column)
    invariant @are_moves(costs, row, moves) and moves[home] is none
    invariant @columns[row] == start or (@columns[row] == home and column == start)

    @swap_holders(home, column)
    column = moves[column].take() else panic("a chain of moves has no loop")
  }
}

// Returns true if a row would pay the same for this column as for its own.
fn Assignment.suits(self, costs: [Costs], row: Size, column: Size) -> Bool {
  proved require @is_balanced(costs)

  claim result == is_content(costs, @prices, row, column)

  costs[row][column] is some(cost) and cost + @prices[column] == @paid(costs, row)
}

fn Assignment.swap_holders(edit self, first: Size, second: Size) {
  claim @prices == old @prices and @columns.size == old @columns.size
  claim every column, holder in @holders {
    holder
      == (old @holders)[
        if column == first { second } else if column == second { first } else { column }
      ]
  }

  claim every row, column in old @columns {
    @columns[row]
      == if column == first { second } else if column == second { first } else { column }
  }

  @holders.swap(first, second)
  if @holders[first] is some(row) { @columns[row] = first }
  if @holders[second] is some(row) { @columns[row] = second }
}

fn Assignment.paid(self, costs: [Costs], row: Size) -> Int {
  column = @columns[row]
  cost = costs[row][column] else panic("a row only holds a column that it can have")
  cost + @prices[column]
}

fn route_to(routes: [Route?], column: Size) -> Route {
  routes[column] else panic("the search reached this column")
}

// Each row has a different column, and one that it can have.
pub spec fn is_assignment(costs: [Costs], columns: [Size]) -> Bool {
  columns.size == costs.size
    and columns.all_distinct(column => column)
    and every row, column in columns { can_have(costs, row, column) }
}

// The first choice of columns is cheaper, or else it's as cheap and no later.
pub spec fn comes_first(cost: Int, columns: [Size], other_cost: Int, other: [Size]) -> Bool {
  cost < other_cost or (cost == other_cost and is_no_later(columns, other, columns.size))
}

// If the two differ in their first `count` rows, `columns` has the earlier column where they first
// do.
pub spec fn is_no_later(columns: [Size], other: [Size], count: Int) -> Bool {
  count <= min(columns.size, other.size) and every row in 0..count {
    if start_alike(columns, other, row) { columns[row] <= other[row] }
  }
}

pub spec fn start_alike(columns: [Size], other: [Size], count: Int) -> Bool {
  count <= min(columns.size, other.size) and every row in 0..count { columns[row] == other[row] }
}

pub spec fn total_cost(costs: [Costs], columns: [Size]) -> Int {
  last = columns.last() else return 0
  total_cost(costs, columns[..columns.size - 1]) + cost_at(costs, columns.size - 1, last)
}

pub spec fn can_have(costs: [Costs], row: Int, column: Int) -> Bool {
  0 <= row < costs.size and 0 <= column < costs[row].size and costs[row][column] is not none
}

pub spec fn cost_at(costs: [Costs], row: Int, column: Int) -> Int {
  if can_have(costs, row, column) { costs[row][column] else 0 } else { 0 }
}
