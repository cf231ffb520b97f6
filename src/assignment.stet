// Gives each row of a table a column of its own, at the least total cost.
//
// This is the Hungarian method. Each column has a price, which is 0 while it's free, and each row
// holds a column for which it pays the least, in cost and price together. No other assignment of
// those rows can then be cheaper. The time is at most rows × rows × columns, where trying every
// assignment would take years for 30 words that sound alike.

// A row's cost for each column, which is none if it can't have that one.
pub type Costs = List<Size?>

type Assignment {
  // The column of each row that has been added.
  columns: List<Size>,
  // The row that holds each column, if any.
  holders: List<Size?>,
  prices: List<Int>,
}

// A way to fill a column: `row` moves there, another takes its place, and so on back to the new
// row. `cost` is what the new row pays, plus how much more the others do.
data Route { row: Size, cost: Int }

// The best route that was found to each column, and the free column that's cheapest to reach.
data Search { routes: List<Route?>, end: Size }

// Returns each row's column, or none if the rows can't all have one. Among equally cheap answers,
// the first row takes the earliest column that it can, then the second, and so on.
pub fn cheapest_assignment(costs: [Costs], width: Size) -> List<Size>? {
  require every row in costs { row.size == width }

  var assignment = Assignment {
    columns: [],
    holders: List.filled(width, none),
    prices: List.filled(width, 0),
  }

  for _ in costs {
    search = try assignment.search(costs)
    assignment.raise_prices(search)
    assignment.add_row(search)
  }

  for row in 0..costs.size { assignment.move_earlier(costs, row) }
  assignment.columns
}

// Looks for a way to make room for the next row, by Dijkstra's algorithm.
fn Assignment.search(self, costs: [Costs]) -> Search? {
  var routes = List<Route?>.filled(@prices.size, none), is_passed = List.filled(@prices.size, false)
  @extend_routes(edit routes, costs, @columns.size, 0)
  loop {
    nearest = try @nearest(routes, is_passed)
    holder = @holders[nearest] else return Search { routes, end: nearest }
    is_passed[nearest] = true
    @extend_routes(
      edit routes,
      costs,
      holder,
      route_to(routes, nearest).cost - @paid(costs, holder),
    )
  }
}

// Tries moving a row to each of its columns, on a route that costs `so_far` without it.
fn Assignment.extend_routes(self, edit routes: [Route?], costs: [Costs], row: Size, so_far: Int) {
  for column, own_cost in costs[row] {
    cost = so_far + (own_cost else continue) + @prices[column]
    if routes[column] is some(known) and known.cost <= cost { continue }
    routes[column] = Route { row, cost }
  }
}

// Returns the cheapest column to reach, of those that haven't been passed. A free one wins a tie,
// since it ends the search.
fn Assignment.nearest(self, routes: [Route?], is_passed: [Bool]) -> Size? {
  var nearest: Size? = none, least = (0, false)
  for column, found in routes {
    rank = ((found else continue).cost, @holders[column] is not none)
    if not is_passed[column] and (nearest is none or rank < least) {
      nearest = column
      least = rank
    }
  }

  nearest
}

// Afterward, no move on the route to the search's end makes a row pay more than it has to.
fn Assignment.raise_prices(edit self, search: Search) {
  level = route_to(search.routes, search.end).cost
  for column, found in search.routes {
    if found is some(route) and route.cost < level { @prices[column] += level - route.cost }
  }
}

// Makes the moves on the route to the search's end, last first.
fn Assignment.add_row(edit self, search: Search) {
  var free = search.end
  loop {
    row = route_to(search.routes, free).row
    if row == @columns.size { break }
    vacated = @columns[row]
    @swap_holders(free, vacated)
    free = vacated
  }

  @holders[free] = @columns.size
  @columns.push(free)
}

// Gives a row the earliest column that it can have at no extra cost, without moving an earlier row.
fn Assignment.move_earlier(edit self, costs: [Costs], row: Size) {
  home = @columns[row]
  if not @wants_earlier(costs, row) { return }

  var moves = @moves_to_fill(costs, row)
  for earlier in 0..home {
    if moves[earlier] is not none and @suits(costs, row, earlier) {
      @rotate(edit moves, home, earlier)
      return
    }
  }
}

// This is usually false, which saves looking for moves.
fn Assignment.wants_earlier(self, costs: [Costs], row: Size) -> Bool {
  for earlier in 0..@columns[row] {
    is_settled = @holders[earlier] is some(holder) and holder < row
    if not is_settled and @suits(costs, row, earlier) { return true }
  }

  false
}

// Finds the columns that a row could take at no extra cost to the later rows. For each, it returns
// where that column's holder would go, in a chain that ends by filling the row's own column. A free
// column's "holder" is a gap, which can go to any column that has no price.
fn Assignment.moves_to_fill(self, costs: [Costs], row: Size) -> List<Size?> {
  var moves = List<Size?>.filled(@prices.size, none), have_gaps_moved = false
  var targets: List<Size> = [@columns[row]]
  while targets.pop() is some(target) {
    for later in row + 1..@columns.size {
      column = @columns[later]
      if moves[column] is none and @suits(costs, later, target) {
        moves[column] = target
        targets.push(column)
      }
    }

    if have_gaps_moved or @prices[target] != 0 { continue }
    have_gaps_moved = true
    for column, holder in @holders {
      if holder is none {
        moves[column] = target
        targets.push(column)
      }
    }
  }

  moves
}

// Moves the holder of `home` to `start`, and follows the chain from there. Whoever has just been
// displaced waits in `home`.
fn Assignment.rotate(edit self, edit moves: [Size?], home: Size, start: Size) {
  var column = start
  while column != home {
    @swap_holders(home, column)
    column = moves[column].take() else panic("a chain of moves has no loop")
  }
}

// Returns true if a row would pay the same for this column as for its own.
fn Assignment.suits(self, costs: [Costs], row: Size, column: Size) -> Bool {
  costs[row][column] is some(cost) and cost + @prices[column] == @paid(costs, row)
}

fn Assignment.swap_holders(edit self, first: Size, second: Size) {
  @holders.swap(first, second)
  if @holders[first] is some(row) { @columns[row] = first }
  if @holders[second] is some(row) { @columns[row] = second }
}

fn Assignment.paid(self, costs: [Costs], row: Size) -> Int {
  column = @columns[row]
  cost = costs[row][column] else panic("a row only holds a column that it can have")
  cost + @prices[column]
}

fn route_to(routes: [Route?], column: Size) -> Route {
  routes[column] else panic("the search reached this column")
}
