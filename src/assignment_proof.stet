// Why the Hungarian method finds the cheapest assignment. None of this runs.

part of assignment

spec fn has_width(costs: [Costs], width: Int) -> Bool {
  every row in costs { row.size == width }
}

spec fn item_at(numbers: [Int], at: Int) -> Int { numbers.get(at) else 0 }

spec fn bill(costs: [Costs], prices: [Int], row: Int, column: Int) -> Int {
  cost_at(costs, row, column) + item_at(prices, column)
}

// The row would pay no less for any other column.
spec fn is_content(costs: [Costs], prices: [Int], row: Int, column: Int) -> Bool {
  can_have(costs, row, column) and every other in 0..prices.size {
    if can_have(costs, row, other) {
      bill(costs, prices, row, column) <= bill(costs, prices, row, other)
    }
  }
}

// The holder is content with the column, or else there's no holder and no price.
spec fn accepts(costs: [Costs], prices: [Int], holder: Size?, column: Int) -> Bool {
  if holder is some(row) {
    is_content(costs, prices, row, column)
  } else {
    item_at(prices, column) == 0
  }
}

spec fn Assignment.is_balanced(self, costs: [Costs]) -> Bool { @is_balanced_but(costs, -1) }

spec fn Assignment.is_balanced_but(self, costs: [Costs], exception: Int) -> Bool {
  has_width(costs, @prices.size)
    and (every price in @prices { price >= 0 })
    and every column, holder in @holders {
      column == exception or accepts(costs, @prices, holder, column)
    }
}

// Searching

spec fn cost_of(routes: [Route?], column: Int) -> Int {
  if 0 <= column < routes.size and routes[column] is some(route) { route.cost } else { 0 }
}

spec fn is_within(routes: [Route?], column: Int, level: Int) -> Bool {
  0 <= column < routes.size and routes[column] is some(route) and route.cost <= level
}

// Returns the cost of a route that ends by moving this row to this column.
spec fn Assignment.cost_by(self, costs: [Costs], routes: [Route?], row: Int, column: Int) -> Int {
  own = @columns.get(row) else return bill(costs, @prices, row, column)
  cost_of(routes, own) - bill(costs, @prices, row, own) + bill(costs, @prices, row, column)
}

spec fn Assignment.is_route(
  self,
  costs: [Costs],
  routes: [Route?],
  column: Int,
  route: Route,
) -> Bool {
  route.row <= @columns.size
    and can_have(costs, route.row, column)
    and route.cost == @cost_by(costs, routes, route.row, column)
}

// No route would be cheaper if it ended by moving this row.
spec fn Assignment.is_explored(self, costs: [Costs], routes: [Route?], row: Int) -> Bool {
  every column in 0..@prices.size {
    if can_have(costs, row, column) {
      is_within(routes, column, @cost_by(costs, routes, row, column))
    }
  }
}

spec fn Assignment.is_extended(
  self,
  costs: [Costs],
  row: Int,
  so_far: Int,
  column: Int,
  before: Route?,
  after: Route?,
) -> Bool {
  cost = so_far + bill(costs, @prices, row, column)
  if not can_have(costs, row, column) or (before is some(known) and known.cost <= cost) {
    after == before
  } else {
    after is some(route) and route.row == row and route.cost == cost
  }
}

// The search ends at a free column, and has explored everything that's nearer.
spec fn Assignment.is_shortest(self, costs: [Costs], search: Search) -> Bool {
  routes = search.routes
  level = cost_of(routes, search.end)
  routes.size == @prices.size
    and is_within(routes, search.end, level)
    and @holders[search.end] is none
    and (every column, found in routes {
      if found is some(route) and route.cost < level {
        @holders[column] is some(row) and @is_explored(costs, routes, row)
      }
    })
    and every column, found in routes {
      if found is some(route) {
        @is_route(costs, routes, column, route)
          and @is_explored(costs, routes, route.row)
          and (route.row == @columns.size or is_within(routes, @columns[route.row], level))
      }
    }
}

spec fn rise(search: Search, column: Int) -> Int {
  level = cost_of(search.routes, search.end)
  if is_within(search.routes, column, level) { level - cost_of(search.routes, column) } else { 0 }
}

// Only `free` is out of balance, and the route to it can be followed back at no cost to any row.
spec fn Assignment.is_ready(self, costs: [Costs], search: Search, free: Int) -> Bool {
  routes = search.routes
  level = cost_of(routes, search.end)
  @is_balanced_but(costs, free)
    and routes.size == @prices.size
    and is_within(routes, free, level)
    and @holders[free] is none
    and every column, found in routes {
      if found is some(route) and route.cost <= level {
        route.row <= @columns.size
          and is_content(costs, @prices, route.row, column)
          and (route.row == @columns.size or is_within(routes, @columns[route.row], level))
      }
    }
}

proof fn raising_opens_the_route(
  before: Assignment,
  after: Assignment,
  costs: [Costs],
  search: Search,
) {
  require before.is_balanced(costs), before.is_shortest(costs, search)
  require after.columns == before.columns, after.holders == before.holders
  require every column, price in after.prices {
    price == before.prices[column] + rise(search, column)
  }

  claim after.is_ready(costs, search, search.end)
}

// Breaking ties

spec fn is_after(holder: Size?, row: Int) -> Bool {
  if holder is some(other) { other > row }
}

// Each move takes a later row, or a gap, to a column that suits it.
spec fn Assignment.are_moves(self, costs: [Costs], row: Int, moves: [Size?]) -> Bool {
  moves.size == @prices.size and every column, found in moves {
    if found is some(target) {
      target < moves.size
        and is_after(@holders[column], row)
        and accepts(costs, @prices, @holders[column], target)
    }
  }
}

spec fn is_freed(moves: [Size?], home: Int, column: Int) -> Bool {
  0 <= column < moves.size and (column == home or moves[column] is not none)
}

spec fn Assignment.have_all_gaps_moved(self, moves: [Size?]) -> Bool {
  moves.size == @holders.size
    and every column, holder in @holders { holder is not none or moves[column] is not none }
}

// Each row between `row` and `end` that's content with the target has a move.
spec fn Assignment.have_rows_moved(
  self,
  costs: [Costs],
  row: Size,
  end: Int,
  moves: [Size?],
  target: Int,
) -> Bool {
  moves.size == @holders.size and every later, column in @columns {
    if row < later < end and is_content(costs, @prices, later, target) { moves[column] is not none }
  }
}

spec fn Assignment.is_filled_every_way(
  self,
  costs: [Costs],
  row: Size,
  moves: [Size?],
  target: Int,
) -> Bool {
  @have_rows_moved(costs, row, @columns.size, moves, target)
    and (item_at(@prices, target) != 0 or @have_all_gaps_moved(moves))
}

// Whatever could fill a column that's freed has a move.
spec fn Assignment.are_all_moves(self, costs: [Costs], row: Size, moves: [Size?]) -> Bool {
  row < @columns.size and every target in 0..moves.size {
    if is_freed(moves, @columns[row], target) { @is_filled_every_way(costs, row, moves, target) }
  }
}

// Comparing two assignments

spec fn weight_of(columns: [Size], weights: [Int]) -> Int {
  last = columns.last() else return 0
  weight_of(columns[..columns.size - 1], weights) + item_at(weights, last)
}

spec fn are_columns(columns: [Size], width: Int) -> Bool {
  columns.all_distinct(column => column) and every column in columns { column < width }
}

// Returns the weight of those of the columns that are below `end`, counted from left to right.
spec fn weight_below(columns: [Size], weights: [Int], end: Int) -> Int {
  if end <= 0 { return 0 }
  is_held = any column in columns { column == end - 1 }
  weight_below(columns, weights, end - 1) + if is_held { item_at(weights, end - 1) } else { 0 }
}

proof fn one_more_column(columns: [Size], weights: [Int], end: Int) {
  require columns.size > 0, columns.all_distinct(column => column)

  spec last = columns[columns.size - 1]

  claim weight_below(columns, weights, end)
    == weight_below(columns[..columns.size - 1], weights, end)
      + if last < end { item_at(weights, last) } else { 0 }

  if end > 0 { one_more_column(columns, weights, end - 1) }
}

proof fn order_is_ignored(columns: [Size], weights: [Int]) {
  require are_columns(columns, weights.size)

  claim weight_of(columns, weights) == weight_below(columns, weights, weights.size)

  if columns.size > 0 {
    order_is_ignored(columns[..columns.size - 1], weights)
    one_more_column(columns, weights, weights.size)
  }
}

// No column that only `ours` has is negative, and none that only `theirs` has is positive.
spec fn outweighs(ours: [Size], theirs: [Size], weights: [Int]) -> Bool {
  (every column in ours { theirs.has(column) or item_at(weights, column) >= 0 })
    and every column in theirs { ours.has(column) or item_at(weights, column) <= 0 }
}

proof fn compare_below(ours: [Size], theirs: [Size], weights: [Int], end: Int) {
  require outweighs(ours, theirs, weights)

  claim weight_below(theirs, weights, end) <= weight_below(ours, weights, end)
  claim if weight_below(theirs, weights, end) == weight_below(ours, weights, end) {
    every column in ours {
      column >= end or theirs.has(column) or item_at(weights, column) == 0
    }
  }

  if end > 0 { compare_below(ours, theirs, weights, end - 1) }
}

proof fn compare_by_column(ours: [Size], theirs: [Size], weights: [Int]) {
  require are_columns(ours, weights.size), are_columns(theirs, weights.size)
  require outweighs(ours, theirs, weights)

  claim weight_of(theirs, weights) <= weight_of(ours, weights)
  claim if weight_of(theirs, weights) == weight_of(ours, weights) {
    every column in ours { theirs.has(column) or weights[column] == 0 }
  }

  // Both sides are added up from left to right, and then compared a column at a time.
  order_is_ignored(ours, weights)
  order_is_ignored(theirs, weights)
  compare_below(ours, theirs, weights, weights.size)
}

proof fn compare_by_row(ours: [Size], theirs: [Size], weights: [Int]) {
  require ours.size == theirs.size
  require every row, column in ours { item_at(weights, column) <= item_at(weights, theirs[row]) }

  claim weight_of(ours, weights) <= weight_of(theirs, weights)
  claim if weight_of(ours, weights) == weight_of(theirs, weights) {
    every row, column in ours { item_at(weights, column) == item_at(weights, theirs[row]) }
  }

  if ours.size > 0 {
    compare_by_row(ours[..ours.size - 1], theirs[..ours.size - 1], weights)
  }
}

proof fn compare_bills(costs: [Costs], prices: [Int], ours: [Size], theirs: [Size]) {
  require ours.size == theirs.size
  require every row, column in ours {
    bill(costs, prices, row, column) <= bill(costs, prices, row, theirs[row])
  }

  spec our_total = total_cost(costs, ours) + weight_of(ours, prices)
  spec their_total = total_cost(costs, theirs) + weight_of(theirs, prices)

  claim our_total <= their_total
  claim if our_total == their_total {
    every row, column in ours {
      bill(costs, prices, row, column) == bill(costs, prices, row, theirs[row])
    }
  }

  if ours.size > 0 {
    compare_bills(costs, prices, ours[..ours.size - 1], theirs[..ours.size - 1])
  }
}

// The other assignment would be in balance at these prices too.
spec fn fits_prices(costs: [Costs], prices: [Int], other: [Size]) -> Bool {
  is_assignment(costs, other)
    and (every row, column in other { is_content(costs, prices, row, column) })
    and every column, price in prices { price == 0 or other.has(column) }
}

// No row pays less in another assignment, and its columns' prices come to no more.
proof fn none_is_cheaper(ours: Assignment, costs: [Costs], other: [Size]) {
  require ours.is_balanced(costs), ours.columns.size == costs.size, is_assignment(costs, other)

  claim total_cost(costs, ours.columns) <= total_cost(costs, other)
  claim if total_cost(costs, ours.columns) == total_cost(costs, other) {
    fits_prices(costs, ours.prices, other)
  }

  compare_bills(costs, ours.prices, ours.columns, other)
  compare_by_column(ours.columns, other, ours.prices)
}

// The new row and the holders of the passed columns can only have those columns, which is one too
// few.
proof fn too_few_columns(ours: Assignment, costs: [Costs], is_passed: [Bool], other: [Size]) {
  spec next = ours.columns.size

  require has_width(costs, is_passed.size), is_passed.size == ours.prices.size, next < costs.size
  require every column in 0..is_passed.size {
    if is_passed[column] { ours.holders[column] is not none }
  }

  require every row in 0..=next {
    every column in 0..is_passed.size {
      if (row == next or is_passed[ours.columns[row]]) and can_have(costs, row, column) {
        is_passed[column]
      }
    }
  }

  claim not is_assignment(costs, other)

  if is_assignment(costs, other) {
    weights = is_passed.map(passed => if passed { 1 } else { 0 })
    compare_by_row(ours.columns, other[..next], weights)
    compare_by_column(ours.columns, other[..next + 1], weights)
  }
}

// If the row left the freed columns, no other could come in to take its place. That would leave one
// of them empty though it has a price, or else crowd the rest, which are all held.
proof fn no_move_is_missed(
  ours: Assignment,
  costs: [Costs],
  row: Size,
  moves: [Size?],
  other: [Size],
) {
  require ours.is_balanced(costs), ours.columns.size == costs.size
  require ours.are_moves(costs, row, moves), ours.are_all_moves(costs, row, moves)
  require fits_prices(costs, ours.prices, other), start_alike(ours.columns, other, row)

  spec home = ours.columns[row]

  claim is_freed(moves, home, other[row])

  if not is_freed(moves, home, other[row]) {
    freed_weight = if ours.have_all_gaps_moved(moves) { 0 } else { -1 }
    weights = range_list(0, moves.size).map(column => {
      if is_freed(moves, home, column) { freed_weight } else { freed_weight + 1 }
    })

    compare_by_row(ours.columns, other, weights)
    compare_by_column(ours.columns, other, weights)
  }
}
