// How a user's demand is divided over the columns. Its portions draw at the same place, so a later
// one gets nothing while an earlier one is short, and one delivery says what each has received.
import ./network { Column, Demand, Flow, User, column_count }

// Whether the minimum is served apart from the remainder, in a column of its own.
pub fn is_split(user: User) -> Bool { user.minimum > 0 and user.minimum_column < user.column }

// What the user asks for in this column.
pub fn portion(user: User, column: Column) -> Flow {
  claim result == wanted_in(user, column)

  if not is_split(user) {
    return if column == user.column { user.demand } else { 0 }
  }

  if column == user.column { return user.demand - user.minimum }
  if column == user.minimum_column { user.minimum } else { 0 }
}

// What it asks for in the columns above this one.
pub fn demand_above(user: User, column: Column) -> Flow {
  claim result == wanted_above(user, column)

  if user.column < column { return user.demand }
  if user.minimum_column < column { user.minimum } else { 0 }
}

// The part of a delivery that's served in this column.
pub fn served(user: User, delivery: Flow, column: Column) -> Flow {
  claim result == received_in(user, delivery, column)

  (delivery - demand_above(user, column)).clamp(0, portion(user, column))
}

// A delivery's first liters count toward the minimum, and are served in `minimum_column`. That's
// the card's column if the user isn't split. The remainder is always served in the card's.
pub data Division { to_minimum: Flow, minimum_column: Column, to_remainder: Flow }

pub fn divide(user: User, delivery: Flow) -> Division {
  to_minimum = min(delivery, user.minimum)
  Division {
    to_minimum,
    minimum_column: min(user.minimum_column, user.column),
    to_remainder: delivery - to_minimum,
  }
}

// The user without what it asks for below this column. It's none if that leaves nothing.
pub fn down_to(user: User, last: Column) -> User? {
  demand = try Demand.of(demand_above(user, last) + portion(user, last))
  User { ..user, demand, column: min(user.column, last) }
}

// The column of the first portion that a delivery leaves short, or else of the last one.
pub fn short_column(user: User, delivery: Flow) -> Column {
  claim result == next_column(user, delivery)

  has_remainder = user.minimum < user.demand
  if is_split(user) and (delivery < user.minimum or not has_remainder) {
    user.minimum_column
  } else {
    user.column
  }
}

// README.md's rule for the portions. The promises are written with this, and not with the code.
pub spec fn wanted_in(user: User, column: Int) -> Int {
  if user.column <= user.minimum_column {
    return if column == user.column { Int(user.demand) } else { 0 }
  }

  if column == user.minimum_column { return user.minimum }
  if column == user.column { user.demand - user.minimum } else { 0 }
}

pub spec fn wanted_above(user: User, column: Int) -> Int {
  if column > user.column { return user.demand }
  if column > user.minimum_column { Int(user.minimum) } else { 0 }
}

pub spec fn received_in(user: User, delivery: Int, column: Int) -> Int {
  max(0, min(delivery - wanted_above(user, column), wanted_in(user, column)))
}

// The column of the first portion that this many liters leave short, or else of the last one.
pub spec fn next_column(user: User, liters: Int) -> Int {
  claim wanted_in(user, result) > 0
  claim if 0 <= liters < user.demand {
    wanted_above(user, result) <= liters < wanted_above(user, result + 1)
  }

  is_minimum = user.minimum > 0 and (liters < user.minimum or user.minimum == user.demand)
  if is_minimum { min(user.minimum_column, user.column) } else { user.column }
}

// Every liter that a user asks for or receives is counted in just one column.
pub proof fn portions_add_up(user: User, delivery: Flow) {
  require delivery <= user.demand
  claim wanted_above(user, 0) == 0 and wanted_above(user, column_count) == user.demand
  claim every column: Int {
    wanted_above(user, column + 1) == wanted_above(user, column) + wanted_in(user, column)
  }

  claim range_list(0, column_count).sum(column => received_in(user, delivery, column)) == delivery
}
