import ./samples { sample, with_minimum }

// It asks for 100 l/s in column 2, with a minimum of 30.
fn farm(minimum_column: Column) -> User {
  with_minimum(sample(0, [], [(0, 100, 2)]), 0, 30, minimum_column).users[0]
}

test "a delivery's first liters count toward the minimum, which is never served below the card" {
  expect divide(farm(1), 20) == Division { to_minimum: 20, minimum_column: 1, to_remainder: 0 }
  expect divide(farm(1), 45) == Division { to_minimum: 30, minimum_column: 1, to_remainder: 15 }
  expect divide(farm(3), 45) == Division { to_minimum: 30, minimum_column: 2, to_remainder: 15 }
}

test "a user that's cut down to a column keeps its portions that far, and has no others" {
  (user, last) = (farm(each(0..column_count)), each(0..column_count))
  kept = down_to(user, last)
  for column in 0..column_count {
    expect (kept.map(rest => portion(rest, column)) else 0)
      == if column <= last { portion(user, column) } else { 0 }
  }
}
