const cubic = Unit.cubic_meters

test "an amount is rounded to the nearest hundredth, but a trickle isn't rounded away" {
  amounts = [0, 1, 14, 15, 1232, 1238, 999_999, -1, -15, -1232]
  expect amounts.map(amount => cubic.round(amount))
    == [0, 10, 10, 20, 1230, 1240, 1_000_000, -10, -20, -1230]
  expect amounts.all(amount => Unit.liters.round(amount) == amount)
  expect cubic.up(2101) == 2110 and cubic.up(2100) == 2100
}

test "a demand that's met is shown as its delivery, whichever way that was rounded" {
  for figure in [1230, 1240] {
    expect cubic.fill(1234, figure, 1234) == Fill { part: figure, whole: figure, rest: 0 }
  }
}

test "a demand that isn't met keeps its nearest figure, unless the shortage would be too far off" {
  expect cubic.fill(404, 400, 1496) == Fill { part: 400, whole: 1500, rest: 1100 }
  expect cubic.fill(404, 410, 1504) == Fill { part: 410, whole: 1510, rest: 1100 }
}

test "a shortage of a few liters still shows" {
  expect cubic.fill(1230, 1230, 1232) == Fill { part: 1230, whole: 1240, rest: 10 }
  expect cubic.fill(1238, 1240, 1240) == Fill { part: 1240, whole: 1240, rest: 10 }
}

test "two parts add up to their total, and a trickle among them shows if it can" {
  expect cubic.split(805, 295, 1100) == (800, 300)
  expect cubic.split(497, 3, 500) == (490, 10)
  expect cubic.split(2, 1, 10) == (10, 0)
}
