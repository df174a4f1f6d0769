import random

// Amounts that together make a total.
fn side_by_side(amounts: [Int], total: Int, must_show: Bool = false) -> List<Int> {
  balanced(
    amounts.map(amount => Link { from: intake, to: outlet, amount, must_show }),
    2,
    total,
    :cubic_meters,
  )
}

test "the nearest figures are kept if they add up" {
  expect side_by_side([1232, 0, 768], 2000) == [1230, 0, 770]
  expect side_by_side([], 0) == []
}

test "if the nearest figures don't add up, the amount closest to halfway is rounded the other way" {
  expect side_by_side([103, 104, 103], 310) == [100, 110, 100]
  expect side_by_side([107, 107, 106], 320) == [110, 110, 100]
  expect side_by_side([-106, 57, 58, -9], 0) == [-110, 60, 60, -10]
}

// A move's gainers are listed in that order, and perhaps only the first few.
test "in a tie, the earlier amount gets the larger figure" {
  expect side_by_side([1235, 765], 2000) == [1240, 760]
  expect side_by_side([104, 104, 104], 310) == [110, 100, 100]
  expect side_by_side([3, 3, 3], 10, must_show: true) == [10, 0, 0]
}

test "a trickle that must show is the last to be rounded down" {
  expect side_by_side([497, 3], 500) == [500, 0]
  expect side_by_side([497, 3], 500, must_show: true) == [490, 10]
  expect side_by_side([2, 5, 3], 10, must_show: true) == [0, 10, 0]
}

const junction_count = 5

fn adds_up(links: [Link], figures: [Int], total: Int) -> Bool {
  pairs = List.filled_by(links.size, at => (links[at], figures[at]))
  List.filled_by(junction_count, at => at).all(junction => {
    received = pairs.sum(((link, figure)) => if link.to == junction { figure } else { 0 })
    passed_on = pairs.sum(((link, figure)) => if link.from == junction { figure } else { 0 })
    passed_on - received == [total, -total, 0, 0, 0][junction]
  })
}

// How many trickles are hidden that must show, and then how far off the other figures are.
fn total_error(links: [Link], figures: [Int]) -> (Int, Int) {
  var hidden = 0, off = 0
  for at, link in links {
    if link.must_show and link.amount > 0 and figures[at] == 0 {
      hidden += 1
    } else {
      off += (figures[at] - link.amount).abs()
    }
  }

  (hidden, off)
}

test "the figures add up, and no other way of rounding that does has less error" (seed: u32) {
  // Streams are laid from the intake to the outlet, and share a link wherever they meet.
  var rng = random.new(seed), amounts = Map<(Size, Size), Int>(), water = 0
  for _ in 0..1 + rng.below(8) {
    stream = rng.below(40)
    stops = [intake, 2, 3, 4, outlet].filter(stop => stop <= outlet or rng.below(2) == 0)
    for at in 1..stops.size {
      amounts.get_or_insert((stops[at - 1], stops[at]), 0) += stream
    }

    water += stream
  }

  links =
    amounts.map(((from, to), amount) => Link { from, to, amount, must_show: rng.below(2) == 0 })
  total = (water + rng.below(10)) / 10 * 10
  figures = balanced(links, junction_count, total, :cubic_meters)
  expect adds_up(links, figures, total)
  for choice in 0..1 << links.size {
    other =
      List.filled_by(links.size, at => (links[at].amount + 9 * ((choice >> at) & 1)) / 10 * 10)
    if adds_up(links, other, total) {
      expect total_error(links, figures) <= total_error(links, other)
    }
  }

  expect balanced(links, junction_count, water, :liters) == links.map(link => link.amount)
}
