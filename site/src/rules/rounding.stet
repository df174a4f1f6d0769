// Rounds many amounts at once, so that every sum among them still holds.
//
// The amounts are links between numbered junctions, and each junction passes on what it receives.
// Rounding each link by itself leaves some junctions with a surplus and others with a deficit. A
// surplus is then moved to a deficit, by rounding the links between them the other way. There's
// always such a path, as in any network of flows, and taking the cheapest keeps the error least.
import ./units { Unit }

// A link that must show is only rounded to nothing if the sums leave no choice.
pub data Link { from: Size, to: Size, amount: Int, must_show: Bool = false }

// All the water comes in at one junction, and leaves at another.
pub const intake: Size = 0
pub const outlet: Size = 1

// Each link's figure. `total` is the figure that has been chosen for all the water.
pub fn balanced(links: [Link], junction_count: Size, total: Int, unit: Unit) -> List<Int> {
  claim result.size == links.size
  claim every at, link in links { unit.is_figure_of(result[at], link.amount) }

  var figures = links.map(link => if link.must_show {
    unit.round(link.amount)
  } else {
    unit.nearest(link.amount)
  })

  loop {
    surpluses = surpluses_of(links, figures, junction_count, total)
    if surpluses.all(surplus => surplus == 0) { return figures }
    for at in cheapest_path(links, figures, surpluses, unit) {
      figures[at] = other_figure(links[at].amount, figures[at], unit)
    }
  }
}

fn surpluses_of(links: [Link], figures: [Int], junction_count: Size, total: Int) -> List<Int> {
  var surpluses = List.filled(junction_count, 0)
  surpluses[intake] += total
  surpluses[outlet] -= total
  for at, link in links {
    surpluses[link.from] -= figures[at]
    surpluses[link.to] += figures[at]
  }

  surpluses
}

fn other_figure(amount: Int, figure: Int, unit: Unit) -> Int {
  if figure < amount { unit.up(amount) } else { unit.down(amount) }
}

// This is more than all the other errors in the largest network come to.
const hidden_trickle = 10_000

fn error(link: Link, figure: Int) -> Int {
  if link.must_show and figure == 0 { hidden_trickle } else { (figure - link.amount).abs() }
}

// Rounding a link the other way moves one step of surplus, and adds `cost` to the error.
data Shift { link: Size, from: Size, to: Size, cost: Int }

// The search takes the first of two that cost the same, so in a tie the earlier link gets the
// larger figure.
fn shifts(links: [Link], figures: [Int], unit: Unit) -> List<Shift> {
  var upward = List<Shift>(), downward = List<Shift>()
  for at, link in links {
    figure = figures[at]
    if figure == link.amount { continue }
    cost = error(link, other_figure(link.amount, figure, unit)) - error(link, figure)
    if figure < link.amount {
      upward.push(Shift { link: at, from: link.from, to: link.to, cost })
    } else {
      downward.push(Shift { link: at, from: link.to, to: link.from, cost })
    }
  }

  upward + downward.reversed()
}

// The links on the cheapest way to one of the deficits. This is Bellman and Ford's search, since
// undoing an earlier shift has a negative cost.
fn cheapest_path(links: [Link], figures: [Int], surpluses: [Int], unit: Unit) -> List<Size> {
  possible = shifts(links, figures, unit)
  var costs: List<Int?> = surpluses.map(surplus => if surplus > 0 { some(0) } else { none })
  var reached_by = List<Shift?>.filled(surpluses.size, none), has_improved = true
  while has_improved {
    has_improved = false
    for shift in possible {
      cost = (costs[shift.from] else continue) + shift.cost
      if costs[shift.to] is some(known) and known <= cost { continue }
      (costs[shift.to], reached_by[shift.to], has_improved) = (cost, shift, true)
    }
  }

  var junction = List
      .filled_by(surpluses.size, at => at)
      .first_where(at => surpluses[at] < 0 and costs[at] is not none)
    else panic("the true amounts add up")
  var path = List<Size>()
  while reached_by[junction] is some(shift) {
    path.push(shift.link)
    junction = shift.from
  }

  path
}
