// The figures that are shown for a plan or a move. They're rounded together, so that they add up as
// the true amounts do, and each is rounded once, so that it's the same all over the page.
import ./allocation { Allocation, Balance }
import ./canals { arriving, total_loss }
import ./limits { Cause }
import ./network { Column, column_count, river }
import ./portions { received_in, wanted_in }
import ./rounding { Link, intake, outlet }
import ./units { Fill, Unit }
import ./what_if { Trial }

// The figures for the two parts of a shortage, which a `Cause` has under the same names.
pub data Owed { to_higher: Int, to_place: Int }

pub fn Owed.total(self) -> Int { @to_higher + @to_place }

// `owed` is about the shortage that the user's card explains.
pub data UserFigures { demand: Fill, minimum: Fill, owed: Owed }

pub data ChannelFigures { capacity: Fill, loss: Int }

pub data Figures {
  supply: Int,
  delivered: Int,
  lost: Int,
  unused: Int,
  columns: List<Fill>,
  channels: List<ChannelFigures>,
  users: List<UserFigures>,
}
  where delivered + lost + unused == supply,
    users.sum(user => user.demand.part) == delivered,
    columns.sum(column => column.part) == delivered

pub fn of_plan(shared: Allocation, causes: [Cause], unit: Unit) -> Figures {
  require causes.size == shared.network.users.size
  claim has_true_totals(result, shared, unit)
  claim result.columns.size == column_count
  claim every column, shown in result.columns {
    unit.is_fill_of(
      shown,
      range_list(0, causes.size)
        .sum(at => received_in(shared.network.users[at], shared.water.deliveries[at], column)),
      shared.network.users.sum(user => wanted_in(user, column)),
    )
  }

  claim result.channels.size == shared.network.channels.size
  claim every at, shown in result.channels { is_true_of_channel(shown, shared, at, unit) }
  claim result.users.size == shared.network.users.size
  claim every at, shown in result.users { is_true_of_user(shown, shared, at, causes[at], unit) }

  balance = shared.balance()
  rounded = round_together(shared, balance, unit)
  Figures {
    supply: rounded.supply,
    delivered: rounded.delivered,
    lost: rounded.lost,
    unused: rounded.unused,
    columns: List.filled_by(
      column_count,
      column => unit.fill(
        balance.by_column[column],
        rounded.columns[column],
        column_demand(shared, column),
      ),
    ),
    channels: List.filled_by(
      shared.network.channels.size,
      at => of_channel(shared, at, rounded, unit),
    ),
    users: List.filled_by(causes.size, at => of_user(shared, at, causes[at], rounded, unit)),
  }
}

fn column_demand(shared: Allocation, column: Column) -> Int {
  shared.network.users.sum(user => Int(portions.portion(user, column)))
}

fn of_channel(shared: Allocation, at: Size, rounded: Rounded, unit: Unit) -> ChannelFigures {
  // The river's capacity is the supply, and its room is the unused water.
  capacity = if at == river {
    Fill { part: rounded.flows[at], whole: rounded.supply, rest: rounded.unused }
  } else {
    unit.fill(shared.flow(at), rounded.flows[at], shared.network.channels[at].capacity)
  }

  ChannelFigures { capacity, loss: rounded.losses[at] }
}

fn of_user(
  shared: Allocation,
  at: Size,
  cause: Cause,
  rounded: Rounded,
  unit: Unit,
) -> UserFigures {
  (user, delivery) = (shared.network.users[at], shared.delivery(at))
  demand = unit.fill(delivery, rounded.deliveries[at], user.demand)
  minimum =
    unit.fill(portions.divide(user, delivery).to_minimum, rounded.to_minimums[at], user.minimum)
  is_whole_shortage = cause.to_higher + cause.to_place == shared.shortage(at)
  short = if is_whole_shortage { demand.rest } else { minimum.rest }
  (to_higher, to_place) = unit.split(cause.to_higher, cause.to_place, short)
  UserFigures { demand, minimum, owed: Owed { to_higher, to_place } }
}

// The figures that have to add up. A list has one for each column, channel or user.
data Rounded {
  supply: Int,
  unused: Int,
  delivered: Int,
  lost: Int,
  columns: List<Int>,
  flows: List<Int>,
  losses: List<Int>,
  deliveries: List<Int>,
  to_minimums: List<Int>,
}

// A plan's water runs through the channels to the users, and is then gathered into the columns and
// the totals. These are its junctions, and the users' come after the channels'.
const all_delivered: Size = 2
const all_lost: Size = 3
const first_column: Size = 4
const first_channel: Size = first_column + column_count

fn round_together(shared: Allocation, balance: Balance, unit: Unit) -> Rounded {
  (channels, users) = (shared.network.channels, shared.network.users)
  first_user = first_channel + channels.size
  divisions = List.filled_by(users.size, at => portions.divide(users[at], shared.delivery(at)))

  // In a tie, the link that's added first gets the larger figure.
  var links = List<Link>()
  unused = add_link(edit links, Link { from: intake, to: outlet, amount: balance.unused })
  delivered =
    add_link(edit links, Link { from: all_delivered, to: outlet, amount: balance.delivered() })
  lost = add_link(edit links, Link { from: all_lost, to: outlet, amount: balance.lost })
  columns = add_links(edit links, column_count, column => Link {
    from: first_column + column,
    to: all_delivered,
    amount: balance.by_column[column],
  })

  flows = add_links(edit links, channels.size, at => Link {
    from: if at == river { intake } else { first_channel + channels[at].source },
    to: first_channel + at,
    amount: shared.flow(at),
  })

  losses = add_links(edit links, channels.size, at => Link {
    from: first_channel + at,
    to: all_lost,
    amount: shared.loss(at),
  })

  deliveries = add_links(edit links, users.size, at => Link {
    from: first_channel + users[at].channel,
    to: first_user + at,
    amount: shared.delivery(at),
    must_show: true,
  })

  to_minimums = add_links(edit links, users.size, at => Link {
    from: first_user + at,
    to: first_column + divisions[at].minimum_column,
    amount: divisions[at].to_minimum,
  })

  // A remainder's figure isn't shown, but the columns wouldn't add up without it.
  _ = add_links(edit links, users.size, at => Link {
    from: first_user + at,
    to: first_column + users[at].column,
    amount: divisions[at].to_remainder,
  })

  supply = unit.round(shared.network.supply())
  figures = rounding.balanced(links, first_user + users.size, supply, unit)
  Rounded {
    supply,
    unused: figures[unused],
    delivered: figures[delivered],
    lost: figures[lost],
    columns: columns.within(figures),
    flows: flows.within(figures),
    losses: losses.within(figures),
    deliveries: deliveries.within(figures),
    to_minimums: to_minimums.within(figures),
  }
}

// Returns the link's position, which will be its figure's too.
fn add_link(edit links: List<Link>, link: Link) -> Size {
  links.push(link)
  links.size - 1
}

// The positions of some links that were added together.
data Span { start: Size, end: Size }

fn Span.within(self, figures: [Int]) -> List<Int> { figures[@start..@end] }

fn add_links(edit links: List<Link>, count: Size, link_for: fn(Size) -> Link) -> Span {
  start = links.size
  links.append(List.filled_by(count, at => link_for(at)))
  Span { start, end: links.size }
}

// Each user's gain, and the change in what's lost on the way.
pub data MoveFigures { changes: List<Int>, lost: Int } where changes.sum() + lost == 0

// What the mover gives up is rounded by itself, and the others' figures add up to that.
pub fn of_move(trial: Trial, unit: Unit) -> MoveFigures {
  claim result.changes.size == trial.effect.changes.size
  claim every at, change in trial.effect.changes { unit.is_figure_of(result.changes[at], change) }
  claim unit.is_figure_of(result.lost, trial.effect.lost)

  freed = unit.round(trial.freed())
  var links =
    trial.effect.changes.map(amount => Link { from: intake, to: outlet, amount, must_show: true })
  links[trial.mover].amount = 0
  links.push(Link { from: intake, to: outlet, amount: trial.effect.lost })
  var changes = rounding.balanced(links, 2, freed, unit)
  lost = changes.remove(changes.size - 1)
  changes[trial.mover] = -freed
  MoveFigures { changes, lost }
}

spec fn has_true_totals(shown: Figures, shared: Allocation, unit: Unit) -> Bool {
  supply = shared.network.channels[river].capacity
  unit.is_figure_of(shown.supply, supply)
    and unit.is_figure_of(shown.delivered, shared.water.deliveries.sum())
    and unit.is_figure_of(shown.lost, total_loss(shared.network, shared.water.flows))
    and unit.is_figure_of(shown.unused, supply - shared.water.flows[river])
}

spec fn is_true_of_channel(
  shown: ChannelFigures,
  shared: Allocation,
  at: Size,
  unit: Unit,
) -> Bool {
  require at < shared.network.channels.size

  (channel, flow) = (shared.network.channels[at], shared.water.flows[at])
  unit.is_figure_of(shown.loss, flow - arriving(flow, channel.loss_percent))
    and if at == river {
      unit.is_figure_of(shown.capacity.part, flow)
        and unit.is_figure_of(shown.capacity.whole, channel.capacity)
    } else {
      unit.is_fill_of(shown.capacity, flow, channel.capacity)
    }
}

// A cause's parts make up the user's shortage, or else what its minimum lacks.
spec fn is_true_of_user(
  shown: UserFigures,
  shared: Allocation,
  at: Size,
  cause: Cause,
  unit: Unit,
) -> Bool {
  require at < shared.network.users.size

  (user, delivery) = (shared.network.users[at], shared.water.deliveries[at])
  short = cause.to_higher + cause.to_place
  unit.is_fill_of(shown.demand, delivery, user.demand)
    and unit.is_fill_of(shown.minimum, min(delivery, user.minimum), user.minimum)
    and if short == user.demand - delivery or short == user.minimum - delivery {
      unit.is_figure_of(shown.owed.to_higher, cause.to_higher)
        and unit.is_figure_of(shown.owed.to_place, cause.to_place)
        and unit.is_figure_of(shown.owed.to_higher + shown.owed.to_place, short)
        and (shown.owed.to_higher + shown.owed.to_place == 0) == (short == 0)
    }
}
