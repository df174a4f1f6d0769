// A chart of each user's share at every supply, which shows who dries out first as the river falls.
import ../display { with_unit }
import ../exercise
import ../rules/allocation { Allocation }
import ../rules/edits
import ../rules/minimums
import ../rules/needs
import ../rules/network { Column, Flow, column_count, max_flow }
import ../rules/outlook { Reading }
import ../water
import ../words { percent }
import ./symbols { BelowIcon, tone }

pub view Outlook() {
  live top = outlook.top_supply(exercise.network)
  live readings = outlook.readings(exercise.network, @top)
  live flooded = outlook.at_largest_supply(exercise.network)
  live supply = water.shown.network.supply()

  <section class="outlook sheet panel">
    <header>
      <h2>"Who dries out first?"</h2>
      <p class="hint">
        "Each strip is a user's share of its demand. The line is the supply that you've set."
        if exercise.network.has_minimums() { " A dashed line is a minimum." }
      </p>
    </header>
    if exercise.network.has_minimums() { <LeastSupply flooded={@flooded}/> }
    if exercise.network.users.is_empty() {
      <p class="muted">"Add a user to see how it fares as the river falls."</p>
    } else {
      <div class="strips" style.--now="{across(@supply, @top)}%">
        for column in 0..column_count {
          <ColumnStrips column={column} flooded={@flooded} readings={@readings} top={@top}/>
        }
        <div class="axis">
          for quarter in 0..=4 {
            <span style.left="{quarter * 25}%">{display.number(@top * quarter / 4)}</span>
          }
        </div>
        <p class="axis-title">"River supply, in {display.unit.label}"</p>
      </div>
    }
  </section>
}

view LeastSupply(flooded: Allocation) {
  live least = minimums.least_supply(exercise.network)

  <div class="least">
    if @least is some(supply) {
      <p>"The least supply that meets every minimum is " <b>{at_least(supply)}</b>"."</p>
    } else {
      <p><b>"No supply meets every minimum."</b>" Even at {with_unit(max_flow)}:"</p>
      <ul>
        for user in minimums.users_below(flooded) {
          full = flooded.held_at(user) else continue
          <li>
            <BelowIcon/>
            <span>
              <b>{flooded.network.users[user].name}</b>
              " lacks {with_unit(flooded.lack(user))}. It's held at {words.place(flooded.network, full)}, which is {words.fullness(flooded.network, full)}."
            </span>
          </li>
        }
      </ul>
    }
  </div>
}

view ColumnStrips(column: Column, flooded: Allocation, readings: [Reading], top: Flow) {
  live cards = edits.cards_in(exercise.network, column)
  live need = needs.of_column(flooded, column)

  if @cards.is_empty() { return }

  <h3 class="column-{column + 1}">
    <span class="rank">"{column + 1}"</span>
    <b>{words.column_title(column)}</b>
    <span class="enough">
      match @need {
        :enough_at(supply) => "gets all that the canals can bring at {at_least(supply)}"
        :still_short => "is still short at the largest supply, {with_unit(max_flow)}"
        :stays_dry => "stays dry, as no supply brings it water"
      }
    </span>
  </h3>
  for user in @cards {
    at = exercise.network.position_of(user.id) else continue
    <span class="name">{user.name}</span>
    <div class="strip" data-strip={user.name}>
      <svg viewBox="0 0 100 100" preserveAspectRatio="none" aria-hidden="true">
        <polygon points={area(readings, at, user.demand, top)}/>
      </svg>
      if user.minimum > 0 {
        <span
          class="minimum-line"
          role="img"
          aria-label="Minimum {with_unit(display.plan.users[at].minimum.whole)}"
          style.bottom="{across(user.minimum, user.demand)}%"
        ></span>
      }
    </div>
    <span class="share {tone(water.causes[at].limit)}">
      {percent(water.shown.delivery(at), user.demand)}
    </span>
  }
}

// A supply that's needed is rounded up, since a smaller one wouldn't do.
fn at_least(supply: Flow) -> Text { with_unit(display.unit.up(supply)) }

fn across(part: Int, whole: Int) -> F64 { F64(part) * 100.0 / F64(whole) }

fn area(readings: [Reading], user: Size, demand: Int, top: Flow) -> Text {
  var points = ""
  for reading in readings {
    (x, y) = (across(reading.supply, top), 100.0 - across(reading.deliveries[user], demand))
    points.add("{x.to_fixed(1)},{y.to_fixed(1)} ")
  }

  "{points}100,100"
}
