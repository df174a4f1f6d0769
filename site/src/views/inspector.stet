// All about one user: why it's short, whose move would help it, and what its own move would do.
import icons { Icon }
import ../display { with_unit }
import ../exercise
import ../rules/figures
import ../rules/limits { Cause }
import ../rules/network { Column, User, column_count }
import ../rules/what_if { last_column }
import ../screen
import ../water
import ../words { priority }
import ./effect { EffectOf }
import ./forms
import ./symbols { Amount, LimitIcon, Minimum, tone }

const most_helpers_listed = 4

pub view Inspector(at: Size) {
  user = exercise.network.users[at]
  cause = water.causes[at]
  limit = cause.limit
  owed = display.plan.users[at].owed

  <header>
    <h2>{user.name}</h2>
    <button class="ghost small" on.click={forms.edit_user(at)}>
      <Icon name={icons.pencil}/>"Edit"
    </button>
    <button class="ghost small" on.click={screen.show_topic(:overview)}>
      <Icon name={icons.x}/>"Close"
    </button>
  </header>
  <div class="parts">
    <div class="why {tone(limit)}">
      <p class="verdict">
        <LimitIcon limit={limit}/><span>{verdict(user, cause, owed.total())}</span>
      </p>
      if words.parts(exercise.network, cause, owed, with_unit) is some(lines) {
        <p class="owed">
          for row, line in lines key row { <span>"{line} "</span> }
        </p>
      }
      <p class="reason">{reason(at, cause)}</p>
      if user.minimum > 0 { <Minimum at={at}/> }
      if limit != :served { <Helpers at={at}/> }
    </div>
    <WhatIf at={at} key={user.column}/>
  </div>
}

fn verdict(user: User, cause: Cause, shortage: Int) -> Text {
  if cause.limit == :served { return "Served in full" }
  short = "{words.limit_title(cause.limit)}: {with_unit(shortage)} short"
  if words.portion(user, cause) is some(which) { "{short} of {which}" } else { short }
}

fn reason(at: Size, cause: Cause) -> Text {
  network = water.settled.network
  user = network.users[at]
  match cause.limit {
    :served => "All {with_unit(display.plan.users[at].demand.whole)} arrive from {words.place(network, user.channel)}."
    :river_supply =>
      "The river has too little for {priority(cause.column)}. No lower priority gets any."
    :narrow_channel(full) => "{words.place(network, full)} can carry only {with_unit(display.plan.channels[full].capacity.whole)}, so more water in the river wouldn't help."
    :higher_priority(full) => {
      ahead = limits.higher_users(water.settled, at, full, cause.column)
      if ahead.is_empty() {
        return "There's no more to be had from {words.place(network, full)}. What it carries for higher priorities is all lost on the way."
      }

      names = words.listed(ahead.map(other => Text(network.users[other].name)))
      "There's no more to be had from {words.place(network, full)}, which serves {names} first."
    }
  }
}

view Helpers(at: Size) {
  live helpful = what_if.helpful_to(at, water.demotions)

  if @helpful.is_empty() {
    <p class="no-help">"Moving any one other user down wouldn't help."</p>
    return
  }

  <h3>"Its gain if another user moved to {priority(last_column)}"</h3>
  <ul class="helpers">
    for trial in @helpful[..min(@helpful.size, most_helpers_listed)] {
      helper_user = exercise.network.users[trial.mover]
      <li>
        <button class="link" on.click={screen.ask_about(helper_user.id)}>{helper_user.name}</button>
        <Amount change={figures.of_move(trial, display.unit).changes[at]}/>
      </li>
    }
  </ul>
  if @helpful.size > most_helpers_listed {
    <p class="more">"and {@helpful.size - most_helpers_listed} more"</p>
  }
}

view WhatIf(at: Size) {
  // A user at the bottom can only go up, so it's tried one column higher.
  var to: Column = if exercise.network.users[at].column == last_column {
    last_column - 1
  } else {
    last_column
  }

  live user = exercise.network.users[at]
  live trial = what_if.try_move(water.settled, at, @to)

  <div class="what-if">
    <div class="choice">
      <span id="what-if-label">"What if it had priority"</span>
      <div class="segmented" role="group" aria-labelledby="what-if-label">
        for column in 0..column_count {
          <button
            class="small"
            aria-label="Try {priority(column)}"
            aria-pressed={column == @to}
            disabled={column == @user.column}
            on.click={@to = column}
          >
            "{column + 1}"
          </button>
        }
      </div>
      <button class="primary small" on.click={exercise.move_card(@user.id, @to, none)}>
        "Move to {priority(@to)}"
      </button>
    </div>
    <EffectOf trial={@trial}/>
  </div>
}
