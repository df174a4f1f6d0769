// The panel under the board, which says who gains from a move.
import icons { Icon }
import ../cards
import ../display
import ../exercise
import ../rules/figures
import ../rules/what_if { Trial, last_column }
import ../screen
import ../water
import ../words { priority }
import ./effect { EffectOf }
import ./forms
import ./inspector { Inspector }
import ./symbols { Amount, KindIcon }

const most_gainers_listed = 4

pub view Findings() {
  <section id="findings" class="findings sheet panel" aria-label="Who gains" tabindex="-1">
    if water.current_move is some(trial) {
      <MoveReport trial={trial}/>
    } else if water.subject is some(at) {
      <Inspector at={at} key={exercise.network.users[at].id}/>
    } else if exercise.network.users.is_empty() {
      <FirstSteps/>
    } else {
      <Overview/>
    }
  </section>
}

view MoveReport(trial: Trial) {
  name = exercise.network.users[trial.mover].name

  <header>
    if cards.held is none {
      <h2>"{name} moved from {priority(trial.from)} to {priority(trial.to)}"</h2>
      <button class="ghost small" on.click={screen.show_topic(:overview)}>
        <Icon name={icons.x}/>"Close"
      </button>
    } else {
      <h2>"If you drop {name} in {priority(trial.to)}"</h2>
    }
  </header>
  <EffectOf trial={trial}/>
}

view FirstSteps() {
  <header><h2>"Build your network"</h2></header>
  <ol class="steps">
    <li>"Set the river's supply."</li>
    <li>
      <button class="link" on.click={forms.add_channel()}>"Add a channel"</button>
      " from the river, and then the ones that branch from it."
    </li>
    <li>
      <button class="link" on.click={forms.add_user()}>"Add a user"</button>
      " wherever water is drawn, and drag its card to a priority."
    </li>
  </ol>
}

view Overview() {
  live idle = water.demotions.filter(trial => is_idle(trial)).map(trial => trial.mover)

  <header>
    <h2>"Who would gain if a user moved down to {priority(last_column)}?"</h2>
    <p class="hint">"Drag a card to try any move, or click one to ask about it."</p>
  </header>
  if water.demotions.is_empty() {
    <p class="muted">"There's nobody above {priority(last_column)} to move down."</p>
  } else if water.demotions.all(trial => trial.effect.gainers().is_empty()) {
    <p class="muted">
      "Nobody would. No single move down brings anyone more water at this supply."
    </p>
  } else {
    <ul class="demotions">
      for trial in water.demotions {
        if not is_idle(trial) { <li><Demotion trial={trial}/></li> }
      }
      if not @idle.is_empty() { <li><IdleMovers movers={@idle}/></li> }
    </ul>
  }
}

fn is_idle(trial: Trial) -> Bool { trial.freed() == 0 and trial.effect.gainers().is_empty() }

view IdleMovers(movers: [Size]) {
  <p class="idle">
    for row, at in movers key at {
      user = exercise.network.users[at]
      if row > 0 {
        if row < movers.size - 1 { ", " } else { " and " }
      }
      <button class="link" on.click={screen.ask_about(user.id)}>{user.name}</button>
    }
    " would give up " <b>"nothing"</b> ". Nobody gains."
  </p>
}

view Demotion(trial: Trial) {
  users = exercise.network.users
  gainers = trial.effect.gainers()
  changes = figures.of_move(trial, display.unit).changes

  <button class="plain demotion" on.click={screen.ask_about(users[trial.mover].id)}>
    <span class="mover">
      <KindIcon kind={users[trial.mover].kind}/><span>{users[trial.mover].name}</span>
    </span>
    <span class="freed">
      "would give up "
      <b>
        {if trial.freed() > 0 { display.with_unit(-changes[trial.mover]) } else { "nothing" }}
      </b>
    </span>
    <span class="gainers">
      for user in gainers[..min(gainers.size, most_gainers_listed)] {
        <span class="gainer">
          "{users[user].name} " <Amount change={changes[user]}/>
        </span>
      }
      if gainers.size > most_gainers_listed {
        <span class="muted">"and {gainers.size - most_gainers_listed} more"</span>
      }
      if gainers.is_empty() { <span class="muted">"Nobody gains"</span> }
    </span>
  </button>
}
