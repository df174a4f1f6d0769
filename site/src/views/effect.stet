// The outcome of one move: where the water goes, and who is left out.
import icons { Icon }
import ../display
import ../exercise
import ../rules/figures
import ../rules/what_if { Obstacle, Trial }
import ../words
import ./symbols { Amount, BelowIcon }

pub view EffectOf(trial: Trial) {
  users = exercise.network.users
  effect = trial.effect

  if effect.changes.all(change => change == 0) {
    <p class="no-effect">
      "The delivery to {users[trial.mover].name} is the same in either column, so nobody gains or loses."
    </p>
    return
  }

  // The order of the columns never changes how much the river gives, so there's no row for that.
  largest = max(effect.changes.map(change => change.abs()).max() else 1, effect.lost.abs())
  shown = figures.of_move(trial, display.unit)

  if not effect.fallen.is_empty() {
    <p class="crossing fallen">
      <BelowIcon/>
      <span>
        <b>{names_of(effect.fallen)}</b>
        if effect.fallen.size == 1 {
          " falls below its minimum."
        } else {
          " fall below their minimums."
        }
      </span>
    </p>
  }
  if not effect.risen.is_empty() {
    <p class="crossing risen">
      <Icon name={icons.check}/>
      <span>
        <b>{names_of(effect.risen)}</b>
        if effect.risen.size == 1 { " reaches its minimum." } else { " reach their minimums." }
      </span>
    </p>
  }
  <div class="effect">
    <section>
      <h3>"Where the water goes, in {display.unit.label}"</h3>
      <ul class="transfers">
        for user in effect.losers() + effect.gainers() {
          <Transfer
            name={users[user].name}
            change={effect.changes[user]}
            figure={shown.changes[user]}
            largest={largest}
          />
        }
        if effect.lost != 0 {
          <Transfer
            name="Lost on the way"
            change={effect.lost}
            figure={shown.lost}
            largest={largest}
            class="aside"
          />
        }
      </ul>
    </section>
    if not trial.bystanders.is_empty() {
      <section>
        <h3>"Short, but gains nothing"</h3>
        <ul class="bystanders">
          for obstacle in trial.obstacles() key obstacle {
            <li>
              <b>{names_of(trial.left_out_by(obstacle))}</b>
              ": "
              {explain(obstacle, users[trial.mover].name)}
            </li>
          }
        </ul>
      </section>
    }
  </div>
}

view Transfer(name: Str, change: Int, figure: Int, largest: Int, ...li) {
  <li class.down={change < 0} ...>
    <span class="name">{name}</span>
    <span class="track">
      <span style.width="{F64(change.abs()) * 50.0 / F64(largest)}%"></span>
    </span>
    <Amount change={figure}/>
  </li>
}

fn names_of(users: [Size]) -> Text {
  words.all_listed(users.map(user => Text(exercise.network.users[user].name)))
}

fn explain(obstacle: Obstacle, mover: Str) -> Text {
  match obstacle {
    :other_channel(full) => "held at {words.place(exercise.network, full)}, which is {words.fullness(exercise.network, full)} and carries no water for {mover}."
    :taken_by_others => "others take all the freed water first."
    :lost_on_the_way => "all the freed water is lost on the way."
  }
}
