// The supply to set, and a bar of where it all goes.
import widgets/toasts
import ../display { number, with_unit }
import ../exercise
import ../rules/minimums
import ../rules/network { Flow, max_flow }
import ../rules/outlook
import ../rules/units { Unit }
import ../slider
import ../water
import ../words { liters }
import ./symbols { BelowIcon }

const accepted = "Enter a whole number from 0 to {liters(max_flow)}."

pub view Supply() {
  live supply = water.shown.network.supply()

  // A field that holds a Flow would refuse a larger number itself, without saying what it accepts.
  live written: Int = @supply

  <section class="supply sheet" aria-label="Supply">
    <div class="controls">
      <label for="supply">"River supply"</label>
      <span class="input">
        <input
          id="supply"
          inputmode="numeric"
          autocomplete="off"
          aria-describedby="accepted"
          value={@written}
          on.change={enter_supply(value)}
        />
        <span>"l/s"</span>
      </span>
      <small id="accepted" class="danger">{accepted}</small>
      <Slider/>
    </div>
    <BalanceBar supply={@supply}/>
    <UnitSwitch/>
  </section>
}

view Slider() {
  live supply = water.shown.network.supply()
  live top = outlook.top_supply(exercise.network)

  // A touch moves the knob at once, and is canceled if it turns out to scroll the page. The browser
  // may then go on moving the knob, and sends a change at the end, so the slider is made afresh.
  var canceled_pulls = 0

  fn cancel_pull() {
    slider.forget_tried_supply()
    @canceled_pulls += 1
  }

  // A slider that's let go where it began sends no change, so the pointer ends a pull too.
  <input
    key={@canceled_pulls}
    type="range"
    aria-label="Slide the river supply"
    min="0"
    max={@top}
    step={step_for(@top)}
    value={@supply}
    on.input={slider.try_supply(value)}
    on.pointerup={exercise.set_supply(@supply)}
    on.pointercancel={cancel_pull()}
    on.change={exercise.set_supply(value)}
  />
}

view UnitSwitch() {
  <div class="units">
    <span id="units-label">"Show water in"</span>
    <div class="segmented" role="group" aria-labelledby="units-label">
      for unit in Unit.all {
        <button class="small" aria-pressed={unit == display.unit} on.click={display.choose(unit)}>
          {unit.label}
        </button>
      }
    </div>
  </div>
}

fn enter_supply(typed: Int) {
  supply = Flow.of(typed) else return toasts.show("River supply: {accepted}", kind: :error)
  exercise.set_supply(supply)
}

// A power of ten that gives a slider between 100 and 1,000 stops.
fn step_for(top: Flow) -> Int {
  var step = 1
  while step * 1000 <= top { step *= 10 }

  step
}

view BalanceBar(supply: Flow) {
  live balance = water.shown.balance()

  <div class="balance">
    <div class="bar" aria-hidden="true">
      for column, delivered in @balance.by_column key column {
        <div class="part column-{column + 1}" style.flex-grow={delivered}>
          if delivered * 25 > supply { "{column + 1}" }
        </div>
      }
      <div class="part lost" style.flex-grow={@balance.lost}></div>
      <div class="part unused" style.flex-grow={@balance.unused}></div>
    </div>
    <p class="sum">
      <span>
        <i class="swatch delivered"></i><b>{number(display.plan.delivered)}</b>" delivered"
      </span>
      " + "
      <span><i class="swatch lost"></i><b>{number(display.plan.lost)}</b>" lost on the way"</span>
      " + "
      <span><i class="swatch unused"></i><b>{number(display.plan.unused)}</b>" unused"</span>
      " = "
      <b>{with_unit(display.plan.supply)}</b>
    </p>
    if exercise.network.has_minimums() { <BelowCount/> }
  </div>
}

view BelowCount() {
  live count = minimums.users_below(water.shown).size

  <p class="below-count" class.below={@count > 0} role="status">
    if @count > 0 { <BelowIcon/> }
    match @count {
      0 => "Every minimum is met"
      1 => "1 user is below its minimum"
      else => "{@count} users are below their minimums"
    }
  </p>
}
