// The icons and tones that mean the same thing all over the page.
import icons { Icon }
import ../display { with_unit }
import ../rules/limits { Limit }
import ../rules/network { Kind }
import ../water
import ../words

pub view KindIcon(kind: Kind) {
  match kind {
    :dike => <Icon name={icons.shield}/>
    :nature => <Icon name={icons.bird}/>
    :farm => <Icon name={icons.wheat}/>
    :industry => <Icon name={icons.factory}/>
    :town => <Icon name={icons.house}/>
  }
}

pub view LimitIcon(limit: Limit) {
  match limit {
    :served => <Icon name={icons.check}/>
    :river_supply => <Icon name={icons.sun}/>
    :narrow_channel(_) => <Icon name={icons.hourglass}/>
    :higher_priority(_) => <Icon name={icons.chevrons_up}/>
  }
}

// A class that sets --tone, in style.css.
pub fn tone(limit: Limit) -> Literal {
  match limit {
    :served => "tone-served"
    :river_supply => "tone-river"
    :narrow_channel(_) => "tone-channel"
    :higher_priority(_) => "tone-priority"
  }
}

// Marks a user who's below its minimum, so that it doesn't stand out by color alone.
pub view BelowIcon() {
  <span class="below-icon" role="img" aria-label="Below its minimum">
    <Icon name={icons.triangle_alert}/>
  </span>
}

// A user's minimum, and how it fares.
pub view Minimum(at: Size) {
  (user, lack) = (water.shown.network.users[at], water.shown.lack(at))
  shown = display.plan.users[at].minimum

  <p class="minimum" class.below={lack > 0}>
    if lack > 0 { <BelowIcon/> } else { <Icon name={icons.droplet}/> }
    <span>
      "Minimum {with_unit(shown.whole)} at "
      <span class="unbroken">"{words.priority(user.minimum_column)}:"</span>
      " "
      <b>
        {if lack > 0 { "lacks {with_unit(shown.rest)}" } else { "met" }}
      </b>
    </span>
  </p>
}

// What a user gains or loses by the move that's being made, or was just made.
pub view Change(user: Size) {
  change = water.current_move?.effect.changes.get(user) else return
  figure = display.move?.changes.get(user) else return

  if change != 0 { <Amount change={figure} class="change"/> }
}

pub view Amount(change: Int, ...span) {
  <span class="amount" class.down={change < 0} class.level={change == 0} ...>
    {words.signed(change, display.unit)}
  </span>
}
