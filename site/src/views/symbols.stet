// The icons and tones that mean the same thing all over the page.
import icons { Icon }
import ../rules/limits { Limit }
import ../rules/network { Kind }

pub view KindIcon(kind: Kind) {
  match kind {
    :dike => <Icon name={icons.shield}/>
    :nature => <Icon name={icons.bird}/>
    :farm => <Icon name={icons.wheat}/>
    :industry => <Icon name={icons.factory}/>
    :town => <Icon name={icons.house}/>
  }
}

pub view LimitIcon(limit: Limit) {
  match limit {
    :served => <Icon name={icons.check}/>
    :river_supply => <Icon name={icons.sun}/>
    :narrow_channel(_) => <Icon name={icons.hourglass}/>
    :higher_priority(_) => <Icon name={icons.chevrons_up}/>
  }
}

// A class that sets --tone, in style.css.
pub fn tone(limit: Limit) -> Literal {
  match limit {
    :served => "tone-served"
    :river_supply => "tone-river"
    :narrow_channel(_) => "tone-channel"
    :higher_priority(_) => "tone-priority"
  }
}
