// The canals, drawn from the river downward. Each channel and each user has a row.
import ../display
import ../exercise
import ../rules/network { river }
import ../rules/outline
import ../screen
import ../water
import ../words { percent }
import ./forms
import ./symbols { BelowIcon, Change, KindIcon, tone }
import ./waterways { Waterways, height_of, margin }

pub view CanalMap() {
  live rows = outline.rows(water.shown.network)
  live places = waterways.spots(@rows)
  live spread = waterways.spread(@places)

  <section class="map sheet" aria-label="Canals">
    <div class="drawing" style.--margin="{margin}px" style.--spread="{@spread}px">
      <Waterways rows={@rows} places={@places}/>
      <ul>
        for at, row in @rows key at {
          <li style.height="{height_of(row)}px" style.--across={(@places[at].x - margin) / @spread}>
            match row.stop {
              :channel(channel) => <ChannelLabel channel={channel}/>
              :user(user) => <UserLabel at={user}/>
            }
          </li>
        }
      </ul>
    </div>
    <p class="legend">
      "Blue is water, and sand is room to spare. Click a channel to edit it."
      if exercise.network.has_minimums() { " A triangle marks a user below its minimum." }
    </p>
  </section>
}

view ChannelLabel(channel: Size) {
  shared = water.shown
  here = shared.network.channels[channel]
  shown = display.plan.channels[channel]
  is_full = shared.is_full(channel)

  <button
    class="plain stop channel {if channel == river { "tone-river" } else { "tone-channel" }}"
    class.full={is_full}
    data-tip={if channel == river { "Set the supply" } else { "Edit this channel" }}
    on.click={if channel == river { Window.focus("supply") } else { forms.edit_channel(channel) }}
  >
    <span class="node"></span>
    <span class="words">
      <span class="name">{here.name}</span>
      <small>
        {display.part_of_whole(shown.capacity)}
        if shared.loss(channel) > 0 { ", loses {display.number(shown.loss)}" }
      </small>
    </span>
    if is_full {
      <span class="flag">{words.fullness(shared.network, channel)}</span>
    }
  </button>
}

view UserLabel(at: Size) {
  user = water.shown.network.users[at]
  is_below = water.shown.lack(at) > 0

  <button
    class="plain stop user {tone(water.causes[at].limit)} column-{user.column + 1}"
    class.subject={water.subject == at}
    class.below={is_below}
    on.click={screen.ask_about(user.id)}
  >
    <span class="node">
      if is_below { <BelowIcon/> } else { <KindIcon kind={user.kind}/> }
    </span>
    <span class="words"><span class="name" title={user.name}>{user.name}</span></span>
    <Change user={at}/>
    <span class="share">{percent(water.shown.delivery(at), user.demand)}</span>
    <span class="rank" role="img" aria-label={words.priority(user.column)}>
      "{user.column + 1}"
    </span>
  </button>
}
