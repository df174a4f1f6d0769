// The dialogs in which channels and users are added, changed and removed.
import widgets/dialog
import widgets/toasts
import ../exercise
import ../rules/edits
import ../rules/names { is_taken, usable_name }
import ../rules/network {
  Channel, Column, Demand, Flow, Kind, LossPercent, Network, User, column_count, max_channels,
  max_users, river,
}
import ../rules/outline
import ../screen
import ../words

pub fn add_user() {
  if exercise.network.users.size == max_users {
    return toasts.show("An exercise can have at most {max_users} users.")
  }

  screen.open_form(:user(none))
}

pub fn add_channel() {
  if exercise.network.channels.size > max_channels {
    return toasts.show("An exercise can have at most {max_channels} channels.")
  }

  screen.open_form(:channel(none))
}

pub fn edit_user(at: Size) { screen.open_form(:user(at)) }

pub fn edit_channel(at: Size) { screen.open_form(:channel(at)) }

pub view OpenForm() {
  form = screen.form else return

  match form {
    :user(at) => <UserForm key={form} saved={at.map(position => exercise.network.users[position])}/>
    :channel(at) => <ChannelForm
      key={form}
      at={at}
      saved={at.map(position => exercise.network.channels[position])}
    />
    :title => <TitleForm/>
  }
}

view TitleForm() {
  var title: Text = exercise.network.title

  fn save() {
    exercise.submit(Network { ..exercise.network, title: usable_name(@title, []) else return })
  }

  <FormDialog title="Rename the exercise" can_remove={false} on.save={save()}>
    <NameField name={edit @title} others={[]}/>
  </FormDialog>
}

view UserForm(saved: User?) {
  var name: Text = saved?.name else ""
  var kind = saved?.kind else Kind.farm
  var channel: Size = saved?.channel else exercise.network.channels.size - 1
  var demand: Demand? = saved?.demand
  var column: Column = saved?.column else column_count - 1
  var minimum: Flow? = saved?.minimum else 0
  var minimum_column: Column = saved?.minimum_column else 0
  live is_minimum_larger = @minimum is some(vital) and @demand is some(whole) and vital > whole
  live others =
    exercise.network.users.filter(user => user.id != saved?.id).map(user => Text(user.name))

  fn save() {
    if @is_minimum_larger { return }
    id = saved?.id else edits.unused_id(exercise.network)
    user = User {
      id,
      name: usable_name(@name, @others) else return,
      kind: @kind,
      channel: @channel,
      demand: @demand else return,
      column: @column,
      minimum: @minimum else 0,
      minimum_column: @minimum_column,
    }

    exercise.submit(edits.with_user(exercise.network, user))
  }

  <FormDialog
    title={if saved is none { "New user" } else { "Edit user" }}
    can_remove={saved is not none}
    on.save={save()}
    on.remove={exercise.submit(edits.without_user(exercise.network, saved?.id else return))}
  >
    <NameField name={edit @name} others={@others}/>
    <div class="pair">
      <label>
        "Kind"
        <select value={edit @kind}>
          for choice in Kind.all { <option value={choice.name}>{choice.label}</option> }
        </select>
      </label>
      <label>
        "Demand, in l/s"
        <input aria-label="Demand, in l/s" inputmode="numeric" required value={edit @demand}/>
        <small>"A whole number, 1 to 1,000,000 l/s."</small>
      </label>
    </div>
    <div class="pair">
      <ChannelField
        label="Draws from"
        channel={edit @channel}
        choices={outline.channels(exercise.network)}
      />
      <ColumnField label="Priority" column={edit @column}/>
    </div>
    <div class="pair">
      <label>
        "Vital minimum, in l/s"
        <input aria-label="Vital minimum, in l/s" inputmode="numeric" value={edit @minimum}/>
        <small>"A whole number of l/s, up to the demand. At 0, there's none."</small>
      </label>
      <ColumnField label="Minimum's priority" column={edit @minimum_column}/>
    </div>
    if @is_minimum_larger {
      <small class="danger" role="alert">
        "The vital minimum is larger than the demand. Lower the minimum, or raise the demand."
      </small>
    }
  </FormDialog>
}

view ChannelForm(at: Size?, saved: Channel?) {
  var name: Text = saved?.name else ""
  var source: Size = saved?.source else river
  var capacity: Flow? = saved?.capacity
  var loss_percent: LossPercent? = saved?.loss_percent else 0
  live others = outline.channels(exercise.network)
    .filter(other => other != at)
    .map(other => Text(exercise.network.channels[other].name))
  live sources = outline.channels(exercise.network).filter(
    other => at.map(own => edits.possible_sources(exercise.network, own).has(other)) else true
  )

  fn save() {
    channel = Channel {
      name: usable_name(@name, @others) else return,
      source: @source,
      capacity: @capacity else return,
      loss_percent: @loss_percent else return,
    }

    exercise.submit(match at {
      some(position) => edits.with_channel(exercise.network, position, channel)
      none => edits.with_new_channel(exercise.network, channel)
    })
  }

  <FormDialog
    title={if saved is none { "New channel" } else { "Edit channel" }}
    can_remove={saved is not none}
    on.save={save()}
    on.remove={exercise.submit(edits.without_channel(exercise.network, at else return))}
  >
    <NameField name={edit @name} others={@others}/>
    <ChannelField label="Branches from" channel={edit @source} choices={@sources}/>
    <div class="pair">
      <label>
        "Capacity, in l/s"
        <input aria-label="Capacity, in l/s" inputmode="numeric" required value={edit @capacity}/>
        <small>"A whole number up to 1,000,000 l/s. At 0, the channel is closed."</small>
      </label>
      <label>
        "Loss, in percent"
        <input
          aria-label="Loss, in percent"
          inputmode="numeric"
          required
          value={edit @loss_percent}
        />
        <small>"A whole number up to 99, for what seeps away or evaporates."</small>
      </label>
    </div>
    if saved is some(channel) {
      <small class="muted">
        "Removing it joins its users and branches to {words.place(exercise.network, channel.source)}."
      </small>
    }
  </FormDialog>
}

// A click outside doesn't close it, so a slip of the mouse can't lose what has been typed.
view FormDialog(title: Str, can_remove: Bool, on.save, on.remove, children: view()) {
  <dialog.AlertDialog role="dialog" aria-label={title} on.close={screen.close_form()}>
    <form on.submit={on.save()}>
      <h2>{title}</h2>
      children()
      <footer>
        if can_remove {
          <button type="button" class="ghost danger remove" on.click={on.remove()}>"Remove"</button>
        }
        <button type="button" on.click={screen.close_form()}>"Cancel"</button>
        <button class="primary">"Save"</button>
      </footer>
    </form>
  </dialog.AlertDialog>
}

view NameField(edit name: Text, others: [Text]) {
  <label>
    "Name"
    <input
      aria-label="Name"
      autofocus
      required
      autocomplete="off"
      maxlength="40"
      pattern=".*\\S.*"
      value={edit @name}
    />
    if is_taken(@name, others) {
      <small class="danger" role="alert">"That name is already in use."</small>
    }
  </label>
}

view ChannelField(label: Str, edit channel: Size, choices: [Size]) {
  <label>
    {label}
    <select value={edit @channel}>
      for choice in choices {
        <option value={choice}>{exercise.network.channels[choice].name}</option>
      }
    </select>
  </label>
}

view ColumnField(label: Str, edit column: Column) {
  <label>
    {label}
    <select value={edit @column}>
      for choice in 0..column_count {
        <option value={choice}>"{choice + 1}: {words.column_title(choice)}"</option>
      }
    </select>
  </label>
}
