// All that was entered and all that follows from it, in two tables to sort and edit from.
import fields
import extra/data_table { column }
import ../display
import ../exercise
import ../rules/network { river }
import ../rules/outline
import ../words
import ./forms

pub data ChannelLine {
  at: Size,
  name: Text,
  source: Text,
  capacity: Int,
  loss_percent: Int,
  flow: Int,
  lost: Int,
  room: Int,
}

pub ChannelLine is fields.Fields

pub data UserLine {
  at: Size,
  name: Text,
  source: Text,
  priority: Int,
  demand: Int,
  delivery: Int,
  shortage: Int,
  limit: Text,
  minimum: Int?,
  minimum_priority: Int?,
  lack: Int?,
}

pub UserLine is fields.Fields

pub view Ledger() {
  <section class="sheet panel">
    <header>
      <h2>"Channels"</h2>
      <p class="hint">"Water is in {display.unit.label}. Click a name to edit it."</p>
    </header>
    <ChannelTable/>
  </section>
  <section class="sheet panel">
    <header><h2>"Users"</h2></header>
    <UserTable/>
  </section>
}

view ChannelTable() {
  live columns = [
    name_column("name", "Channel"),
    name_column("source", "Source"),
    number_column("capacity", "Capacity"),
    number_column("flow", "Enters"),
    number_column("room", "Room"),
    number_column("loss_percent", "Loss, %"),
    number_column("lost", "Lost"),
  ]
  live lines =
    outline.channels(exercise.network).filter(at => at != river).map(at => channel_line(at))
  live table = data_table.table(@lines, line => "{line.at}", @columns, is_paged: false)

  <data_table.Table
    table={@table}
    label="Channels"
    empty="There are no channels yet."
    class="channels in-pane"
  >
    view cell(line, field) {
      match field {
        "name" => <button
          class="link"
          aria-label="Edit {line.name}"
          on.click={forms.edit_channel(line.at)}
        >
          {line.name}
        </button>
        else => "{written(@table.cell_text(line, field), field)}"
      }
    }
  </data_table.Table>
}

view UserTable() {
  live columns = [
    name_column("name", "User", width: 104),
    name_column("source", "Source", width: 96),
    number_column("priority", "Priority", width: 68),
    number_column("demand", "Demand", width: 78),
    number_column("delivery", "Delivery", width: 76),
    number_column("shortage", "Short", width: 70),
    column("limit", "Limit", width: 76, cell_class: "wrap"),
    number_column("minimum", "Minimum", width: 82),
    number_column("minimum_priority", "Its priority", width: 86),
    number_column("lack", "Lacks", width: 70),
  ]
  live lines = List.filled_by(exercise.network.users.size, at => user_line(at))
  live table = data_table.table(
    @lines,
    line => "{line.at}",
    @columns,
    default_sort: "priority",
    is_paged: false,
  )

  <data_table.Table
    table={@table}
    label="Users"
    empty="There are no users yet."
    class="users in-pane"
  >
    view cell(line, field) {
      match field {
        "name" => <button
          class="link"
          aria-label="Edit {line.name}"
          on.click={forms.edit_user(line.at)}
        >
          {line.name}
        </button>
        else => "{written(@table.cell_text(line, field), field)}"
      }
    }
  </data_table.Table>
}

fn name_column(field: Str, label: Str, width: data_table.Width? = none) -> data_table.Column {
  column(field, label, width: width, cell_class: "wrap")
}

fn number_column(field: Str, label: Str, width: data_table.Width = 100) -> data_table.Column {
  column(field, label, width: width, numeric: true)
}

const water_fields: List<Text> = [
  "capacity", "flow", "room", "lost", "demand", "delivery", "shortage", "minimum", "lack",
]

// The lines hold their figures in l/s, so that they sort as numbers.
fn written(text: Str, field: Str) -> Text {
  if water_fields.has(field) and text.to_int() is some(figure) {
    display.number(figure)
  } else {
    text
  }
}

fn channel_line(at: Size) -> ChannelLine {
  shared = exercise.shown
  (channel, shown) = (shared.network.channels[at], display.plan.channels[at])
  ChannelLine {
    at,
    name: channel.name,
    source: shared.network.channels[channel.source].name,
    capacity: shown.capacity.whole,
    loss_percent: channel.loss_percent,
    flow: shown.capacity.part,
    lost: shown.loss,
    room: shown.capacity.rest,
  }
}

fn user_line(at: Size) -> UserLine {
  shared = exercise.shown
  (user, shown) = (shared.network.users[at], display.plan.users[at])
  has_minimum = user.minimum > 0
  UserLine {
    at,
    name: user.name,
    source: shared.network.channels[user.channel].name,
    priority: user.column + 1,
    demand: shown.demand.whole,
    delivery: shown.demand.part,
    shortage: shown.demand.rest,
    limit: words.limit_title(exercise.causes[at].limit),
    minimum: if has_minimum { shown.minimum.whole } else { none },
    minimum_priority: if has_minimum { user.minimum_column + 1 } else { none },
    lack: if has_minimum { shown.minimum.rest } else { none },
  }
}
