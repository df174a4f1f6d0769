// All that was entered and all that follows from it, in two tables to sort and edit from.
import fields
import extra/data_table { Width }
import ../display { number }
import ../exercise
import ../rules/network { river }
import ../rules/outline
import ../water
import ../words
import ./forms

// A line holds its figures in l/s, so that they sort as numbers.
pub data ChannelLine {
  at: Size,
  name: Text,
  source: Text,
  capacity: Int,
  loss_percent: Int,
  flow: Int,
  lost: Int,
  room: Int,
}

pub ChannelLine is fields.Fields

// A column is named after the field that it shows and sorts by.
table ChannelColumn | label: Str | width: Width? | is_number: Bool {
  name              | "Channel"  | none          | false
  source            | "Source"   | none          | false
  capacity          | "Capacity" | 100           | true
  flow              | "Enters"   | 100           | true
  room              | "Room"     | 100           | true
  loss_percent      | "Loss, %"  | 100           | true
  lost              | "Lost"     | 100           | true
}

fn ChannelLine.text_in(self, column: ChannelColumn) -> Text {
  match column {
    :name => @name
    :source => @source
    :capacity => number(@capacity)
    :flow => number(@flow)
    :room => number(@room)
    :loss_percent => "{@loss_percent}"
    :lost => number(@lost)
  }
}

pub data UserLine {
  at: Size,
  name: Text,
  source: Text,
  priority: Int,
  demand: Int,
  delivery: Int,
  shortage: Int,
  limit: Text,
  minimum: Int?,
  minimum_priority: Int?,
  lack: Int?,
}

pub UserLine is fields.Fields

table UserColumn   | label: Str     | width: Width | is_number: Bool {
  name             | "User"         | 104          | false
  source           | "Source"       | 96           | false
  priority         | "Priority"     | 68           | true
  demand           | "Demand"       | 78           | true
  delivery         | "Delivery"     | 76           | true
  shortage         | "Short"        | 70           | true
  limit            | "Limit"        | 76           | false
  minimum          | "Minimum"      | 82           | true
  minimum_priority | "Its priority" | 86           | true
  lack             | "Lacks"        | 70           | true
}

fn UserLine.text_in(self, column: UserColumn) -> Text {
  match column {
    :name => @name
    :source => @source
    :priority => "{@priority}"
    :demand => number(@demand)
    :delivery => number(@delivery)
    :shortage => number(@shortage)
    :limit => @limit
    :minimum => number(@minimum else return "")
    :minimum_priority => "{@minimum_priority else return ""}"
    :lack => number(@lack else return "")
  }
}

pub view Ledger() {
  <section class="sheet panel">
    <header>
      <h2>"Channels"</h2>
      <p class="hint">"Water is in {display.unit.label}. Click a name to edit it."</p>
    </header>
    <ChannelTable/>
  </section>
  <section class="sheet panel">
    <header><h2>"Users"</h2></header>
    <UserTable/>
  </section>
}

view ChannelTable() {
  live columns =
    ChannelColumn.all.map(it => table_column(it.name, it.label, it.width, it.is_number))
  live lines =
    outline.channels(exercise.network).filter(at => at != river).map(at => channel_line(at))
  live table = data_table.table(@lines, line => "{line.at}", @columns, is_paged: false)

  <data_table.Table
    table={@table}
    label="Channels"
    empty="There are no channels yet."
    class="channels in-pane"
  >
    view cell(line, field) {
      column = ChannelColumn.from_name(field) else panic("the table has no other columns")
      if column == :name {
        <button class="link" aria-label="Edit {line.name}" on.click={forms.edit_channel(line.at)}>
          {line.text_in(column)}
        </button>
      } else {
        {line.text_in(column)}
      }
    }
  </data_table.Table>
}

view UserTable() {
  live columns = UserColumn.all.map(it => table_column(it.name, it.label, it.width, it.is_number))
  live lines = List.filled_by(exercise.network.users.size, at => user_line(at))
  live table = data_table.table(
    @lines,
    line => "{line.at}",
    @columns,
    default_sort: "priority",
    is_paged: false,
  )

  <data_table.Table
    table={@table}
    label="Users"
    empty="There are no users yet."
    class="users in-pane"
  >
    view cell(line, field) {
      column = UserColumn.from_name(field) else panic("the table has no other columns")
      if column == :name {
        <button class="link" aria-label="Edit {line.name}" on.click={forms.edit_user(line.at)}>
          {line.text_in(column)}
        </button>
      } else {
        {line.text_in(column)}
      }
    }
  </data_table.Table>
}

fn table_column(field: Str, label: Str, width: Width?, is_number: Bool) -> data_table.Column {
  if is_number {
    return data_table.column(field, label, width: width, numeric: true)
  }

  data_table.column(field, label, width: width, cell_class: "wrap")
}

fn channel_line(at: Size) -> ChannelLine {
  shared = water.shown
  (channel, shown) = (shared.network.channels[at], display.plan.channels[at])
  ChannelLine {
    at,
    name: channel.name,
    source: shared.network.channels[channel.source].name,
    capacity: shown.capacity.whole,
    loss_percent: channel.loss_percent,
    flow: shown.capacity.part,
    lost: shown.loss,
    room: shown.capacity.rest,
  }
}

fn user_line(at: Size) -> UserLine {
  shared = water.shown
  (user, shown) = (shared.network.users[at], display.plan.users[at])
  has_minimum = user.minimum > 0
  UserLine {
    at,
    name: user.name,
    source: shared.network.channels[user.channel].name,
    priority: user.column + 1,
    demand: shown.demand.whole,
    delivery: shown.demand.part,
    shortage: shown.demand.rest,
    limit: words.limit_title(water.causes[at].limit),
    minimum: if has_minimum { shown.minimum.whole } else { none },
    minimum_priority: if has_minimum { user.minimum_column + 1 } else { none },
    lack: if has_minimum { shown.minimum.rest } else { none },
  }
}
