// Reads an exercise from a file, which a person may have edited, or says what's wrong with it.
// The Network type decides which values will do, and this puts its refusals in plain words. What
// the browser holds doesn't come through here, since an unknown field is no reason to lose that.
import json { Node }
import ./rules/flaws
import ./rules/names
import ./rules/network {
  Channel, Kind, Network, User, column_count, max_channels, max_flow, max_loss_percent,
  max_name_length, max_users, river,
}

// `why` follows "plan.json couldn't be opened as an exercise:", and has no full stop.
pub data Refusal { why: Text }

type Holder = exercise | channel | user

// The file's two lists, and what one entry of each is.
table Listing | entry: Holder {
  channels    | :channel
  users       | :user
}

// Each field by its name in the file, what may have it, and what a refusal calls it.
table Field      | holders: List<Holder> | label: Str {
  stet_version   | [:exercise]           | "version"
  title          | [:exercise]           | "title"
  channels       | [:exercise]           | "list of channels"
  users          | [:exercise]           | "list of users"
  name           | [:channel, :user]     | "name"
  source         | [:channel]            | "source"
  capacity       | [:channel]            | "capacity"
  loss_percent   | [:channel]            | "loss"
  id             | [:user]               | "id"
  kind           | [:user]               | "kind"
  channel        | [:user]               | "channel"
  demand         | [:user]               | "demand"
  column         | [:user]               | "column"
  place          | [:user]               | "place"
  minimum        | [:user]               | "minimum"
  minimum_column | [:user]               | "minimum's column"
}

// What a field must be.
fn Field.allowed(self) -> Text {
  match self {
    :stet_version => "one that this release of the page can read"
    :title | :name => "text of up to {max_name_length} characters that isn't blank"
    :channels | :users => "in square brackets"
    :source => "the number of an earlier channel, counted from 0"
    :capacity => whole_number(0, max_flow)
    :loss_percent => whole_number(0, max_loss_percent)
    :id | :place => "a whole number from 0 up, and not a huge one"
    :kind => one_of(Kind.all.map(kind => Text(kind.name)))
    :channel => "the number of one of the file's channels, counted from 0"
    :demand => whole_number(1, max_flow)
    :column | :minimum_column =>
      "{whole_number(0, column_count - 1)}, for priority 1 to {column_count}"
    :minimum => "a whole number from 0 to its demand"
  }
}

fn whole_number(least: Int, most: Int) -> Text {
  "a whole number from {least} to {most.with_commas()}"
}

fn one_of(choices: [Text]) -> Text {
  "{choices[..choices.size - 1].join(", ")} or {choices[choices.size - 1]}"
}

pub fn read(text: Str) -> Network {
  // A repeated field, or a deeply nested value, is let through here so that its owner can be named.
  lenient = json.Options { allow_duplicates: true, keep_deeper_raw: true }
  document = json.parse_with(text, lenient) catch _ {
    fail Refusal { why: "it isn't JSON, or has been cut short" }
  }

  file = document.root()
  opened = json.decode<Network>(text) catch error { fail Refusal { why: explain(file, error) } }
  if (stray_field(file) else names.clash(opened)) is some(why) { fail Refusal { why } }
  opened
}

// A later release may have fields that this one doesn't know, and a misspelled field is also a
// missing one, so the order matters.
fn explain(file: Node, error: json.Error) -> Text {
  if error.path == Field.stet_version.name { return must_be("its", :stet_version) }
  if entries(file, :channels).size > max_channels + 1 {
    return "it has more than {max_channels} channels besides the river"
  }

  if entries(file, :users).size > max_users { return "it has more than {max_users} users" }
  stray_field(file)
    else wrong_value(file, error)
    else wrong_whole(file)
    else "it isn't laid out as one"
}

// The first field that's unknown or repeated.
fn stray_field(file: Node) -> Text? {
  if stray_in(file, :exercise) is some(stray) { return "it has {stray}" }

  for listing in Listing.all {
    for at, entry in entries(file, listing) {
      if stray_in(entry, listing.entry) is some(stray) {
        return "{who(file, listing, at)} has {stray}"
      }
    }
  }

  none
}

fn stray_in(node: Node, holder: Holder) -> Text? {
  var seen = List<Field>()
  for member in try node.as_object() {
    quoted = json.quote(member.name)
    field = Field.all.first_where(known => known.name == member.name and known.holders.has(holder))
      else return "a field {quoted} that the page doesn't know"
    if seen.has(field) { return "the field {quoted} twice" }
    seen.push(field)
  }

  none
}

// The error's path is like "title", "users[1]" or "users[1].demand".
fn wrong_value(file: Node, error: json.Error) -> Text? {
  if Field.from_name(error.path) is some(field) { return fault_in("its", field, error) }
  (list, some(rest)) = error.path.cut('[') else return none
  (index, some(inside)) = rest.cut(']') else return none
  (listing, at) = (try Listing.from_name(list), try index.to_int())
  owner = who(file, listing, at)
  if inside.strip_prefix(".") is some(field) {
    return fault_in("{owner}'s", try Field.from_name(field), error)
  }

  if broken_rule(file.at(list).item(at), listing) is some(phrase) { return "{owner}'s {phrase}" }
  "{owner} must be a set of fields in curly brackets"
}

// The phrase of a `where` that an entry as a whole breaks. The entry is read again by itself, since
// the error for a whole file of the first release adds a remark about upgrading.
fn broken_rule(entry: Node, listing: Listing) -> Text? {
  error = try match listing {
    :channels => json.find_read_error<Channel>(entry.json())
    :users => json.find_read_error<User>(entry.json())
  }

  if error.has_own_message() { "{error.reason}" } else { none }
}

fn fault_in(whose: Str, field: Field, error: json.Error) -> Text {
  if error.cause == :missing { "{whose} {field.label} is missing" } else { must_be(whose, field) }
}

fn must_be(whose: Str, field: Field) -> Text { "{whose} {field.label} must be {field.allowed()}" }

// Which of Network's other rules is broken, where each entry would do by itself.
fn wrong_whole(file: Node) -> Text? {
  channels = file.at(Listing.channels.name).decode<List<Channel>>() catch _ { return none }
  users = file.at(Listing.users.name).decode<List<User>>() catch _ { return none }
  match try flaws.first_flaw(channels, users) {
    :no_river => "its list of channels must begin with the river"
    :late_source(at) => must_be("{who(file, :channels, at)}'s", :source)
    :no_such_channel(at) => must_be("{who(file, :users, at)}'s", :channel)
    :same_id(first, second) =>
      "{who(file, :users, first)} and {who(file, :users, second)} have the same id"
    :river_has_loss => must_be_zero(file, :loss_percent)
    :river_has_source => must_be_zero(file, :source)
  }
}

fn must_be_zero(file: Node, field: Field) -> Text {
  "{who(file, :channels, river)}'s {field.label} must be 0, since the first channel is the river"
}

fn entries(file: Node, listing: Listing) -> List<Node> {
  (file.at(listing.name).as_list() else json.no_items).list()
}

// An entry's name, or its place in the list if the name is faulty or another has it too.
fn who(file: Node, listing: Listing, at: Int) -> Text {
  var others =
    entries(file, listing).map(entry => Text(entry.at(Field.name.name).as_text() else ""))
  own = others.remove(at)
  if names.usable_name(own, others) is some(name) { name } else { "{listing.entry.name} {at + 1}" }
}
