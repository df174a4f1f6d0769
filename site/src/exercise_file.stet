// Reads an exercise from a file, which a person may have edited, or says what's wrong with it.
// The Network type decides which values will do, and this puts its refusals in plain words. What
// the browser holds doesn't come through here, since an unknown field is no reason to lose that.
import json { Node }
import ./rules/names
import ./rules/network { Network, max_channels, max_users, river }

// `why` follows "plan.json couldn't be opened as an exercise:", and has no full stop.
pub data Refusal { why: Text }

// Each field by its name in the file, what a refusal calls it, and what it must be.
table Field      | label: Str         | must_be: Str {
  stet_version   | "version"          | "one that this release of the page can read"
  title          | "title"            | "text of up to 40 characters that isn't blank"
  channels       | "list of channels" | "in square brackets"
  users          | "list of users"    | "in square brackets"
  name           | "name"             | "text of up to 40 characters that isn't blank"
  source         | "source"           | "the number of an earlier channel, counted from 0"
  capacity       | "capacity"         | "a whole number from 0 to 1,000,000"
  loss_percent   | "loss"             | "a whole number from 0 to 99"
  id             | "id"               | "a whole number from 0 up, and not a huge one"
  kind           | "kind"             | "dike, nature, farm, industry or town"
  channel        | "channel"          | "the number of one of the file's channels, counted from 0"
  demand         | "demand"           | "a whole number from 1 to 1,000,000"
  column         | "column"           | "a whole number from 0 to 3, for priority 1 to 4"
  place          | "place"            | "a whole number from 0 up, and not a huge one"
  minimum        | "minimum"          | "a whole number from 0 to its demand"
  minimum_column | "minimum's column" | "a whole number from 0 to 3, for priority 1 to 4"
}

// The file's two lists, and what one entry of each is.
table Listing | noun: Str {
  channels    | "channel"
  users       | "user"
}

fn Listing.fields(self) -> List<Field> {
  match self {
    :channels => [:name, :source, :capacity, :loss_percent]
    :users => [:id, :name, :kind, :channel, :demand, :column, :place, :minimum, :minimum_column]
  }
}

pub fn read(text: Str) -> Network {
  // A repeated field, or a deeply nested value, is let through here so that its owner can be named.
  lenient = json.Options { allow_duplicates: true, keep_deeper_raw: true }
  document = json.parse_with(text, lenient) catch _ {
    fail Refusal { why: "it isn't JSON, or has been cut short" }
  }

  file = document.root()
  opened = json.decode<Network>(text) catch error { fail Refusal { why: explain(file, error) } }
  if (stray_field(file) else names.clash(opened)) is some(why) { fail Refusal { why } }
  opened
}

// A later release may have fields that this one doesn't know, and a misspelled field is also a
// missing one, so the order matters.
fn explain(file: Node, error: json.Error) -> Text {
  if error.path == Field.stet_version.name { return must_be("its", :stet_version) }
  if entries(file, :channels).size > max_channels + 1 {
    return "it has more than {max_channels} channels besides the river"
  }

  if entries(file, :users).size > max_users { return "it has more than {max_users} users" }
  stray_field(file)
    else wrong_value(file, error)
    else wrong_whole(file)
    else "it isn't laid out as one"
}

// The first field that's unknown or repeated.
fn stray_field(file: Node) -> Text? {
  if stray_in(file, [:stet_version, :title, :channels, :users]) is some(stray) {
    return "it has {stray}"
  }

  for listing in Listing.all {
    for at, entry in entries(file, listing) {
      if stray_in(entry, listing.fields()) is some(stray) {
        return "{who(file, listing, at)} has {stray}"
      }
    }
  }

  none
}

fn stray_in(holder: Node, known: [Field]) -> Text? {
  var seen = List<Field>()
  for member in try holder.as_object() {
    quoted = json.quote(member.name)
    field = known.first_where(other => other.name == member.name)
      else return "a field {quoted} that the page doesn't know"
    if seen.has(field) { return "the field {quoted} twice" }
    seen.push(field)
  }

  none
}

// The error's path is like "title", "users[1]" or "users[1].demand".
fn wrong_value(file: Node, error: json.Error) -> Text? {
  if Field.from_name(error.path) is some(field) { return fault_in("its", field, error) }
  (list, some(rest)) = error.path.cut('[') else return none
  (index, some(inside)) = rest.cut(']') else return none
  owner = who(file, try Listing.from_name(list), try index.to_int())
  if inside.strip_prefix(".") is some(field) {
    return fault_in("{owner}'s", try Field.from_name(field), error)
  }

  // User's `where` is the only rule about an entry as a whole.
  if error.has_own_message() { return "{owner}'s minimum is larger than its demand" }
  "{owner} must be a set of fields in curly brackets"
}

fn fault_in(whose: Str, field: Field, error: json.Error) -> Text {
  if error.cause == :missing { "{whose} {field.label} is missing" } else { must_be(whose, field) }
}

fn must_be(whose: Str, field: Field) -> Text { "{whose} {field.label} must be {field.must_be}" }

// Which of Network's other rules is broken, where each value would do by itself.
fn wrong_whole(file: Node) -> Text? {
  sources = try numbers(file, :channels, :source)
  ids = try numbers(file, :users, :id)
  if sources.is_empty() { return "its list of channels must begin with the river" }
  for at, source in sources {
    if at != river and source >= at { return must_be("{who(file, :channels, at)}'s", :source) }
  }

  for at, channel in try numbers(file, :users, :channel) {
    if channel >= sources.size { return must_be("{who(file, :users, at)}'s", :channel) }
    if ids[..at].find(ids[at]) is some(first) {
      return "{who(file, :users, first)} and {who(file, :users, at)} have the same id"
    }
  }

  // The river's source comes last, since any will do in a file of the first release.
  for field in [Field.loss_percent, :source] {
    if (try numbers(file, :channels, field))[river] != 0 {
      return "{who(file, :channels, river)}'s {field.label} must be 0, since the first channel is the river"
    }
  }

  none
}

fn entries(file: Node, listing: Listing) -> List<Node> {
  (file.at(listing.name).as_list() else json.no_items).list()
}

fn numbers(file: Node, listing: Listing, field: Field) -> List<Int>? {
  file.at(listing.name).list(f: entry => entry.at(field.name).decode<Int>()) catch _ { none }
}

// An entry's name, or its place in the list if the name is faulty or another has it too.
fn who(file: Node, listing: Listing, at: Int) -> Text {
  var others =
    entries(file, listing).map(entry => Text(entry.at(Field.name.name).as_text() else ""))
  own = others.remove(at)
  if names.usable_name(own, others) is some(name) { name } else { "{listing.noun} {at + 1}" }
}
