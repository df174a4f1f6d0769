import ./example
import ./rules/samples { large, sample, with_drawn_minimums, with_minimum }

fn refusal_of(text: Str) -> Text? {
  _ = read(text) catch refusal { return refusal.why }
  none
}

// A file of this release or of the first, which had no version and no minimums.
fn saved(network: Network, is_old: Bool) -> json.Tree {
  var file = json.parse(json.encode(network)).tree()
  if not is_old { return file }
  _ = file.remove("stet_version")
  for at in 0..network.users.size {
    for field in ["minimum", "minimum_column"] { _ = file.remove_at(["users", "{at}", field]) }
  }

  file
}

test "the table of fields has just those that the page saves" {
  file = saved(example.dry_summer, false)
  for (holder, node) in [
    (Holder.exercise, file.root()),
    (Holder.channel, file.at("channels").item(0)),
    (Holder.user, file.at("users").item(0)),
  ] {
    listed = Field.all.filter(field => field.holders.has(holder)).map(field => Text(field.name))
    expect listed.sorted() == node.entries().map(member => Text(member.name)).sorted()
  }
}

test "a refusal spells out the limits on a name, a kind, a capacity and a column" {
  expect [Field.name, :kind, :capacity, :column].map(field => field.allowed()) == [
    "text of up to 40 characters that isn't blank",
    "dike, nature, farm, industry or town",
    "a whole number from 0 to 1,000,000",
    "a whole number from 0 to 3, for priority 1 to 4",
  ]
}

type Damage = misspelled | left_out | given_twice | set_to(Text)

fn each_damage() -> Damage {
  odd = `0;1;4;7;100;-1;1000001;2.5;1e99;null;" ";"9";[];{}`.split(';')
    .map(value => Damage.set_to(value))
  all = odd + [:misspelled, :left_out, :given_twice]
  all[each(0..all.size)]
}

// The file with one field damaged. `holder` is the path to what has that field.
fn damaged(file: json.Tree, holder: List<Str>, field: Str, damage: Damage) -> Text {
  var marked = copy file
  value = marked.remove_at(holder + [field]) else panic("it has that field")
  if damage == :left_out { return marked.json() }
  expect marked.put_at(holder + ["MARK"], :null)
  marked.json().replace(`"MARK":null`, match damage {
    :misspelled => "\"{field}x\":{value.json()}"
    :set_to(odd) => "\"{field}\":{odd}"
    else => "\"{field}\":{value.json()},\"{field}\":{value.json()}"
  })
}

// A file is refused just if it has an unknown field or isn't an exercise, and then in plain words.
fn checked_refusal(text: Str, field: Str, damage: Damage) -> Text? {
  network = if damage == :misspelled { none } else { json.try_decode<Network>(text) }
  if network is some(opened) {
    expect read(text) == opened
    return none
  }

  why = refusal_of(text) else ""
  expect why != ""
  if damage == :misspelled { expect why.contains("\"{field}x\"") }
  for gibberish in [".", ":", "[", "upgrad"] { expect not why.contains(gibberish) }

  why
}

test "whichever field of an entry is damaged, a refusal says whose it is, and names the field" {
  set_time_limit(120s)
  file = saved(with_minimum(example.dry_summer, 1, 100, 0), each(false, true))
  damage = each_damage()
  for (list, noun) in [("channels", "channel"), ("users", "user")] {
    for at, entry in file.at(list).items().list() {
      for member in entry.entries() {
        text = damaged(file, [list, "{at}"], member.name, damage)
        why = checked_refusal(text, member.name, damage) else continue
        has_name = member.name != "name" or damage == :given_twice
        expect why.contains(if has_name { entry.at("name").text() } else { "{noun} {at + 1}" })
        expect why.contains(member.name.cut('_').0)
      }
    }
  }
}

test "a refusal names a damaged field of the exercise itself" {
  file = saved(example.dry_summer, each(false, true))
  damage = each_damage()
  for member in file.root().entries() {
    why = checked_refusal(damaged(file, [], member.name, damage), member.name, damage) else continue
    expect why.contains(member.name.cut('_').1 else member.name)
  }
}

// A draws from Canal 1, and B from Canal 2, which branches from it.
fn edited(good: Str, bad: Str) -> Text {
  file = json.encode(sample(900, [(0, 500, 10), (1, 50, 5)], [(1, 40, 0), (2, 30, 3)]))
  expect file.contains(good)
  file.replace(good, bad)
}

test "an entry that doesn't fit with the others is named, as is one that's no entry at all" {
  for (good, bad, why) in [
    (`"id":1`, `"id":0`, "A and B have the same id"),
    (`"name":"B"`, `"name":"a"`, "two users are called a"),
    (
      `"channel":2`,
      `"channel":3`,
      "B's channel must be the number of one of the file's channels, counted from 0",
    ),
    (
      `"source":1`,
      `"source":2`,
      "Canal 2's source must be the number of an earlier channel, counted from 0",
    ),
    (
      `"loss_percent":0`,
      `"loss_percent":1`,
      "River's loss must be 0, since the first channel is the river",
    ),
    (`"users":[`, `"users":[7,`, "user 1 must be a set of fields in curly brackets"),
    (`"name":"B","kind":"farm"`, `"name":"A"`, "user 2's kind is missing"),
    (
      `"name":"Canal 2"`,
      `"nmae":"Canal 2"`,
      `channel 3 has a field "nmae" that the page doesn't know`,
    ),
    (
      `"demand":30`,
      `"demand":30,"loss_percent":0`,
      `B has a field "loss_percent" that the page doesn't know`,
    ),
    (`"demand":30`, `"demand":30,"demand":3`, `B has the field "demand" twice`),
  ] {
    expect refusal_of(edited(good, bad)) == why
  }
}

test "the river's source isn't blamed in a file of the first release, where any will do" {
  file = edited(`"stet_version":2,`, "").replace(`"River","source":0`, `"River","source":7`)
  expect refusal_of(file) is none
  expect refusal_of(file.replace(`"id":1`, `"id":0`)) == "A and B have the same id"
}

test "a file that's wrong as a whole is refused in plain words" {
  user = `{"id":0,"name":"A","kind":"farm","channel":0,"demand":1,"column":0},`
  channel = `{"name":"A","source":0,"capacity":1,"loss_percent":0},`
  deep = "[".repeat(5000) + "]".repeat(5000)
  for (file, why) in [
    (edited("]}", ""), "it isn't JSON, or has been cut short"),
    (edited(`"users":[`, `"users":[],"users":[7,`), `it has the field "users" twice`),
    (
      edited(`"users":[`, `"users":[7,`).replace("]}", `],"users":[]}`),
      `it has the field "users" twice`,
    ),
    (Text("[]"), "it isn't laid out as one"),
    (
      edited(`:2,"title"`, `:3,"pumps":[],"title"`),
      "its version must be one that this release of the page can read",
    ),
    (edited(`"title"`, `"notes":"","title"`), `it has a field "notes" that the page doesn't know`),
    (
      edited(`"title"`, "\"notes\":{deep},\"title\""),
      `it has a field "notes" that the page doesn't know`,
    ),
    (edited(`"users":[`, `"users":[` + user.repeat(99)), "it has more than 100 users"),
    (edited(`"users":[`, `"users":[` + user.repeat(7000)), "it has more than 100 users"),
    (
      edited(`"channels":[`, `"channels":[` + channel.repeat(59)),
      "it has more than 60 channels besides the river",
    ),
    (
      edited(`"channels":[`, `"channels":[` + channel.repeat(7000)),
      "it has more than 60 channels besides the river",
    ),
  ] {
    expect refusal_of(file) == why
  }
}

test "any exercise that a release saved opens as it was" (seed: u32) {
  plain = large(seed)
  protected = with_drawn_minimums(plain, seed)
  expect read(json.pretty(json.encode(protected))) == protected
  expect read(saved(plain, true).json()) == plain
}
