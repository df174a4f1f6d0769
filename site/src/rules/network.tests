import json
import ../example
import ./allocation { Allocation }
import ./edits
import ./models { by_search }
import ./samples { sample, with_minimum }

fn forked() -> Network {
  sample(100, [(0, 50, 0), (1, 20, 0), (0, 30, 0)], [(2, 10, 0), (3, 10, 1)])
}

test "water passes through each channel between the river and its end, and no other" {
  network = forked()
  expect network.passes(2, 2) and network.passes(2, 1) and network.passes(2, river)
  expect not network.passes(2, 3) and not network.passes(1, 2) and not network.passes(river, 1)
}

test "a channel's branches are those that begin at its end" {
  expect forked().branches(river) == [1, 3]
  expect forked().branches(1) == [2]
  expect forked().branches(2).is_empty()
}

test "a saved network reads back" {
  expect json.decode<Network>(json.encode(forked())) == forked()
}

test "a minimum is saved, and may be as large as the demand but no larger" {
  protected = with_minimum(forked(), 1, 10, 2)
  saved = json.encode(protected)
  expect json.decode<Network>(saved) == protected
  expect json.try_decode<Network>(saved.replace(`"minimum":10`, `"minimum":11`)) is none
}

test "what was saved before there were minimums has none" {
  old_file = """
    \{"stet_version":2,"title":"Sample",
    "channels":[\{"name":"River","source":0,"capacity":9,"loss_percent":0}],
    "users":[\{"id":0,"name":"A","kind":"farm","channel":0,"demand":7,"column":2,"place":0}]}
    """
  opened = json.decode<Network>(old_file)
  expect opened == sample(9, [], [(0, 7, 2)])
  expect opened.users[0].minimum == 0 and opened.users[0].minimum_column == 0
}

test "a file is refused if it has a loop, a stray user, a repeated id or a bad number" {
  saved = json.encode(forked())
  for (good, bad) in [
    (`"source":1`, `"source":2`),
    (`"channel":3`, `"channel":4`),
    (`"id":1`, `"id":0`),
    (`"demand":10`, `"demand":0`),
    (`"capacity":50`, `"capacity":-1`),
    (`"column":1`, `"column":4`),
    (`"loss_percent":0`, `"loss_percent":5`),
    (`"minimum":0`, `"minimum":-1`),
    (`"minimum_column":0`, `"minimum_column":4`),
  ] {
    expect saved.contains(good)
    expect json.try_decode<Network>(saved.replace(good, bad)) is none
  }

  expect json.try_decode<Network>(`{"title":"Dry","channels":[],"users":[]}`) is none
}

// Stet doesn't damage what a page opens, so this does: it writes over one value in a real file.
test "a damaged file is refused, or else can be shared and edited" (
  place: u16,
  pick: u8,
  is_old: Bool,
) {
  odd = [
    "0",
    "1",
    "3",
    "6",
    "7",
    "99",
    "100",
    "-1",
    "1000000",
    "1000001",
    "1e99",
    "null",
    `""`,
    "[",
  ]
  var parts = json.encode(example.dry_summer).split(',').list().map(part => Text(part))
  at = Size(place) % parts.size
  end = if parts[at].ends_with("}") { "}" } else { "" }
  parts[at] = "{parts[at].cut_last(':').0}:{odd[Size(pick) % odd.size]}{end}"
  text = parts.join(",").replace(`"stet_version":2,`, if is_old { "" } else { `"stet_version":2,` })

  opened = json.try_decode<Network>(text) else return
  expect Allocation(opened).water.deliveries.map(liters => Int(liters)) == by_search(opened)
  for channel in 1..opened.channels.size {
    expect edits.without_channel(opened, channel).users.size == opened.users.size
  }
}
