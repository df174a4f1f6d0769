import ../example
import ./samples { sample }

fn with_names(users: [Name], channels: [Name]) -> Network {
  var named = sample(9, List.filled(channels.size, (0, 9, 0)), List.filled(users.size, (0, 1, 0)))
  var all_users = copy named.users, all_channels = copy named.channels
  for at, name in users { all_users[at].name = name }
  for at, name in channels { all_channels[at + 1].name = name }
  Network { ..named, users: all_users, channels: all_channels }
}

test "two users or two channels can't have the same name, however it's typed" {
  expect clash(with_names(["Mill", "Bog", "Mill"], [])) == "two users are called Mill"
  expect clash(with_names(["Café", " CAFE\u{301}"], [])) is not none
  expect clash(with_names([], ["Vaart", "Sloot", "vaart"])) == "two channels are called vaart"
  expect clash(with_names([], ["river"])) == "two channels are called river"
}

test "a user may be named after a channel, and accents count" {
  expect clash(with_names(["Vaart", "Café", "Cafe"], ["Vaart"])) is none
}

test "the page's own exercises have no clash" {
  expect clash(example.dry_summer) is none and clash(example.blank) is none
}

test "a name that a form accepts is one that a file may hold" (typed: Text, other: Name) {
  for attempt in [copy typed, " {other}\u{a0}", "{other}{typed}"] {
    name = usable_name(attempt, [other]) else continue
    expect clash(with_names([other, name], [])) is none
  }
}
