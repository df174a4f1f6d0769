// The findings call everything by its name, so no two users may share one, and no two channels.
// The forms and opened files are both held to that here. It isn't a rule of the Network type, since
// a browser that already holds such an exercise would then lose it.
import unicode
import ./network { Name, Network }

// Names are the same if they differ only in case, in the space around them, or in how an accent
// was typed.
pub spec fn are_distinct(names: [Text]) -> Bool {
  every later in 0..names.size {
    every at in 0..later {
      unicode.name_key(names[at]) != unicode.name_key(names[later])
    }
  }
}

pub fn is_taken(typed: Str, others: [Text]) -> Bool {
  others.any(other => unicode.name_key(other) == unicode.name_key(typed))
}

pub fn usable_name(typed: Str, others: [Text]) -> Name? {
  if is_taken(typed, others) { none } else { Name.of(unicode.trim(typed)) }
}

fn of_users(network: Network) -> List<Text> { network.users.map(user => Text(user.name)) }

fn of_channels(network: Network) -> List<Text> {
  network.channels.map(channel => Text(channel.name))
}

// Why this network couldn't have been entered in the forms, if it couldn't.
pub fn clash(network: Network) -> Text? {
  claim (result is none)
    == (are_distinct(network.users.map(user => Text(user.name)))
      and are_distinct(network.channels.map(channel => Text(channel.name))))

  if first_repeat(of_users(network)) is some(name) { return "two users are called {name}" }
  if first_repeat(of_channels(network)) is some(name) { return "two channels are called {name}" }
  none
}

fn first_repeat(names: [Text]) -> Text? {
  claim (result is none) == are_distinct(names)

  for at, name in names {
    if is_taken(name, names[..at]) { return name }
  }

  none
}
