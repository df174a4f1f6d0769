// What staff enter: a branching network of channels, and the users who draw from it.
//
// These types are also what a file holds, so a new field of Network, Channel or User needs a row in
// exercise_file.stet's `Field`. Without one, the page would refuse the files that it saves.
import json { Json }

// All water is counted in whole liters a second, so that every total is exact. The most is about
// what the Rhine brings into the country in a dry summer.
pub const max_flow = 1_000_000

// The page shares the water again at each move of the pointer, which takes too long beyond these.
pub const max_channels = 60
pub const max_users = 100

pub const max_loss_percent = 99
pub const max_name_length = 40

pub type Flow = Int where 0 <= it <= max_flow, "Enter a whole number from 0 to 1,000,000."
pub type Demand = Int where 1 <= it <= max_flow, "Enter a whole number from 1 to 1,000,000."
pub type LossPercent = Int where 0 <= it <= max_loss_percent, "Enter a whole number from 0 to 99."

pub type Name = Text
  where not it.is_blank() and it.char_count() <= max_name_length,
    "Enter a name of up to 40 characters."

// A column of the board. Column 0 is served first, so a larger number is a lower priority.
pub const column_count = 4
pub type Column = Int where 0 <= it < column_count

pub table Kind | label: Str {
  dike         | "Dike"
  nature       | "Nature reserve"
  farm         | "Farm"
  industry     | "Industry"
  town         | "Town"
}

// A channel begins at the end of its source. Its capacity limits what enters it, and it loses a
// part of that on the way.
pub data Channel { name: Name, source: Size, capacity: Flow, loss_percent: LossPercent }

// A user draws at the end of a channel. `column` is its card's, and `place` only orders the cards
// within that. A vital minimum of 0 is none.
//
// A rule here or on Channel needs a phrase, which a file's refusal puts after the name, as in
// "Farm's minimum is larger than its demand".
pub data User {
  key id: Size,
  name: Name,
  kind: Kind,
  channel: Size,
  demand: Demand,
  column: Column,
  place: Size = 0,
  minimum: Flow = 0,
  minimum_column: Column = 0,
} where minimum <= demand, "minimum is larger than its demand"

pub Channel is Json
pub User is Json

// The river is the first channel, and its capacity is the available supply. That way the river and
// a narrow channel are the same kind of limit. It's its own source.
pub const river: Size = 0

// A new rule here needs a case in flaws.stet too, so that a file's refusal can say who breaks it.
pub data Network { title: Name, channels: List<Channel>, users: List<User> }
  where 1 <= channels.size <= max_channels + 1,
    users.size <= max_users,
    channels[river].loss_percent == 0,
    channels[river].source == river,
    every at in 1..channels.size { channels[at].source < at },
    every user in users { user.channel < channels.size },
    every later in 0..users.size {
      every at in 0..later { users[at].id != users[later].id }
    }

pub Network is Json {
  is_saved = true
  version = 2

  fn upgrade(take old: NetworkV1) -> Network {
    var channels = copy old.channels
    channels[river].source = river
    Network { title: old.title, channels, users: old.users }
  }
}

// What a browser or a file may hold from before the river's source was checked. That number never
// meant anything, so it's reset, and the exercise is kept.
data NetworkV1 { title: Name, channels: List<Channel>, users: List<User> }
  where 1 <= channels.size <= max_channels + 1,
    users.size <= max_users,
    channels[river].loss_percent == 0,
    every at in 1..channels.size { channels[at].source < at },
    every user in users { user.channel < channels.size },
    every later in 0..users.size {
      every at in 0..later { users[at].id != users[later].id }
    }

pub NetworkV1 is Json

pub fn Network.supply(self) -> Flow { @channels[river].capacity }

pub fn Network.has_minimums(self) -> Bool { @users.any(user => user.minimum > 0) }

// The channels that someone would follow from the river to the end of this one. The promises are
// written with this, and not with the code that they judge.
pub spec fn Network.way_to(self, channel: Size) -> [Size] {
  require channel < @channels.size

  // It starts at the river, ends here, and each channel begins where the one before it ends.
  claim result.size > 0 and result[0] == river and result[result.size - 1] == channel
  claim every step in 1..result.size {
    river < result[step] < @channels.size and @channels[result[step]].source == result[step - 1]
  }

  decreases channel

  if channel == river { [river] } else { @way_to(@channels[channel].source) + [channel] }
}

// Whether water has to pass through `upstream` to reach the end of `channel`.
pub fn Network.passes(self, channel: Size, upstream: Size) -> Bool {
  require channel < @channels.size
  claim result == @way_to(channel).has(upstream)
  claim if result { upstream <= channel }
  decreases channel

  channel == upstream or (channel != river and @passes(@channels[channel].source, upstream))
}

// The channels that begin at the end of this one.
pub fn Network.branches(self, channel: Size) -> List<Size> {
  claim every at in 0..@channels.size {
    result.has(at) == (at != river and @channels[at].source == channel)
  }

  var found = List<Size>()
  for at in 1..@channels.size {
    if @channels[at].source == channel { found.push(at) }
  }

  found
}

// Where the user with this id is in `users`.
pub fn Network.position_of(self, id: Size) -> Size? {
  claim every at, user in @users { (result == at) == (user.id == id) }
  claim if result is some(at) { at < @users.size }

  @users.find_where(user => user.id == id)
}
