// Why channels and users that would each do by themselves don't make a Network. Its `where` only
// says that they don't, and a refusal has to name the entry.
import ./network { Channel, Name, Network, User, max_channels, max_users, river }

// A channel or a user is named by its position.
pub type Flaw =
  | no_river
  | late_source(channel: Size)
  | no_such_channel(user: Size)
  | same_id(first: Size, second: Size)
  | river_has_loss
  | river_has_source

pub fn first_flaw(channels: [Channel], users: [User]) -> Flaw? {
  if channels.is_empty() { return :no_river }
  for at, channel in channels {
    if at != river and channel.source >= at { return :late_source(at) }
  }

  for at, user in users {
    if user.channel >= channels.size { return :no_such_channel(at) }
    if users[..at].find_where(other => other.id == user.id) is some(first) {
      return :same_id(first, at)
    }
  }

  // The river's source comes last, since any will do in a file of the first release.
  if channels[river].loss_percent != 0 { return :river_has_loss }
  if channels[river].source != river { return :river_has_source }
  none
}

// These two stop being proved if Network gains a rule or loses one, until `first_flaw` follows it.

pub proof fn a_network_has_no_flaw(network: Network) {
  claim first_flaw(network.channels, network.users) is none
}

pub proof fn no_flaw_is_missed(title: Name, channels: List<Channel>, users: List<User>) {
  require channels.size <= max_channels + 1, users.size <= max_users
  require first_flaw(channels, users) is none
  claim any network: Network { network.channels == channels and network.users == users }

  prove Network { title, channels, users }.users == users
}
