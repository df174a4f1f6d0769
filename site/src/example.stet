// An invented water authority in a dry August. Its columns follow the Dutch national order of
// priority, the verdringingsreeks.
import ./rules/network { Channel, Column, Demand, Flow, Kind, LossPercent, Name, Network, User }

pub const dry_summer = Network {
  title: "Veen en Vaart, a dry August",
  channels: [
    channel("River", 0, 10_000, 0),
    channel("Main canal", 0, 9_500, 3),
    channel("Peat canal", 1, 2_500, 8),
    channel("Fen culvert", 2, 600, 5),
    channel("Ring canal", 1, 5_500, 6),
    channel("Orchard ditch", 4, 600, 10),
    channel("Harbor canal", 0, 3_000, 2),
  ],
  users: [
    user(0, "Peat dike", :dike, 2, 1_100, 0),
    user(1, "Ring dike", :dike, 4, 600, 0),
    user(2, "Raised bog", :nature, 3, 570, 0),
    user(3, "Waterworks", :town, 6, 1_200, 1),
    user(4, "Power station", :industry, 6, 1_400, 1),
    user(5, "Greenhouses", :farm, 4, 1_300, 2),
    user(6, "Pear orchards", :farm, 5, 900, 2),
    user(7, "Paper mill", :industry, 6, 700, 2),
    user(8, "Dairy pastures", :farm, 2, 1_800, 3),
    user(9, "Potato fields", :farm, 4, 2_400, 3),
    user(10, "Reed marsh", :nature, 3, 400, 3),
  ],
}

pub const blank = Network {
  title: "New exercise",
  channels: [channel("River", 0, 1_000, 0)],
  users: [],
}

fn channel(name: Name, source: Size, capacity: Flow, loss_percent: LossPercent) -> Channel {
  Channel { name, source, capacity, loss_percent }
}

fn user(id: Size, name: Name, kind: Kind, channel: Size, demand: Demand, column: Column) -> User {
  User { id, name, kind, channel, demand, column, place: id }
}
