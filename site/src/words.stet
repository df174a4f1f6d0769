// How the page writes its figures and its findings.
import ./rules/figures { Owed }
import ./rules/limits { Cause, Limit }
import ./rules/network { Column, Network, User, river }
import ./rules/portions
import ./rules/units { Unit }

pub fn liters(flow: Int) -> Text { "{flow.with_commas()} l/s" }

// The ways to write a number. A thousand cubic meters is 1,000.00, 1000.00 or 1000,00.
pub table Notation | marks_thousands: Bool | decimal_mark: Str {
  page             | true                  | "."
  plain            | false                 | "."
  dutch            | false                 | ","
}

fn Notation.whole(self, count: Int) -> Text {
  if @marks_thousands { count.with_commas() } else { "{count}" }
}

// An amount that isn't rounded yet is rounded by itself, so take one that's part of a sum from
// rules/figures.
pub fn number(amount: Int, unit: Unit, notation: Notation = :page) -> Text {
  require amount >= 0

  figure = unit.round(amount)
  match unit {
    :liters => notation.whole(figure)
    :cubic_meters =>
      "{notation.whole(figure / 1000)}{notation.decimal_mark}{(figure % 1000 / 10).zero_pad(2)}"
  }
}

pub fn signed(change: Int, unit: Unit) -> Text {
  sign = if change < 0 { "−" } else if change > 0 { "+" } else { "" }
  "{sign}{number(change.abs(), unit)}"
}

// Rounding never makes a short user look served, or a trickle look like nothing.
pub fn percent(part: Int, whole: Int) -> Text {
  if part == 0 { return "0%" }
  if part == whole { return "100%" }
  rounded = (part * 200 + whole) / (whole * 2)
  if rounded == 0 { "<1%" } else { "{min(rounded, 99)}%" }
}

pub table column_title(column: Column) -> Str {
  0    => "Safety"
  1    => "Utilities"
  2    => "High-value use"
  else => "Other use"
}

pub fn priority(column: Column) -> Text { "priority {column + 1}" }

// A channel's name as it's written within a sentence.
pub fn place(network: Network, channel: Size) -> Text {
  if channel == river { "the river" } else { network.channels[channel].name }
}

// What to call a channel that has no room left.
pub fn fullness(network: Network, channel: Size) -> Text {
  is_empty = network.channels[channel].capacity == 0
  match (channel == river, is_empty) {
    (true, true) => "dry"
    (true, false) => "used up"
    (false, true) => "closed"
    (false, false) => "full"
  }
}

// A few names, or the first of many, as in "A, B and 3 others".
pub fn listed(names: [Text]) -> Text {
  if names.size > 4 { return "{names[..3].join(", ")} and {names.size - 3} others" }
  all_listed(names)
}

// Every one of the names, however many there are.
pub fn all_listed(names: [Text]) -> Text {
  if names.size < 2 { return names.join("") }
  "{names[..names.size - 1].join(", ")} and {names[names.size - 1]}"
}

pub fn limit_title(limit: Limit) -> Str {
  match limit {
    :served => "Served in full"
    :river_supply => "River"
    :narrow_channel(_) => "Narrow channel"
    :higher_priority(_) => "Higher priority"
  }
}

// Both parts of a shortage, as the two lines of one phrase. It's none unless both are above 0.
// `owed` has their figures, and `write` gives a figure with its unit.
pub fn parts(network: Network, cause: Cause, owed: Owed, write: fn(Int) -> Text) -> List<Text>? {
  if cause.to_higher == 0 { return none }
  [
    "{write(owed.to_higher)} to higher priorities,",
    "{write(owed.to_place)} to {place(network, try cause.place)}",
  ]
}

// Which portion a limit is about. It's none for a user who has no minimum, or isn't short.
pub fn portion(user: User, cause: Cause) -> Str? {
  if user.minimum == 0 or cause.limit == :served { return none }
  if not portions.is_split(user) { return "the whole demand" }
  if cause.column == user.minimum_column { "the minimum" } else { "the remainder" }
}

// What a card says under its limit.
pub fn detail_lines(
  network: Network,
  user: User,
  cause: Cause,
  owed: Owed,
  write: fn(Int) -> Text,
) -> List<Text> {
  lines = parts(network, cause, owed, write) else [limit_detail(network, user, cause.limit)]
  if portion(user, cause) is some(which) { ["For {which}:"] + lines } else { lines }
}

fn limit_detail(network: Network, user: User, limit: Limit) -> Text {
  match limit {
    :served => "From {place(network, user.channel)}"
    :river_supply => "The supply runs out"
    :narrow_channel(full) => "{place(network, full)} is {fullness(network, full)}"
    :higher_priority(full) => "Others use {place(network, full)} first"
  }
}

expect [percent(0, 9), percent(1, 900), percent(2, 3), percent(899, 900), percent(9, 9)]
  == ["0%", "<1%", "67%", "99%", "100%"]

expect [0, 3, 50, 1100, 1238, 999_996].map(amount => number(amount, :cubic_meters))
  == ["0.00", "0.01", "0.05", "1.10", "1.24", "1,000.00"]

expect Notation.all.map(notation => number(1_000_000, :cubic_meters, notation: notation))
  == ["1,000.00", "1000.00", "1000,00"]

test "a figure in m³/s has two decimals, and is less than 0.01 from the amount" (
  flow: network.Flow,
) {
  (whole, some(decimals)) = number(flow, :cubic_meters).cut('.') else panic("it has a point")
  hundredths = "{whole.replace(",", "")}{decimals}".to_int() else panic("it's a number")
  expect decimals.size == 2 and (hundredths * 10 - flow).abs() < 10
}

expect signed(1200, :liters) == "+1,200" and signed(-5, :liters) == "−5"
expect [400, -80, 0].map(change => signed(change, :cubic_meters)) == ["+0.40", "−0.08", "0.00"]
expect listed(["A"]) == "A" and listed(["A", "B", "C"]) == "A, B and C"
expect listed(["A", "B", "C", "D", "E"]) == "A, B, C and 2 others"
