// Saves an exercise as a file, opens one, and exports the results.
import browser
import csv
import json
import widgets/toasts
import ./exercise
import ./rules/names
import ./rules/network { Network }
import ./unreadable
import ./words

// The largest exercise is a small part of this, so anything bigger isn't worth reading.
const most_bytes = 1_000_000

pub fn save() {
  // An exercise from the first release may repeat a name, and its file wouldn't open again.
  if names.clash(exercise.network) is some(why) {
    return complain("The exercise wasn't saved: {why}. Rename one of them, and save again.")
  }

  Files.download(
    File([json.pretty(json.encode(exercise.network))], "{exercise.network.title}.json")
  )
}

pub fn download_unreadable() {
  Files.download(File([unreadable.latest else return], "Unreadable exercise.json"))
}

pub action open(file: File) {
  queue if running

  name = Files.name(file)
  if Files.size(file) > most_bytes { return refuse(name, "it's too large") }
  text = await Files.read_text(file) else return refuse(name, "it isn't text")
  opened = json.decode<Network>(text) catch e { return refuse(name, "{e}") }
  if names.clash(opened) is some(why) { return refuse(name, why) }
  if not await exercise.open(opened) { return }
  toasts.show("Opened {name}. Undo brings back what was here.", kind: :success)
}

fn refuse(name: Str, why: Str) { complain("{name} couldn't be opened as an exercise: {why}.") }

fn complain(message: Str) { toasts.show(message, kind: :error, duration: 12s) }

// The last two rows make the delivery column add up to the supply.
pub fn export_deliveries(separator: csv.Separator) {
  shared = exercise.shown
  var out = csv.Writer.for_people(separator, [:words])
  out.write_row([
    "User",
    "Priority",
    "Demand (l/s)",
    "Delivery (l/s)",
    "Limit",
    "Detail",
    "Minimum (l/s)",
    "Minimum's priority",
    "Minimum lacks (l/s)",
  ])
  for at, user in shared.network.users {
    cause = exercise.causes[at]
    has_minimum = user.minimum > 0
    out.write_row([
      user.name,
      "{user.column + 1}",
      "{user.demand}",
      "{shared.delivery(at)}",
      words.limit_title(cause.limit),
      words.detail_lines(
        shared.network,
        user,
        cause,
        (cause.to_higher, cause.to_place),
        words.liters,
      ).join(" "),
      if has_minimum { "{user.minimum}" } else { "" },
      if has_minimum { "{user.minimum_column + 1}" } else { "" },
      if has_minimum { "{shared.lack(at)}" } else { "" },
    ])
  }

  balance = shared.balance()
  out.write_row(["Lost on the way", "", "", "{balance.lost}", "", "", "", "", ""])
  out.write_row(["Unused", "", "", "{balance.unused}", "", "", "", "", ""])

  // Excel needs the byte-order mark to read accented letters.
  Files.download(File(["\u{feff}{out.take_text()}"], "{shared.network.title}.csv"))
}
