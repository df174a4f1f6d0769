// Saves an exercise as a file, opens one, and exports the results.
import browser
import csv
import json
import widgets/toasts
import ./display
import ./exercise
import ./exercise_file
import ./rules/names
import ./unreadable
import ./words

// The largest exercise is a small part of this, so anything bigger isn't worth reading.
const most_bytes = 1_000_000

pub fn save() {
  // An exercise from the first release may repeat a name, and its file wouldn't open again.
  if names.clash(exercise.network) is some(why) {
    return complain(
      "The exercise wasn't saved: {with_full_stop(why)} Rename one of them, and save again."
    )
  }

  Files.download(
    File([json.pretty(json.encode(exercise.network))], "{exercise.network.title}.json")
  )
}

pub fn download_unreadable() {
  Files.download(File([unreadable.latest else return], "Unreadable exercise.json"))
}

pub action open(file: File) {
  queue if running

  name = Files.name(file)
  if Files.size(file) > most_bytes { return refuse(name, "it's too large") }
  text = await Files.read_text(file) else return refuse(name, "it isn't text")
  opened = exercise_file.read(text) catch refusal { return refuse(name, refusal.why) }
  match await exercise.open(opened) {
    :replaced => toasts.show("Opened {name}. Undo brings back what was here.", kind: :success)
    :already_open => toasts.show("This exercise is already open.")
    :declined => {}
  }
}

fn refuse(name: Str, why: Str) {
  complain("{name} couldn't be opened as an exercise: {with_full_stop(why)}")
}

// It may end in a name that has one already, such as "Hoek B.V.".
fn with_full_stop(why: Str) -> Text { "{why.strip_suffix(".") else why}." }

fn complain(message: Str) { toasts.show(message, kind: :error, duration: 12s) }

// The last two rows make the delivery column add up to the supply.
pub fn export_deliveries(separator: csv.Separator) {
  (shared, plan, unit) = (exercise.shown, display.plan, display.unit.label)
  var out = csv.Writer.for_people(separator, [:words])
  out.write_row([
    "User",
    "Priority",
    "Demand ({unit})",
    "Delivery ({unit})",
    "Limit",
    "Detail",
    "Minimum ({unit})",
    "Minimum's priority",
    "Minimum lacks ({unit})",
  ])
  for at, user in shared.network.users {
    (cause, shown) = (exercise.causes[at], plan.users[at])
    detail = words.detail_lines(
      shared.network,
      user,
      cause,
      shown.owed,
      figure => in_detail(figure, separator),
    )
    has_minimum = user.minimum > 0
    out.write_row([
      user.name,
      "{user.column + 1}",
      cell(shown.demand.whole, separator),
      cell(shown.demand.part, separator),
      words.limit_title(cause.limit),
      detail.join(" "),
      if has_minimum { cell(shown.minimum.whole, separator) } else { "" },
      if has_minimum { "{user.minimum_column + 1}" } else { "" },
      if has_minimum { cell(shown.minimum.rest, separator) } else { "" },
    ])
  }

  out.write_row(["Lost on the way", "", "", cell(plan.lost, separator), "", "", "", "", ""])
  out.write_row(["Unused", "", "", cell(plan.unused, separator), "", "", "", "", ""])

  // Excel needs the byte-order mark to read accented letters.
  Files.download(File(["\u{feff}{out.take_text()}"], "{shared.network.title}.csv"))
}

// A spreadsheet that expects semicolons also expects a decimal comma.
fn cell(figure: Int, separator: csv.Separator) -> Text {
  plain = display.number(figure).replace(",", "")
  if separator == ';' { plain.replace(".", ",") } else { plain }
}

// Whole liters are written as on the card, unless a Dutch reader would take its comma for a decimal
// one. All else is written as in the cells beside it.
fn in_detail(figure: Int, separator: csv.Separator) -> Text {
  if display.unit == :liters and separator != ';' { return words.liters(figure) }
  "{cell(figure, separator)} {display.unit.label}"
}
