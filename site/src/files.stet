// Saves an exercise as a file, and opens one.
import browser
import json
import widgets/toasts
import ./exercise
import ./exercise_file
import ./replacing
import ./rules/names

// The largest exercise is a small part of this, so anything bigger isn't worth reading.
const most_bytes = 1_000_000

pub fn save() {
  // An exercise from the first release may repeat a name, and its file wouldn't open again.
  if names.clash(exercise.network) is some(why) {
    return complain(
      "The exercise wasn't saved: {with_full_stop(why)} Rename one of them, and save again."
    )
  }

  Files.download(
    File([json.pretty(json.encode(exercise.network))], "{exercise.network.title}.json")
  )
}

pub fn download_unreadable() {
  Files.download(File([exercise.latest_unreadable else return], "Unreadable exercise.json"))
}

pub action open(file: File) {
  queue if running

  name = Files.name(file)
  if Files.size(file) > most_bytes { return refuse(name, "it's too large") }
  text = await Files.read_text(file) else return refuse(name, "it isn't text")
  opened = exercise_file.read(text) catch refusal { return refuse(name, refusal.why) }
  match await replacing.open(opened) {
    :replaced => toasts.show("Opened {name}. Undo brings back what was here.", kind: :success)
    :already_open => toasts.show("This exercise is already open.")
    :declined => {}
  }
}

fn refuse(name: Str, why: Str) {
  complain("{name} couldn't be opened as an exercise: {with_full_stop(why)}")
}

// It may end in a name that has one already, such as "Hoek B.V.".
fn with_full_stop(why: Str) -> Text { "{why.strip_suffix(".") else why}." }

fn complain(message: Str) { toasts.show(message, kind: :error, duration: 12s) }
