// Keeps hold of a saved exercise that can't be read, since it may be somebody's only copy.
import json
import page { StorageArea }
import storage
import ./rules/network { Network }

// Before it saves over such a text, exercise.stet's slot copies it to "exercise.unread", and later
// ones to "exercise.unread.2" and so on. Earlier releases left those in the plain area.
const key = "exercise"
const first_copy = "exercise.unread"

// The latest one, exactly as the browser holds it.
pub var latest = find_latest()

live other_tabs = storage.watch(key, on.outside_change: @latest = find_latest())

// Call this before a save. The slot makes no copy of a text that it has copied before, or of one in
// the plain area, and the last copy would then not be the latest.
pub fn set_aside() {
  text = in_use() else return
  @latest = text
  if last_copy(:unsent) == text { return }
  count = copies(:unsent).map(name => number_of(name)).max() else 0
  next_copy: Text = if count == 0 { first_copy } else { "{first_copy}.{count + 1}" }

  // Nothing is lost if there's no room, since the slot won't save over a text that has no copy.
  _ = Storage.set(:unsent, next_copy, text)
}

fn find_latest() -> Text? {
  in_use()
    else last_copy(:unsent)
    else if_unreadable(Storage.get(:local, key))
    else last_copy(:local)
}

// The one that the page warns of.
fn in_use() -> Text? {
  if_unreadable(Storage.get(:unsent, key) else Storage.get(:local, key))
}

fn if_unreadable(saved: Text?) -> Text? {
  text = try saved
  if json.try_decode<Network>(text) is none { text } else { none }
}

fn last_copy(area: StorageArea) -> Text? {
  Storage.get(area, try copies(area).max_by(name => number_of(name)))
}

fn copies(area: StorageArea) -> List<Text> {
  Storage.keys(area).filter(name => name.starts_with(first_copy))
}

// The first copy's key has no number.
fn number_of(name: Str) -> Int { name.strip_prefix("{first_copy}.")?.to_int() else 1 }
