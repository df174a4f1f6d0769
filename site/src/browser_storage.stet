// Where the browser keeps the exercise. One that can't be read is kept too, since it may be
// somebody's only copy.
import json
import page { StorageArea }
import storage
import ./example
import ./rules/network { Network }

const key = "exercise"

// The exercise is saved in `:unsent`, which outlasts a crash of the browser. Earlier releases used
// `:local`, where a crash can take a minute of saves. That counts until `:unsent` holds anything.
const current_area = StorageArea.unsent
const earlier_area = StorageArea.local

// `on.outside_change` runs when another tab has changed the exercise.
pub helper exercise(on.outside_change) {
  live current = storage.slot(
    key,
    example.dry_summer,
    area: current_area,
    on.outside_change: on.outside_change(),
  )

  live earlier = storage.slot(
    key,
    example.dry_summer,
    area: earlier_area,
    on.outside_change: if @uses_earlier { on.outside_change() },
  )

  live uses_earlier = @current.found is none and not @current.is_unreadable

  // This is the example if nothing is saved, or if that can't be read.
  pub live network = if @uses_earlier { @earlier.value } else { @current.value }

  pub live is_unreadable = if @uses_earlier {
    @earlier.is_unreadable
  } else {
    @current.is_unreadable
  }

  // The latest exercise that couldn't be read, exactly as the browser holds it.
  pub var latest_unreadable = find_latest_unreadable()

  live other_tabs =
    storage.watch(key, on.outside_change: @latest_unreadable = find_latest_unreadable())

  pub fn save(version: Network) {
    if unreadable_in_use() is some(text) {
      @latest_unreadable = text
      set_aside(text)
    }

    @current.set(version)
  }
}

// The one that the page warns of. A slot doesn't give its text, so this asks the browser.
fn unreadable_in_use() -> Text? {
  if_unreadable(Storage.get(current_area, key) else Storage.get(earlier_area, key))
}

fn find_latest_unreadable() -> Text? {
  unreadable_in_use()
    else last_copy(current_area)
    else if_unreadable(Storage.get(earlier_area, key))
    else last_copy(earlier_area)
}

fn if_unreadable(saved: Text?) -> Text? {
  text = try saved
  if json.try_decode<Network>(text) is none { text } else { none }
}

// Before a slot saves over a text that it can't read, it copies that to "exercise.unread" in its
// own area, and later ones to "exercise.unread.2" and so on.
const first_copy = "{key}.unread"

// Makes this text the last copy. The slot wouldn't, if it has copied the same text before or if
// that is in the earlier area.
fn set_aside(text: Str) {
  if last_copy(current_area) == text { return }
  count = copies(current_area).map(name => number_of(name)).max() else 0
  next_copy: Text = if count == 0 { first_copy } else { "{first_copy}.{count + 1}" }

  // Nothing is lost if there's no room, since the slot won't save over a text that has no copy.
  _ = Storage.set(current_area, next_copy, text)
}

fn last_copy(area: StorageArea) -> Text? {
  Storage.get(area, try copies(area).max_by(name => number_of(name)))
}

fn copies(area: StorageArea) -> List<Text> {
  Storage.keys(area).filter(name => name.starts_with(first_copy))
}

// The first copy's key has no number.
fn number_of(name: Str) -> Int { name.strip_prefix("{first_copy}.")?.to_int() else 1 }
