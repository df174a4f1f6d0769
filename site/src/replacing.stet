// Opens another exercise in place of this one. The browser holds just one, and Undo doesn't last,
// so this asks first unless there's nothing to lose.
import widgets/dialog
import ./example
import ./exercise
import ./rules/network { Network }

pub type Outcome = replaced | already_open | declined

pub fn open(take other: Network) -> Outcome {
  is_own_work = exercise.network != example.dry_summer and exercise.network != example.blank
  if is_own_work and other != exercise.network {
    is_agreed = await dialog.confirm(
      "Replace {exercise.network.title}?",
      detail: "Undo can bring it back until you close or reload this page, another tab changes the exercise, or you make {exercise.history.max_steps} more changes. To keep it, cancel and save it as a file.",
      accept: "Replace",
      is_destructive: true,
    )
    if not is_agreed { return :declined }
  }

  // Another tab may have changed the exercise while the question waited.
  outcome: Outcome = if other == exercise.network { :already_open } else { :replaced }
  exercise.replace_with(other)
  outcome
}
