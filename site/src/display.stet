// The unit that this browser shows the water in, which is no part of the exercise.
import storage
import ./rules/figures
import ./rules/units { Unit }
import ./water
import ./words

live chosen = storage.slot("unit", Unit.liters)

pub live unit = @chosen.value

// The figures for the water that the page draws.
pub live plan = figures.of_plan(water.shown, water.causes, @unit)

// The figures for the move that's being made, or was just made.
pub live move = water.current_move.map(trial => figures.of_move(trial, @unit))

pub fn choose(next: Unit) { @chosen.set(next) }

pub fn number(figure: Int) -> Text { words.number(figure, @unit) }

pub fn with_unit(figure: Int) -> Text { "{number(figure)} {@unit.label}" }

pub fn part_of_whole(fill: units.Fill) -> Text { "{number(fill.part)} of {with_unit(fill.whole)}" }
