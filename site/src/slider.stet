// Where the supply's slider is while it's held. Only letting go of it changes the exercise.
import ./rules/network { Flow }

pub var tried_supply: Flow? = none

pub fn try_supply(supply: Flow) { @tried_supply = supply }

pub fn forget_tried_supply() { @tried_supply = none }
