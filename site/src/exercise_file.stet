// Reads an exercise from a file, which a person may have edited, or says what's wrong with it.
import json
import ./rules/names
import ./rules/network { Network }

// `why` ends the sentence "It couldn't be opened: …", without its full stop.
pub data Refusal { why: Text }

pub fn read(text: Str) -> Network {
  opened = json.decode<Network>(text) catch e { fail Refusal { why: "{e}" } }
  if names.clash(opened) is some(why) { fail Refusal { why } }
  opened
}
