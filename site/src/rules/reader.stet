// Reads a design from text that may have been written by hand.
import json
import ./design { Design }

// Decoding tests Design's claims, so this is none if the ids don't add up.
pub fn read_design(text: Str) -> Design? { json.try_decode<Design>(text) }

// A file is refused for an unknown field too, since that may be a misspelling of one that matters.
pub fn read_file(text: Str) -> Design { json.decode_strict<Design>(text) }
