// Reads a design from text that may have been written by hand.
import json
import ./design { Design }

// Decoding tests Design's claims, so this is none if the ids don't add up.
pub fn read_design(text: Str) -> Design? { json.try_decode<Design>(text) }
