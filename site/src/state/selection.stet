// The block or request that the inspector shows.
import ../rules/design { Id }
import ../rules/examples

pub type Part = block(Id) | request(Id)

// After a removal or an Undo, this may name a part that has gone.
pub var part = Part.block(examples.seat_map)

pub fn select(chosen: Part) { @part = chosen }
