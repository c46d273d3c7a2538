// Finds the blocks that appear together, and when they do.
import ./design { Block, Id }
import ./outcome { Outcome }

// The blocks at the positions from `first` to just before `end`. One that's in no group has a band
// to itself.
pub data Band { first: Size, end: Size }

// The band of the block at this position.
pub fn band_at(blocks: [Block], index: Size) -> Band {
  require index < blocks.size

  var first = index, end = index + 1
  while first > 0 and blocks[first].joins_above { first -= 1 }
  while end < blocks.size and blocks[end].joins_above { end += 1 }
  Band { first, end }
}

// The blocks of this block's group, from the top down. It's empty if the block is in no group.
pub fn members(blocks: [Block], id: Id) -> [Block] {
  band = band_at(blocks, blocks.find_where(block => block.id == id) else return [])
  if band.end - band.first > 1 { blocks[band.first..band.end] } else { [] }
}

// The first moment at which all of a band's blocks can show their content, leaving out any whose
// wait times out. `waits` has an outcome for each block.
pub fn Band.moment(self, blocks: [Block], waits: [Outcome]) -> Int {
  require @first <= @end <= blocks.size == waits.size

  var at = 0
  for i in @first..@end { at = max(at, waits[i].wait_ends()) }

  // While one placeholder serves its minimum time, another may appear.
  loop {
    before = at
    for i in @first..@end {
      shown = blocks[i].placeholder else continue
      if waits[i] is :on_time(_) and shown.delay < at { at = max(at, shown.delay + shown.minimum) }
    }

    if at == before { return at }
  }
}
