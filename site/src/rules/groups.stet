// Finds the blocks that appear together, and when they do.
import ./design { Block, Id }
import ./outcome { Outcome }
import ./promises

// The blocks at the positions from `first` to just before `end`. One that's in no group has a band
// to itself.
pub data Band { first: Size, end: Size }

// The band of the block at this position.
pub fn band_at(blocks: [Block], index: Size) -> Band {
  require index < blocks.size
  claim result.first <= index < result.end <= blocks.size
  claim every other in 0..blocks.size {
    (result.first <= other < result.end) == promises.are_joined(blocks, index, other)
  }

  var first = index, end = index + 1
  while first > 0 and blocks[first].joins_above { first -= 1 }
  while end < blocks.size and blocks[end].joins_above { end += 1 }
  Band { first, end }
}

// The blocks of this block's group, from the top down. It's empty if the block is in no group.
pub fn members(blocks: [Block], id: Id) -> [Block] {
  band = band_at(blocks, blocks.find_where(block => block.id == id) else return [])
  if band.end - band.first > 1 { blocks[band.first..band.end] } else { [] }
}

// The first moment at which all of a band's blocks can show their content, leaving out any whose
// wait times out. `waits` has an outcome for each block.
pub fn Band.moment(self, blocks: [Block], waits: [Outcome]) -> Int {
  require @first <= @end <= blocks.size == waits.size
  claim result >= 0 and every i in @first..@end { is_ready(blocks[i], waits[i], result) }
  claim every sooner in 0..result {
    any i in @first..@end { not is_ready(blocks[i], waits[i], sooner) }
  }

  var at = 0
  for i in @first..@end { at = max(at, waits[i].wait_ends()) }

  // While one placeholder serves its minimum time, another may appear.
  loop {
    invariant at >= 0 and every i in @first..@end { waits[i].wait_ends() <= at }

    before = at
    for i in @first..@end {
      invariant at >= before

      // A pass that changes nothing has found every block ready.
      invariant if at == before {
        every k in @first..i { is_ready(blocks[k], waits[k], at) }
      }

      shown = blocks[i].placeholder else continue
      if waits[i] is :on_time(_) and shown.delay < at { at = max(at, shown.delay + shown.minimum) }
    }

    if at == before { return at }
  }
}

// Whether this block is no reason for its group to wait at this moment.
pub spec fn is_ready(block: Block, wait: Outcome, time: Int) -> Bool {
  wait.wait_ends() <= time
    and not (wait is :on_time(_)
      and block.placeholder is some(shown)
      and shown.delay < time < shown.delay + shown.minimum)
}

pub spec fn are_ready(blocks: [Block], waits: [Outcome], index: Int, time: Int) -> Bool {
  require 0 <= index < blocks.size == waits.size

  every other, block in blocks {
    if promises.are_joined(blocks, index, other) { is_ready(block, waits[other], time) }
  }
}

// Whether this is the first moment at which the band of the block at `index` is ready.
pub spec fn is_moment(blocks: [Block], waits: [Outcome], index: Int, at: Int) -> Bool {
  require 0 <= index < blocks.size == waits.size

  at >= 0
    and are_ready(blocks, waits, index, at)
    and every sooner in 0..at { not are_ready(blocks, waits, index, sooner) }
}
