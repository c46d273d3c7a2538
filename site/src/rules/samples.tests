// Builds small designs from generated values. Their times are tiny, so that ties are common.
import random
import ./design { Block, Checks, Design, Id, Ms, Placeholder, Request, TapRange }

pub type Tiny = Int where 0 <= it <= 12

// An id that a sketch may or may not have.
pub type SmallId = Int where 0 <= it <= 5

pub data RequestSketch {
  id: u8,
  follows: u8?,
  pause: Tiny,
  delay: Tiny,
  timeout: Tiny,
  allows_late: Bool,
}

pub data BlockSketch {
  id: u8,
  needs: List<u8>,
  placeholder: (design.Style, Tiny, Tiny)?,
  height: design.Height,
  keeps_space: Bool,
  joins_above: Bool,
  tap_after: Tiny?,
  // How much earlier and later than that the other passengers tap.
  spread: (Tiny, Tiny)?,
}

pub data Sketch { requests: [RequestSketch; 3], blocks: [BlockSketch; 4] }

// Nothing in a sketch can happen later than this.
pub const horizon = 100

// As after a designer has removed and reordered parts, the ids have gaps and are in any order. They
// overlap the positions, so code that takes one for the other finds the wrong part.
fn deal_ids(choices: [u8]) -> List<Id> {
  var unused: List<Id> = [2, 0, 5, 1, 3], dealt = List<Id>()
  for choice in choices { dealt.push(unused.remove(Int(choice) % unused.size)) }
  dealt
}

pub fn Sketch.design(self, checks: Checks = Checks {}) -> Design {
  request_ids = deal_ids(@requests.map(it => it.id))
  block_ids = deal_ids(@blocks.map(it => it.id))
  var requests = List<Request>(), blocks = List<Block>()
  for position, it in @requests {
    id = request_ids[position]
    requests.push(Request {
      id,
      name: "Request {id}",
      after: if it.follows is some(n) and position > 0 {
        request_ids[Int(n) % position]
      } else {
        none
      },
      pause: it.pause,
      delay: it.delay,
      fast: 0,
      slow: 12,
      timeout: it.timeout,
      allows_late: it.allows_late,
    })
  }

  for position, it in @blocks {
    id = block_ids[position]
    blocks.push(Block {
      id,
      name: "Block {id}",
      kind: :button,
      height: it.height,
      needs: Set.of(it.needs[..min(3, it.needs.size)].map(n => request_ids[n % 3]))
        .map(need => need),
      placeholder: it.placeholder.map(((style, delay, minimum)) => Placeholder {
        style,
        delay,
        minimum,
      }),
      keeps_space: it.keeps_space,
      joins_above: it.joins_above,
      tap_after: it.tap_after.map(n => Ms(n)),
      tap_range: if it.tap_after is some(tap) and it.spread is some((earlier, later)) {
        TapRange { earliest: max(0, tap - earlier), latest: tap + later }
      } else {
        none
      },
    })
  }

  var built = Design(requests: requests, blocks: blocks)
  built.checks = checks
  built
}

pub fn Sketch.delays(self) -> List<Ms> { @requests.map(it => Ms(it.delay)) }

// A sketch in which most blocks wait and are tapped, and few keep their space.
pub fn busy(edit rng: random.Rng) -> Sketch {
  Sketch {
    requests: [busy_request(edit rng), busy_request(edit rng), busy_request(edit rng)],
    blocks: [
      busy_block(edit rng),
      busy_block(edit rng),
      busy_block(edit rng),
      busy_block(edit rng),
    ],
  }
}

// A busy sketch in which most blocks appear with the one above.
pub fn grouped(edit rng: random.Rng) -> Sketch {
  var sketch = busy(edit rng)
  for edit block in sketch.blocks { block.joins_above = rng.below(3) > 0 }
  sketch
}

fn busy_request(edit rng: random.Rng) -> RequestSketch {
  RequestSketch {
    id: u8(rng.below(60)),
    follows: if rng.below(2) == 0 { u8(rng.below(2)) } else { none },
    pause: rng.below(3),
    delay: rng.below(13),
    timeout: 3 + rng.below(10),
    allows_late: rng.below(3) > 0,
  }
}

fn busy_block(edit rng: random.Rng) -> BlockSketch {
  style = design.Style.all[rng.below(2)]
  BlockSketch {
    id: u8(rng.below(60)),
    needs: List.filled_by(rng.below(3), _ => u8(rng.below(3))),
    placeholder: if rng.below(3) > 0 { (style, rng.below(8), rng.below(8)) } else { none },
    height: [40, 57, 72, 73, 156, 170][rng.below(6)],
    keeps_space: rng.below(6) == 0,
    joins_above: false,
    tap_after: if rng.below(6) > 0 { rng.below(13) } else { none },
    spread: if rng.below(2) == 0 { (rng.below(13), rng.below(13)) } else { none },
  }
}
