// Builds small designs from generated values. Their times are tiny, so that ties are common.
import ./design { Block, Design, Ms, Placeholder, Request }

pub type Tiny = Int where 0 <= it <= 12

pub data RequestSketch { follows: u8?, pause: Tiny, delay: Tiny, timeout: Tiny, allows_late: Bool }

pub data BlockSketch {
  needs: List<u8>,
  placeholder: (design.Style, Tiny, Tiny)?,
  height: design.Height,
  keeps_space: Bool,
  tap_after: Tiny?,
}

pub data Sketch { requests: [RequestSketch; 3], blocks: [BlockSketch; 4] }

// Nothing in a sketch can happen later than this.
pub const horizon = 100

pub fn Sketch.design(self) -> Design {
  var built = Design { requests: [], blocks: [] }
  for id, it in @requests {
    built.requests.push(Request {
      id,
      name: "Request {id}",
      after: if it.follows is some(n) and id > 0 { Int(n) % id } else { none },
      pause: it.pause,
      delay: it.delay,
      fast: 0,
      slow: 12,
      timeout: it.timeout,
      allows_late: it.allows_late,
    })
  }

  for id, it in @blocks {
    built.blocks.push(Block {
      id,
      name: "Block {id}",
      kind: :button,
      height: it.height,
      needs: it.needs[..min(2, it.needs.size)].map(n => Size(n % 3)),
      placeholder: it.placeholder.map(((style, delay, minimum)) => Placeholder {
        style,
        delay,
        minimum,
      }),
      keeps_space: it.keeps_space,
      tap_after: it.tap_after.map(n => Ms(n)),
    })
  }

  built
}

pub fn Sketch.delays(self) -> List<Ms> { @requests.map(it => Ms(it.delay)) }
