// The screens that New and Open have replaced.
import json { Json }
import ./design { Design }

const max_kept = 10

pub data Kept { screen: Design, replaced_at: Moment }

// The newest comes first.
pub type EarlierScreens { pub readonly kept: List<Kept> }

pub EarlierScreens is Json { is_saved = true }

pub fn EarlierScreens.new() -> EarlierScreens { EarlierScreens { kept: [] } }

fn EarlierScreens.has(self, screen: Design) -> Bool { @kept.any(it => it.screen == screen) }

// `chosen` is a screen that's about to be taken off the list, so that no other has to make room.
pub fn EarlierScreens.keep(edit self, screen: Design, now: Moment, chosen: Design?) {
  spec all = [Kept { screen, replaced_at: now }] + (old @kept).filter(it => it.screen != screen)
  spec has_room = chosen is some(leaving) and any it in all { it.screen == leaving }
  claim @kept == if has_room { all } else { all[..min(10, all.size)] }

  // The harm is to lose a screen before ten others have been kept after it.
  claim every newer, it in old @kept { newer >= 9 or @has(it.screen) }

  spec newest = @kept[..min(9, @kept.size)]
  prove @kept == newest + @kept[newest.size..]
  @remove(screen)
  @kept.insert(0, Kept { screen, replaced_at: now })
  if chosen is some(leaving) and @has(leaving) { return }
  @kept.truncate(max_kept)
}

pub fn EarlierScreens.remove(edit self, screen: Design) {
  claim @kept == (old @kept).filter(it => it.screen != screen)

  @kept.retain(it => it.screen != screen)
}
