// The moment that the kiosks show, and the clock that moves it.
import ./runs

pub table Speed | label: Str | rate: F64 {
  quarter       | "¼×"       | 0.25
  half          | "½×"       | 0.5
  full          | "1×"       | 1.0
}

// A hidden tab gets no frames, so one frame never counts for more than this.
const longest_frame = 100.0

var position: Int? = none

pub var speed = Speed.full

// Until the playhead is moved, it rests on the last thing that goes wrong in the designer's run.
live poster_time = runs.own.findings.last()?.moment() else runs.own.played.settles_at()

// An edit can make the timeline end before the playhead.
pub live time = min(@position else @poster_time, runs.scale.span)
pub live is_playing = advance.running

pub fn seek(moment: Int) {
  advance.stop()
  @position = moment
}

pub fn show_poster() {
  advance.stop()
  @position = none
}

pub fn restart() { advance(0) }

pub fn toggle() {
  if @is_playing { return advance.stop() }
  advance(if @position is some(at) and at < runs.end { at } else { 0 })
}

pub fn set_speed(chosen: Speed) { @speed = chosen }

action advance(from: Int) {
  restart if running

  @position = from
  var exact = F64(from), last_frame = await Window.next_frame()
  while exact < F64(runs.end) {
    frame = await Window.next_frame()
    exact += min(frame - last_frame, longest_frame) * @speed.rate
    last_frame = frame
    @position = exact.to_int_clamped(0, runs.end)
  }
}
