// The designer's own run, with a track for each request and then for each block.
import ../state/playback
import ../state/runs
import ../words
import ./lines { Blocks, Requests }
import ./transport { Transport }
import ./wires { Wires }

pub view Timeline() {
  <section
    class="timeline"
    aria-label="Timeline"
    style.--span={runs.scale.span}
    style.--step={runs.scale.step}
  >
    <header>
      <Transport/>
      <p class="prompt">"Drag a response " <i></i> " to replay"</p>
      <Legend/>
    </header>
    <div class="scroller">
      <Ruler/>
      <div class="lines">
        <Requests/>
        <Blocks/>
        <div class="overlay">
          <Wires/><i class="moment playhead" style.--at={playback.time}></i>
        </div>
      </div>
    </div>
  </section>
}

view Legend() {
  <div class="legend">
    <ul>
      <li><i data-phase="placeholder" class="spell"></i>"Placeholder"</li>
      <li><i data-phase="content" class="spell"></i>"Content"</li>
      <li><i data-phase="error" class="spell"></i>"Error"</li>
      <li><b>"▼"</b>"Timeout"</li>
    </ul>
    <ul>
      <li data-tip="Blocks that appear together. It's red beside one that times out, and drops out.">
        <i class="group-sample"></i>"Group"
      </li>
      <li data-tip="The block would have its content by now, but another in its group isn't ready.">
        <i class="held"></i>"Waits for group"
      </li>
      <li data-tip="Every tap that's tried on a button, from the earliest to the latest.">
        <i class="range-sample"></i>"Tap range"
      </li>
      <li data-tip="The taps in a range that don't land on their button in your run.">
        <i class="miss-sample"></i>"Misses"
      </li>
    </ul>
  </div>
}

view Ruler() {
  <div class="ruler">
    <div class="track" id="axis">
      for at in 0..runs.scale.span by runs.scale.step {
        <span class="moment tick" style.--at={at}>"{(F64(at) / 1000.0).to_fixed(1)} s"</span>
      }
      <input
        type="range"
        aria-label="Playhead"
        aria-valuetext={words.ms(playback.time)}
        min="0"
        max={runs.scale.span}
        step="10"
        value={playback.time}
        on.input={playback.seek(value)}
      />
      <i class="moment cursor" style.--at={playback.time}></i>
    </div>
  </div>
}
