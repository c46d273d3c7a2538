// The buttons that play the three kiosks.
import icons { Icon }
import ../state/playback { Speed }
import ../words

pub view Transport() {
  <div class="row transport">
    <button class="primary small play" on.click={playback.toggle()}>
      if playback.is_playing {
        <Icon name={icons.pause}/> "Pause"
      } else {
        <Icon name={icons.play}/> "Play"
      }
    </button>
    <button
      class="ghost icon small"
      aria-label="Play from the start"
      data-tip="Play from the start"
      on.click={playback.restart()}
    >
      <Icon name={icons.rotate_ccw}/>
    </button>
    <span class="clock" role="timer">{words.ms(playback.time)}</span>
    <div class="segmented" role="group" aria-label="Speed">
      for speed in Speed.all {
        <button
          class="small"
          aria-pressed={playback.speed == speed}
          on.click={playback.set_speed(speed)}
        >
          {speed.label}
        </button>
      }
    </div>
  </div>
}
