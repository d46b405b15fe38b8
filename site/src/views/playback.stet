// The clock by which a debrief is replayed, and its controls.
import icons { Icon }

const end = 1000.0
const replay_ms = 4500.0

// This runs from 0 to `end`, which gives the slider fine enough steps.
var progress = end
pub live share = @progress / end

pub action play() {
  restart if running

  @progress = 0.0
  began = await Window.next_frame()
  while @progress < end {
    now = await Window.next_frame()
    @progress = min((now - began) / replay_ms * end, end).round()
  }
}

pub fn begin() {
  if Window.matches_media("(prefers-reduced-motion: reduce)") { skip_to_end() } else { play() }
}

pub fn skip_to_end() { seek(end) }

fn seek(to: F64) {
  play.stop()
  @progress = to
}

pub view Controls(minutes: F64) {
  <div class="toolbar dark" role="group" aria-label="Playback">
    <button on.click={play()}><Icon name={icons.rotate_ccw}/>"Replay"</button>
    <input
      type="range"
      aria-label="Time under way"
      min="0"
      max={end}
      value={@progress}
      on.input={seek(value)}
    />
    <span class="clock">"{(@share * minutes).round().to_fixed(0)} min"</span>
  </div>
}
