// The boat under way, as the debrief sails the learner's answer.
import ../chart/sheet
import ../rules/marking { Debrief }
import ../rules/navigation { Stream }
import ../rules/problem { Problem }
import ../rules/replay
import ./playback
import ./svg

pub view Voyage(posed: Problem, debrief: Debrief) {
  live minute = playback.share * debrief.minutes_afloat()
  live scene = replay.scene_at(posed.start, debrief.track, @minute)

  if posed.conditions.stream().rate > 0 {
    <Tide stream={posed.conditions.stream()} minute={@minute}/>
  }
  <g class.passed={debrief.verdict is :passed}>
    <path class="wake-edge" d={svg.through(@scene.wake)}/>
    <path class="wake" d={svg.through(@scene.wake)}/>
  </g>
  if debrief.verdict is :aground(strike) and playback.share == 1.0 {
    <g class="strike" transform={svg.placed(strike.position.vector())}>
      <circle r="340"/>
      <circle class="ripple" r="340"/>
    </g>
  }

  // This fault is in the plan, so it shows all through the replay.
  if debrief.verdict is :unsafe_route(crossing) {
    <g class="crossing" transform={svg.placed(crossing.position.vector())}>
      <path d="M0 -400 L400 0 L0 400 L-400 0 Z"/>
      <circle r="45"/>
    </g>
  }
  <g class="boat" transform={svg.placed(@scene.boat.vector(), degrees: F64(@scene.heading))}>
    <path class="lubber-line" d="M0 -300 V-1000"/>
    <path class="hull" d="M0 -290 C115 -150 130 60 85 220 H-85 C-130 60 -115 -150 0 -290 Z"/>
    <path class="deck" d="M0 -130 Q60 -60 52 60 H-52 Q-60 -60 0 -130 Z M-45 100 H45 V180 H-45 Z"/>
  </g>
}

// The arrows drift just as far as the water does.
view Tide(stream: Stream, minute: F64) {
  <defs>
    <pattern
      id="tide"
      width="1100"
      height="1300"
      patternUnits="userSpaceOnUse"
      patternTransform={svg.placed(stream.drift(1) * minute, degrees: F64(stream.set))}
    >
      <path
        class="arrow"
        d="M275 480 V160 m-50 90 l50 -90 l50 90 M825 1130 V810 m-50 90 l50 -90 l50 90"
      />
    </pattern>
  </defs>
  <rect width={sheet.width} height={sheet.height} fill="url(#tide)" clip-path="url(#sea)"/>
}
