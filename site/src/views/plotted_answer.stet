// The part of an answer that's given on the chart: a pin, or a route through waypoints.
import ../desk/draft { Draft }
import ../desk/handling
import ../desk/work { Work }
import ../rules/geometry { Point }
import ./handle { Handle, Touch }
import ./svg

pub view PlottedAnswer(current: Work, on.touch: Touch) {
  (posed, written) = (current.posed, current.written)

  if posed.asks_for_position() {
    if current.debrief is not none and written.pin() is some(believed) {
      // This is the track that the skipper believes the boat to be on.
      <path class="route" d={svg.through([believed, posed.goal.position])}/>
      <Pin written={written}/>
    } else {
      <Handle grip={:pin} label="Move the pin" on.touch={on.touch(value)}>
        <Pin written={written}/>
      </Handle>
    }
  } else if posed.question is :passage(_) {
    <path class="route" d={svg.through(current.route())}/>
  }
}

// These are apart from their route so that they can go above the track, which would hide their
// numbers.
pub view Waypoints(waypoints: List<Point>, is_fixed: Bool, on.touch: Touch) {
  for i, waypoint in waypoints key i {
    <g transform={svg.placed(waypoint.vector())} class="waypoint">
      if is_fixed {
        <Waypoint number={i + 1}/>
      } else {
        <Handle grip={:waypoint(i)} label="Move waypoint {i + 1}" on.touch={on.touch(value)}>
          <Waypoint number={i + 1}/>
        </Handle>
      }
    </g>
  }
}

view Pin(written: Draft) {
  <g class="pin" transform={svg.placed(handling.pin_position(written))}>
    <circle class="reach" cy="-280" r="280"/>
    <path class="spot" d="M0 0 L-135 -280 A160 160 0 1 1 135 -280 Z"/>
    <circle cy="-365" r="62" fill="white"/>
    if written.pin() is none {
      <rect x="230" y="-510" width="2350" height="290" rx="145"/>
      <text x="1405" y="-365">"Drag me to your position"</text>
    }
  </g>
}

view Waypoint(number: Int) {
  <circle class="reach" r="220"/>
  <rect x="-135" y="-135" width="270" height="270" rx="50"/>
  <text>"{number}"</text>
}
