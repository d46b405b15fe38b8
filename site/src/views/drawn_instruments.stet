// The parallel rules and the dividers, as they lie on the chart.
import page { Rect }
import ../chart/sheet
import ../desk/instruments { Dividers, ParallelRules }
import ../rules/bearing
import ../rules/vector { Line, Vector, mile, polar }
import ../words/notation { bearing_text, miles_text }
import ./handle { Handle, RaisedReach, Touch }
import ./svg

const half_length = 1750.0
const link_length = 480.0
const pencil_rest = 750.0

const blue_leg_id = "blue-leg"

// Where the collar is on its leg, whose point is the origin.
const collar = Rect { x: -75.0, y: -620.0, width: 150.0, height: 270.0 }
const collar_margin = 10.0

// The rules are drawn with their edge running north through the origin, and then turned.
pub view RulesOnChart(rules: ParallelRules, stroke: Line?, shows_readout: Bool, on.touch: Touch) {
  live link = polar(90.0 + rules.lean, link_length)
  live pencil_point = stroke?.to else (rules.ring + polar(rules.degrees, pencil_rest))

  <path class="edge-line" d={svg.strokes([rules.edge()])}/>
  <Handle grip={:rules} label="Slide the rules" on.touch={on.touch(value)}>
    <g class="rules" transform={svg.placed(rules.ring, degrees: rules.degrees)}>
      <rect class="reach" y={-half_length} width={@link.x + 260.0} height={2.0 * half_length}/>
      <rect
        class="rule"
        x={@link.x}
        y={@link.y - half_length}
        width="260"
        height={2.0 * half_length}
        rx="30"
      />
      <rect class="rule" y={-half_length} width="260" height={2.0 * half_length} rx="30"/>
      <path class="graduations" d="M35 -1504 V1505"/>
      for i, y in [-1000.0, 1000.0] key i {
        <path class="brass-link" d="M130 {y} l{@link.x} {@link.y}"/>
        <circle class="rivet" cx="130" cy={y} r="28"/>
        <circle class="rivet" cx={130.0 + @link.x} cy={y + @link.y} r="28"/>
      }
      <circle class="ring spot" r="105"/>
    </g>
  </Handle>
  for is_far in [false, true] {
    degrees = rules.degrees + if is_far { 180.0 } else { 0.0 }
    <Handle
      grip={if is_far { :far_end } else { :near_end }}
      label={if is_far { "Turn the rules by their other end" } else { "Turn the rules" }}
      on.touch={on.touch(value)}
    >
      <Knob
        position={rules.ring + polar(degrees, half_length)}
        degrees={degrees}
        shows_readout={shows_readout}
      />
    </Handle>
  }
  <Handle grip={:pencil} label="Draw along the rules" on.touch={on.touch(value)}>
    <Pencil point={@pencil_point} degrees={rules.degrees - 65.0}/>
  </Handle>
}

view Knob(position: Vector, degrees: F64, shows_readout: Bool) {
  <g class="knob" transform={svg.placed(position)}>
    <circle class="reach" r="260"/>
    <path
      class="brass"
      transform="rotate({degrees})"
      d="M0 -370 L160 -180 A240 240 0 1 1 -160 -180 Z"
    />
    if shows_readout {
      <text class="bearing-readout">{bearing_text(bearing.nearest(degrees))}</text>
    } else {
      <circle class="rivet" r="45"/>
    }
  </g>
}

view Pencil(point: Vector, degrees: F64) {
  <g class="pencil" transform={svg.placed(point, degrees: degrees)}>
    <rect class="reach" x="-110" y="-950" width="220" height="850"/>
    <path fill="#ecd3a6" d="M0 0 L-58 -220 H58 Z"/>
    <path fill="#333" d="M0 0 L-21 -80 H21 Z"/>
    <path fill="#c9452f" d="M-58 -220 V-860 H58 V-220 Z M-20 -220 V-860 M20 -220 V-860"/>
    <path fill="#2b2b2b" d="M-58 -860 V-910 Q0 -965 58 -910 V-860 Z"/>
  </g>
}

// The dividers are drawn with the needle at the origin and the lead to the north, and then turned.
pub view DividersOnChart(dividers: Dividers, shows_readout: Bool, on.touch: Touch) {
  live span = dividers.span()
  live degrees = dividers.spread.degrees()

  live midpoint = dividers.needle + dividers.spread / 2.0

  // The hinge sinks as the legs open, and past a certain span they lengthen instead.
  live rise = max(1600.0 - @span / 5.0, 900.0)

  // The dividers lie over on their other side rather than hang off the chart.
  live side = if sheet.holds(@midpoint + polar(@degrees - 90.0, @rise)) { -1.0 } else { 1.0 }
  live hinge = Vector { x: @side * @rise, y: -@span / 2.0 }
  live lead = Vector { y: -@span }

  // Between legs that are close, the readout goes further up, or it would hide the collar.
  live readout_rise = if @span.round() < mile { 970.0 } else { 420.0 }
  live readout_at = @midpoint + polar(@degrees + 90.0, @side * @readout_rise)

  <g class="dividers" transform={svg.placed(dividers.needle, degrees: @degrees)}>
    <path class="edge-line" d="M0 0 V{-@span}"/>
    <Handle id={blue_leg_id} grip={:lead} label="Open the dividers" on.touch={on.touch(value)}>
      <Leg point={@lead} hinge={@hinge} is_lead={true}/>
    </Handle>
    <Handle grip={:dividers} label="Carry the dividers" on.touch={on.touch(value)}>
      <Leg point={Vector {}} hinge={@hinge} is_lead={false}/>
      <circle class="reach" cx={@hinge.x} cy={@hinge.y} r="200"/>
      <circle class="brass" cx={@hinge.x} cy={@hinge.y} r="170"/>
      <circle class="steel" cx={@hinge.x} cy={@hinge.y} r="70"/>
    </Handle>

    // The needle's leg comes over the collar as they close, so the collar's reach lies above both.
    <RaisedReach
      class="collar-reach"
      grip={:lead}
      handle_id={blue_leg_id}
      transform={leg_placed(@lead, @hinge)}
      x={collar.x - collar_margin}
      y={collar.y - collar_margin}
      width={collar.width + 2.0 * collar_margin}
      height={collar.height + 2.0 * collar_margin}
      on.touch={on.touch(value)}
    />
  </g>
  if shows_readout {
    <g class="span-readout" transform={svg.placed(@readout_at)}>
      <rect x="-330" y="-115" width="660" height="230" rx="115"/>
      <text>{miles_text(@span)}</text>
    </g>
  }
}

fn leg_placed(point: Vector, hinge: Vector) -> Text {
  svg.placed(point, degrees: (hinge - point).degrees())
}

view Leg(point: Vector, hinge: Vector, is_lead: Bool) {
  live length = point.distance_to(hinge)

  <g transform={leg_placed(point, hinge)} class.lead={is_lead}>
    <rect class="reach" x="-130" y={-@length} width="260" height={@length}/>
    <circle class="ring spot" r="105"/>
    <path class="steel" d="M0 0 L-36 -480 H36 Z"/>
    <path class="brass" d="M-45 -460 L-72 {-@length} H72 L45 -460 Z"/>
    if is_lead {
      <rect
        class="collar"
        x={collar.x}
        y={collar.y}
        width={collar.width}
        height={collar.height}
        rx="40"
      />
    }
  </g>
}
