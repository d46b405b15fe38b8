// The symbols for landmarks, buoys, rocks and wrecks.
import ../chart/chart { Place, Symbol }
import ../rules/hazard { Hazard }
import ../rules/vector { Vector }
import ./svg

// Each picture stands on the origin, where a small circle marks the exact position.
table picture(symbol: Symbol) -> Str {
  :light    => "M-55 0 L-32 -210 H32 L55 0 Z M-48 -225 H48 L26 -240 V-285 L0 -315 L-26 -285 V-240 Z"
  :church   => "M-45 0 V-140 L-6 -250 V-275 H-28 V-289 H-6 V-315 H6 V-289 H28 V-275 H6 V-250 L45 -140 V-105 H130 L160 -65 V0 Z"
  :tower    => "M-62 0 L-50 -170 H-70 V-245 H-40 V-215 H-15 V-245 H15 V-215 H40 V-245 H70 V-170 H50 L62 0 Z"
  :mast     => "M-75 0 L-6 -250 V-320 H6 V-250 L75 0 H52 L32 -75 H-32 L-52 0 Z M-27 -95 H27 L0 -195 Z"
  :chimney  => "M-130 0 V-70 L-85 -100 V-70 L-34 -100 L-22 -285 H22 L42 0 Z"
  :windmill => "M-58 0 L-28 -165 H28 L58 0 Z M-105 -262 L-78 -292 L105 -108 L78 -80 Z M105 -262 L-78 -80 L-105 -108 L78 -292 Z"
  :buoy     => "M-105 0 V-14 H-70 L-25 -70 L15 -210 L55 -200 L42 -70 L70 -14 H105 V0 Z M45 -222 a30 30 0 1 1 1 0 Z"
}

pub view PlaceMark(place: Place) {
  <g class="place {place.symbol.name}" transform={svg.placed(place.position.vector())}>
    if place.symbol == :light {
      <path class="flare" d="M20 -265 L250 -400 A62 62 0 0 1 285 -290 Z"/>
    }
    <path class="picture" d={picture(place.symbol)}/>
    <circle r="36"/>
    <text y="205">{place.name}</text>
  </g>
}

// The dotted danger line is the very outline that a track is checked against.
pub view OffshoreHazard(charted: Hazard) {
  live corners = charted.outline.corners.map(it => it.vector())
  live middle =
    Vector { x: @corners.sum(it => it.x), y: @corners.sum(it => it.y) } / F64(@corners.size)

  <g class="hazard">
    <path class="danger-line" d={svg.shapes([charted.outline])}/>
    <path
      class="sign"
      transform={svg.placed(@middle)}
      d={
        if charted.danger == :wreck {
          "M-120 0 H120 M0 -70 V70 M-65 -45 V45 M65 -45 V45"
        } else {
          "M-135 -40 h100 m-50 -50 v100 M30 -60 h90 m-45 -45 v90 M-35 85 h90 m-45 -45 v90"
        }
      }
    />
    <text x={@middle.x} y={(@corners.map(it => it.y).max() else @middle.y) + 170.0}>
      {charted.name}
    </text>
  </g>
}
