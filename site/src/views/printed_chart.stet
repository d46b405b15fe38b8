// The chart as it comes from the printer, before anyone has drawn on it.
import ../chart/chart { Chart }
import ../chart/patch_rings
import ../chart/sheet
import ../rules/geometry { Point }
import ./scales { Border, Graticule, Rose }
import ./svg
import ./symbols { OffshoreHazard, PlaceMark }

pub view PrintedChart(printed: Chart) {
  live shores = printed.shores()
  live rings = patch_rings.among(@shores)

  <g class="printed">
    <clipPath id="sea">
      <path clip-rule="evenodd" d="M0 0 H{sheet.width} V{sheet.height} H0 Z {svg.shapes(@shores)}"/>
    </clipPath>
    <rect class="deep" width={sheet.width} height={sheet.height}/>
    for i, layer in printed.shallows key i {
      <path class="shallows shallows-{i}" d={svg.shapes(layer)}/>
    }
    <path class="foreshore" d={svg.shapes(@shores)}/>
    for i, layer in printed.land key i {
      <path class={if i == 0 { "coast" } else { "hill" }} d={svg.shapes(layer)}/>
    }
    <Graticule/>
    <g class="soundings" aria-hidden="true">
      for i, sounding in printed.soundings key i {
        <text x={sounding.position.x} y={sounding.position.y}>"{sounding.metres}"</text>
      }
    </g>
    <Rose center={printed.rose} variation={printed.variation}/>
    <Title title={printed.title} number={printed.number} position={printed.title_position}/>
    for i, hazard in printed.hazards key i {
      if hazard.danger is :rocks | :wreck { <OffshoreHazard charted={hazard}/> }
    }
    for place in printed.places() { <PlaceMark place={place}/> }
    for i, ring in @rings key i {
      <circle class="patch-ring" cx={ring.center.x} cy={ring.center.y} r={ring.radius}/>
    }
    <Border/>
  </g>
}

view Title(title: Str, number: Int, position: Point) {
  <g class="title" transform={svg.placed(position.vector())}>
    <text class="series" y="-300">"PRACTICE CHART {number}"</text>
    <text class="waters" y="30">{title}</text>
    <path d="M-750 140 H-70 M70 140 H750 M0 110 l30 30 l-30 30 l-30 -30 Z"/>
    <text class="small-print" y="340">"Depths in metres · Not for navigation"</text>
  </g>
}
