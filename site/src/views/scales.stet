// The parts of the chart that things are measured against.
import ../chart/chart { rose_radius }
import ../chart/sheet { height, longitude_minute, margin, width }
import ../rules/geometry { Point }
import ../rules/navigation { CompassError }
import ../rules/vector { Line, mile, polar }
import ../words/notation { correction_text }
import ./svg

// The lines of the graticule, in minutes from the top left corner.
const parallels = [2, 4, 6, 8]
const meridians = [5, 10, 15]

pub view Graticule() {
  <g class="graticule">
    for minute in parallels { <path d="M0 {F64(minute) * mile} H{width}"/> }
    for minute in meridians { <path d="M{F64(minute) * longitude_minute} 0 V{height}"/> }
  </g>
}

fn frame(outset: F64) -> Text {
  "M{-outset} {-outset} H{width + outset} V{height + outset} H{-outset} Z"
}

pub view Border() {
  <g class="border" aria-hidden="true">
    <path class="margin" d="{frame(margin)} {frame(0.0)}"/>
    <Scale length={width} minute={longitude_minute} transform="scale(1 -1)"/>
    <Scale length={width} minute={longitude_minute} transform="translate(0 {height})"/>
    <Scale length={height} minute={mile} transform="rotate(90)"/>
    <Scale length={height} minute={mile} transform="translate({width} 0) rotate(90) scale(1 -1)"/>
    <path class="ruled" d="{frame(0.0)} {frame(80.0)} {frame(130.0)}"/>
    <path class="ruled heavy" d={frame(410.0)}/>
    for step in 0..=9 {
      label = minute_label(sheet.degrees_north, sheet.top_minutes - F64(step), "N")
      <text transform="translate(-215 {F64(step) * mile}) rotate(-90)">{label}</text>
      <text transform="translate({width + 215.0} {F64(step) * mile}) rotate(90)">{label}</text>
    }
    for step in 0..=19 {
      label = minute_label(sheet.degrees_west, sheet.left_minutes - F64(step), "W")
      <text x={F64(step) * longitude_minute} y="-215">{label}</text>
      <text x={F64(step) * longitude_minute} y={height + 320.0}>{label}</text>
    }
  </g>
}

fn minute_label(degrees: Int, minutes: F64, hemisphere: Str) -> Text {
  short = "{minutes.to_fixed(0)}′"
  if minutes.floor_mod(5.0) == 0.0 { "{degrees}°{short}{hemisphere}" } else { short }
}

// A tick for each tenth of a minute, and a bar for every other minute.
view Scale(length: F64, minute: F64, transform: Str) {
  live ticks = List.filled_by((length / minute * 10.0).to_int_clamped() + 1, tenth => {
    "M{F64(tenth) * minute / 10.0} 0 v{if tenth % 5 == 0 { 80 } else { 48 }}"
  })

  <g transform={transform}>
    <path class="ruled" d={@ticks.join(" ")}/>
    <path class="bars" d="M0 105 H{length}" stroke-dasharray={minute}/>
  </g>
}

fn rose_ticks() -> List<Line> {
  List.filled_by(360, degrees => {
    length = if degrees % 10 == 0 { 130.0 } else if degrees % 5 == 0 { 95.0 } else { 55.0 }
    inner = rose_radius - 280.0
    Line { from: polar(F64(degrees), inner), to: polar(F64(degrees), inner + length) }
  })
}

pub view Rose(center: Point, variation: CompassError) {
  <g class="rose" transform={svg.placed(center.vector())} aria-hidden="true">
    <path d={svg.strokes(rose_ticks())}/>
    <path d="M-90 0 H90 M0 -90 V90 M-1070 0 h330 M1070 0 h-330 M0 1070 v-330 M0 -1070 v330"/>
    <circle r="740"/>
    <circle r="35"/>
    for degrees in 0..360 by 30 {
      <text transform="rotate({degrees})" y={115.0 - rose_radius}>{degrees.zero_pad(3)}</text>
    }
    <g class="magnetic" transform="rotate({variation})">
      <path d="M0 -90 V-1030"/>
      <path class="barb" d="M0 -1030 l{if variation < 0 { -70 } else { 70 }} 260 L0 -820 Z"/>
    </g>
    <text class="variation" y="360">"Var {correction_text(variation)}"</text>
  </g>
}
