// The working, in the notebook and on the chart.
import ../rules/problem { Answer, Problem }
import ../words/working { Role, Stroke }
import ./briefing_card { Facts }
import ./printed_tables { Tables }
import ./svg

pub view WorkedSums(posed: Problem, right_answer: Answer) {
  live parts = working.parts(posed, right_answer.waypoints())
  live roles = Role.all.filter(role => @parts.any(part => part.strokes.any(it => it.role == role)))

  <div class="legend">
    for role in @roles {
      <span class={role.name}>
        <b aria-hidden="true">{"›".repeat(role.arrowheads)}</b>" {role.label}"
      </span>
    }
  </div>
  for part in @parts {
    <section><h3>{part.title}</h3><Facts facts={part.sums}/></section>
  }
  <Tables posed={posed} rows_used={@parts.flat_map(part => part.rows_used)}/>
}

pub view Construction(posed: Problem, right_answer: Answer) {
  live strokes = working.parts(posed, right_answer.waypoints()).flat_map(part => part.strokes)

  <g class="construction">
    for i, stroke in @strokes key i { <Arrowed stroke={stroke}/> }

    // A fix is marked by a circle, and an estimated position by a triangle.
    if right_answer is :position(point) {
      <g class="found" transform={svg.placed(point.vector())}>
        if posed.question is :fix(_) {
          <circle r="150"/>
        } else {
          <path d="M0 -210 L182 105 H-182 Z"/>
        }
      </g>
    }
  </g>
}

view Arrowed(stroke: Stroke) {
  <g class={stroke.role.name}>
    <path class="shaft" d={svg.strokes([stroke.line])}/>
    <path
      transform={svg.placed(stroke.line.at(0.55), degrees: stroke.line.run().degrees())}
      d="M0 0 {"m-75 110 l75 -110 l75 110 m-75 -10 ".repeat(stroke.role.arrowheads)}"
    />
  </g>
}
