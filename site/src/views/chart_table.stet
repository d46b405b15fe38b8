// The chart, with everything that lies on it.
import extra/zoomable { Zoomable }
import ../chart/chart { Chart }
import ../chart/sheet { height, margin, width }
import ../desk/work { Work }
import ../rules/problem { Problem }
import ./printed_chart { PrintedChart }
import ./svg

const paper_width = width + 2.0 * margin
const paper_height = height + 2.0 * margin

pub view ChartTable(printed: Chart, edit work: Work) {
  <div class="chart-frame">
    <Zoomable label="Chart of {printed.title}" fills={true} wheel_zooms={true} most={6.0}>
      <svg class="chart" viewBox="{-margin} {-margin} {paper_width} {paper_height}">
        <PrintedChart printed={printed}/>
        <Givens posed={@work.posed}/>
      </svg>
    </Zoomable>
  </div>
}

// Highlights the places that the problem names.
view Givens(posed: Problem) {
  <circle class="goal" cx={posed.goal.position.x} cy={posed.goal.position.y} r="330"/>
  if posed.question is :fix(sights) {
    for sight in sights key sight.landmark.name {
      <circle
        class="sighted"
        cx={sight.landmark.position.x}
        cy={sight.landmark.position.y}
        r="360"
      />
    }
  } else {
    <g class="start" transform={svg.placed(posed.start.vector())}>
      <circle r="95"/>
      <circle r="10"/>
      <text y="-150">"Start"</text>
    </g>
  }
}
