// The chart, with everything that lies on it. surface.stet says what the pointers do to it.
import extra/zoomable { Zoom }
import ../chart/sheet { height, width }
import ../desk/handling { Drag, Grip }
import ../desk/pencil { Mark }
import ../desk/work { Work }
import ../rules/problem { Problem }
import ./drawn_instruments { DividersOnChart, RulesOnChart }
import ./framing
import ./handle { Touch }
import ./model_answer { Construction }
import ./plotted_answer { PlottedAnswer, Waypoints }
import ./printed_chart { PrintedChart }
import ./surface { Surface }
import ./svg
import ./voyage { Voyage }

pub view ChartTable(edit current: Work, shows_readouts: Bool) {
  var zoom = Zoom()
  var aimed_at: Grip? = none

  action pan_to_focus() {
    restart if running

    await next_draw()
    if framing.showing_focus(@zoom) is some(panned) { @zoom = panned }

    // In a narrow window, the browser has scrolled the page to where the handle was.
    Window.scroll_into_view("chart-frame")
  }

  fn touch(what: Touch) {
    match what {
      :pressed(grip) => @aimed_at = grip
      :tabbed_to => pan_to_focus()
      :nudged(grip, right, up) => {
        handling.nudge(edit @current, grip, right, up)
        pan_to_focus()
      }
      :entered(grip) => if grip == :pencil { @current.run(:rule_line) }
    }
  }

  <Surface current={edit @current} zoom={edit @zoom} aimed_at={edit @aimed_at}>
    view drawing(drag) {
      <PrintedChart printed={@current.paper.printed}/>
      <Overlay
        current={@current}
        drag={drag}
        shows_readouts={shows_readouts}
        on.touch={touch(value)}
      />
    }
  </Surface>
}

// All that lies on the printed chart, from the bottom up.
view Overlay(current: Work, drag: Drag?, shows_readouts: Bool, on.touch: Touch) {
  <g class="overlay">
    <Givens posed={current.posed}/>
    <svg width={width} height={height}>
      for i, mark in current.marks key i { <PencilMark mark={mark}/> }
      if drag?.stroke() is some(line) { <PencilMark mark={:line(line)}/> }
    </svg>
    if current.debrief is none {
      <RulesOnChart
        rules={current.rules}
        stroke={drag?.stroke()}
        shows_readout={shows_readouts}
        on.touch={on.touch(value)}
      />
      <DividersOnChart
        dividers={current.dividers}
        shows_readout={shows_readouts}
        on.touch={on.touch(value)}
      />
    }
    <PlottedAnswer current={current} on.touch={on.touch(value)}/>
    if current.debrief is some(debrief) {
      if current.shows_working {
        <Construction posed={current.posed} right_answer={debrief.right_answer}/>
      }
      <Voyage posed={current.posed} debrief={debrief}/>
    }
    <Waypoints
      waypoints={current.waypoints()}
      is_fixed={current.debrief is not none}
      on.touch={on.touch(value)}
    />
    if drag?.target is some(target) and target.is_settled {
      <circle class="settled" cx={target.position.x} cy={target.position.y} r="170"/>
    }
  </g>
}

view PencilMark(mark: Mark) {
  match mark {
    :line(line) => <path class="mark" d={svg.strokes([line])}/>
    :arc(arc) => <circle class="mark" transform={svg.placed(arc.center)} r={arc.radius.round()}/>
  }
}

// Highlights the places that the problem names.
view Givens(posed: Problem) {
  <circle class="goal" cx={posed.goal.position.x} cy={posed.goal.position.y} r="330"/>
  if posed.question is :fix(sights) {
    for sight in sights key sight.landmark.name {
      <circle
        class="sighted"
        cx={sight.landmark.position.x}
        cy={sight.landmark.position.y}
        r="360"
      />
    }
  } else {
    <g class="start" transform={svg.placed(posed.start.vector())}>
      <circle r="95"/>
      <circle r="10"/>
      <text y="-150">"Start"</text>
    </g>
  }
}
