// The chart, with everything that lies on it.
import extra/zoomable { Zoom, Zoomable }
import ../chart/sheet { height, margin, width }
import ../desk/handling { Drag, Grip, Hand }
import ../desk/pencil { Mark }
import ../desk/work { Work }
import ../rules/problem { Problem }
import ../rules/vector { Vector }
import ./drawn_instruments { DividersOnChart, RulesOnChart }
import ./fingers { Fingers }
import ./frame
import ./framing
import ./handle { Touch }
import ./model_answer { Construction }
import ./plotted_answer { PlottedAnswer, Waypoints }
import ./printed_chart { PrintedChart }
import ./svg
import ./voyage { Voyage }

const paper_width = width + 2.0 * margin
const paper_height = height + 2.0 * margin

const reach_in_pixels = 11.0

// An event is in pixels, and the paper may be drawn at any size.
fn hand_of(event: PointerEvent) -> Hand {
  scale = paper_width / event.width
  Hand {
    position: Vector { x: event.x, y: event.y } * scale - margin,
    reach: reach_in_pixels * scale,
  }
}

pub view ChartTable(edit current: Work, shows_readouts: Bool) {
  // A handle says that it's been pressed, and then the event bubbles to the chart, which knows
  // where.
  var pressed: Grip? = none
  var drag: Drag? = none
  var zoom = Zoom()
  var touching = Fingers()

  action pan_to_focus() {
    restart if running

    await next_draw()
    if framing.showing_focus(@zoom) is some(panned) { @zoom = panned }

    // In a narrow window, the browser has scrolled the page to where the handle was.
    Window.scroll_into_view("chart-frame")
  }

  fn touch(what: Touch) {
    match what {
      :pressed(grip) => @pressed = grip
      :tabbed_to => pan_to_focus()
      :nudged(grip, right, up) => {
        handling.nudge(edit @current, grip, right, up)
        pan_to_focus()
      }
      :entered(grip) => if grip == :pencil { @current.run(:rule_line) }
    }
  }

  // A press on bare paper goes on to the frame, which pans and zooms. So does any second finger.
  fn press(event: PointerEvent) {
    grip = @pressed.take()
    if event.touch and @touching.count() > 0 { return }
    if @drag is some(held) and held.pointer != event.id {
      event.stop_propagation()
    } else if grip is some(taken) and event.button == 0 {
      event.stop_propagation()
      @drag = Drag(@current, taken, event.id, hand_of(event).position)
      if event.touch { @touching.take_handle(event) }
    }
  }

  fn land_finger(event: PointerEvent) {
    @touching.land(event, @zoom)
    if @touching.count() > 1 { cancel() }
  }

  fn move(event: PointerEvent) {
    var held = @drag else return
    if held.pointer != event.id { return }
    held.follow(edit @current, hand_of(event))
    @drag = held
  }

  fn release(event: PointerEvent) {
    if @drag?.pointer == event.id and @drag.take() is some(held) { held.finish(edit @current) }
  }

  fn cancel() {
    if @drag.take() is some(held) { held.cancel(edit @current) }
  }

  task cancel_on_escape {
    run while @drag is not none

    await Window.wait_for_key("Escape")
    cancel()
  }

  // Back may show this page again, after the same thing has been moved on another.
  task let_go_on_leaving {
    run while @drag is not none or @touching.count() > 0

    await Window.wait_for(["pagehide"])
    (@drag, @touching) = (none, Fingers())
  }

  // A waypoint is held by its number, which may go to another when one is added or removed.
  task let_go_of_waypoint {
    restart on @current.written.legs.size

    if @drag?.grip is some(:waypoint(_)) { @drag = none }
  }

  // An element that heard both a press and its moves would take the pointer from those inside it.
  <div
    class="chart-frame"
    id="chart-frame"
    on.pointermove={if event.touch and @touching.move(event) is some(pinched) { @zoom = pinched }}
    on.pointerup={@touching.lift(event)}
    on.pointercancel={@touching.lift(event)}
  >
    <Zoomable
      label="Chart of {@current.paper.printed.title}"
      zoom={edit @zoom}
      fills={true}
      wheel_zooms={true}
      most={frame.most_zoom}
      on.pointerdown={if event.touch { land_finger(event) }}
    >
      <svg
        class="chart"
        class.dragging={@drag is not none}
        viewBox="{-margin} {-margin} {paper_width} {paper_height}"
        on.pointerdown={press(event)}
        on.pointermove={move(event)}
        on.pointerup={release(event)}
        on.pointercancel={if @drag?.pointer == event.id { cancel() }}
      >
        <PrintedChart printed={@current.paper.printed}/>
        <g class="overlay">
          <Givens posed={@current.posed}/>
          <svg width={width} height={height}>
            for i, mark in @current.marks key i { <PencilMark mark={mark}/> }
            if @drag?.stroke() is some(line) { <PencilMark mark={:line(line)}/> }
          </svg>
          if @current.debrief is none {
            <RulesOnChart
              rules={@current.rules}
              stroke={@drag?.stroke()}
              shows_readout={shows_readouts}
              on.touch={touch(value)}
            />
            <DividersOnChart
              dividers={@current.dividers}
              shows_readout={shows_readouts}
              on.touch={touch(value)}
            />
          }
          <PlottedAnswer current={@current} on.touch={touch(value)}/>
          if @current.debrief is some(debrief) {
            if @current.shows_working {
              <Construction posed={@current.posed} right_answer={debrief.right_answer}/>
            }
            <Voyage posed={@current.posed} debrief={debrief}/>
          }
          <Waypoints
            waypoints={@current.waypoints()}
            is_fixed={@current.debrief is not none}
            on.touch={touch(value)}
          />
          if @drag?.target is some(target) and target.is_settled {
            <circle class="settled" cx={target.position.x} cy={target.position.y} r="170"/>
          }
        </g>
      </svg>
    </Zoomable>
  </div>
}

view PencilMark(mark: Mark) {
  match mark {
    :line(line) => <path class="mark" d={svg.strokes([line])}/>
    :arc(arc) => <circle class="mark" transform={svg.placed(arc.center)} r={arc.radius.round()}/>
  }
}

// Highlights the places that the problem names.
view Givens(posed: Problem) {
  <circle class="goal" cx={posed.goal.position.x} cy={posed.goal.position.y} r="330"/>
  if posed.question is :fix(sights) {
    for sight in sights key sight.landmark.name {
      <circle
        class="sighted"
        cx={sight.landmark.position.x}
        cy={sight.landmark.position.y}
        r="360"
      />
    }
  } else {
    <g class="start" transform={svg.placed(posed.start.vector())}>
      <circle r="95"/>
      <circle r="10"/>
      <text y="-150">"Start"</text>
    </g>
  }
}
