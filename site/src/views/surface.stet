// The paper in its frame, and what the pointers do to it.
//
// A press is heard from the inside out:
// 1. A handle that's under it has its grip put in `aimed_at`.
// 2. On the paper, `press` starts a drag, ignores the press, or lets it go on to the frame.
// 3. The frame pans and zooms by the presses that reach it.
//
// A second finger always goes on to the frame. There `land` puts back any drag, and the two pinch.
import extra/zoomable { Zoom, Zoomable }
import ../chart/sheet { margin, paper_height, paper_width }
import ../desk/handling { Drag, Grip, Hand }
import ../desk/work { Work }
import ../rules/vector { Vector }
import ./fingers { Fingers }
import ./frame

// An interrupted drag is put back. An outdated one isn't, since that might undo later work.
type Ending = released | interrupted | outdated

pub view Surface(edit current: Work, edit zoom: Zoom, edit aimed_at: Grip?, drawing: view(Drag?)) {
  var drag: Drag? = none
  var fingers = Fingers()

  fn press(event: PointerEvent) {
    grip = @aimed_at.take()
    is_second_finger = event.touch and @fingers.count() > 0
    if is_second_finger { return }

    if @drag is some(held) and held.pointer != event.id {
      event.stop_propagation()
    } else if grip is some(taken) and event.button == 0 {
      event.stop_propagation()
      @drag = Drag(@current, taken, event.id, hand_of(event).position)
      land(event)
    }
  }

  // Each finger is counted here, whether it has taken a handle or reached the frame.
  fn land(event: PointerEvent) {
    if not event.touch { return }
    shown = @zoom
    @fingers.land(event, shown, is_on_handle: @drag?.pointer == event.id)
    if @fingers.count() > 1 { end_drag(:interrupted) }
  }

  fn follow(event: PointerEvent) {
    var held = @drag else return
    if held.pointer != event.id { return }
    held.follow(edit @current, hand_of(event))
    @drag = held
  }

  // Every drag ends here.
  fn end_drag(ending: Ending) {
    held = @drag.take() else return
    match ending {
      :released => held.finish(edit @current)
      :interrupted => held.cancel(edit @current)
      :outdated => {}
    }
  }

  // An element that heard both a press and its moves would take the pointer from those inside it.
  // So the fingers' moves are heard out here, and their presses by the Zoomable.
  <div
    class="chart-frame"
    id="chart-frame"
    on.pointermove={if event.touch and @fingers.move(event) is some(pinched) { @zoom = pinched }}
    on.pointerup={@fingers.lift(event)}
    on.pointercancel={@fingers.lift(event)}
  >
    <Zoomable
      label="Chart of {@current.paper.printed.title}"
      zoom={edit @zoom}
      fills={true}
      wheel_zooms={true}
      most={frame.most_zoom}
      on.pointerdown={land(event)}
    >
      <svg
        class="chart"
        class.dragging={@drag is not none}
        viewBox="{-margin} {-margin} {paper_width} {paper_height}"
        on.pointerdown={press(event)}
        on.pointermove={follow(event)}
        on.pointerup={if @drag?.pointer == event.id { end_drag(:released) }}
        on.pointercancel={if @drag?.pointer == event.id { end_drag(:interrupted) }}
      >
        drawing(@drag)
      </svg>
    </Zoomable>
  </div>
  <Interruptions
    held={@drag?.grip}
    leg_count={@current.written.legs.size}
    on.end={end_drag(value)}
    on.leave={@fingers = Fingers()}
  />
}

// This draws nothing. It watches for whatever ends a drag other than a pointer.
view Interruptions(held: Grip?, leg_count: Int, on.end: Ending, on.leave) {
  task watch_for_escape {
    run while held is not none

    await Window.wait_for_key("Escape")
    on.end(:interrupted)
  }

  // A waypoint is held by its number, which may go to another when one is added or removed.
  task watch_waypoints {
    restart on leg_count

    if held is some(:waypoint(_)) { on.end(:outdated) }
  }

  // Back may show this page again, after the same thing has been moved on another.
  task watch_for_leaving {
    loop {
      await Window.wait_for(["pagehide"])
      on.end(:outdated)
      on.leave()
    }
  }
}

const reach_in_pixels = 11.0

// An event is in pixels, and the paper may be drawn at any size.
fn hand_of(event: PointerEvent) -> Hand {
  scale = paper_width / event.width
  Hand {
    position: Vector { x: event.x, y: event.y } * scale - margin,
    reach: reach_in_pixels * scale,
  }
}
