// The fingers that are on the chart. Its frame pans and zooms by those that it hears land, but a
// finger that takes a handle is kept from it. So a pinch that such a finger is part of is followed
// here, by the frame's own rules.
import extra/gestures { Pointers }
import extra/zoomable { Zoom }
import extra/zoomable/zoom { Extent }
import ./frame

pub type Fingers {
  down: Pointers = Pointers(),
  began_on_handle: Bool = false,

  // The frame goes on panning by the fingers that it did hear, so this has to replace its zoom.
  pinched: Zoom? = none,
}

pub fn Fingers.new() -> Fingers { Fingers {} }

pub fn Fingers.count(self) -> Int { @down.count() }

// A finger on a zoom button is outside the frame, and doesn't count.
pub fn Fingers.land(edit self, event: PointerEvent, shown: Zoom, is_on_handle: Bool) {
  landed = in_frame(event)
  is_in_frame = 0.0 <= landed.x <= landed.width and 0.0 <= landed.y <= landed.height
  if not (is_in_frame or is_on_handle) { return }
  @down.press(landed)
  if is_on_handle {
    @began_on_handle = true
  } else if @began_on_handle and @pinched is none {
    @pinched = shown
  }
}

// Returns the zoom to show, unless that's left to the frame.
pub fn Fingers.move(edit self, event: PointerEvent) -> Zoom? {
  moved = in_frame(event)
  motion = @down.move(moved)
  if edit @pinched is some(pinched) and motion is some(step) {
    paper = try frame.fitted_paper()
    pinched.follow(
      step,
      Extent(moved.width, paper.width),
      Extent(moved.height, paper.height),
      frame.most_zoom,
    )
  }

  @pinched
}

pub fn Fingers.lift(edit self, event: PointerEvent) {
  @down.cancel(event)
  if @count() == 0 { self = Fingers() }
}

// The event as the frame would hear it.
fn in_frame(event: PointerEvent) -> PointerEvent {
  box = frame.box() else panic("the chart has no frame")
  (x, y) = (event.client_x - box.x, event.client_y - box.y)
  PointerEvent { ..event, x, y, width: box.width, height: box.height }
}
