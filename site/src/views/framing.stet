// Panning a zoomed chart to the handle that has the focus.
import page { Rect }
import extra/zoomable { Zoom }

// A handle is brought this many pixels inside the frame, to show what's just beyond it.
const clearance = 24.0

// Where something lies across the window, or down it, in pixels.
data Span { from: F64, to: F64 }

fn across(box: Rect) -> Span { Span { from: box.x, to: box.x + box.width } }
fn down(box: Rect) -> Span { Span { from: box.y, to: box.y + box.height } }

// Returns none if the handle is in view already. One that may be too large for the frame gives the
// class "spot" to the part that has to show.
pub fn showing_focus(zoom: Zoom) -> Zoom? {
  (frame, picture) = (try page.rect(".zoomable-frame"), try page.rect(".zoomable-picture"))
  handle = try page.rect(".handle:focus")
  if across(frame).holds(across(handle)) and down(frame).holds(down(handle)) { return none }

  parts = [handle, page.rect(".handle:focus .spot") else handle]
  Zoom(
    zoom.scale,
    middle_showing(parts.map(across), across(frame), across(picture)),
    middle_showing(parts.map(down), down(frame), down(picture)),
  )
}

// Moves the frame just far enough to show each part in turn, without leaving the picture. Returns
// where its middle then is, as a share of the picture.
fn middle_showing(parts: [Span], frame: Span, picture: Span) -> F64 {
  if frame.size() >= picture.size() { return 0.5 }
  half = frame.size() / 2.0
  var middle = frame.from + half
  for part in parts {
    middle = keep_between(middle, part.to + clearance - half, part.from - clearance + half)
  }

  (keep_between(middle, picture.from + half, picture.to - half) - picture.from) / picture.size()
}

fn keep_between(value: F64, one: F64, other: F64) -> F64 {
  value.clamp(min(one, other), max(one, other))
}

fn Span.size(self) -> F64 { @to - @from }
fn Span.holds(self, other: Span) -> Bool { @from <= other.from and other.to <= @to }
