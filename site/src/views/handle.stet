import page
import ../desk/handling { Grip }

// What a person has done to a grip.
pub type Touch = pressed(Grip) | tabbed_to | nudged(grip: Grip, right: Int, up: Int) | entered(Grip)

// A part of the drawing that can be dragged, or given the focus and moved by the arrow keys.
pub view Handle(grip: Grip, label: Str, on.touch: Touch, children: view(), ...g) {
  fn press_key(event: KeyEvent) {
    if event.alt or event.ctrl or event.meta { return }
    steps = if event.shift { 10 } else { 1 }
    match event.key {
      "ArrowLeft" => on.touch(:nudged(grip, -steps, 0))
      "ArrowRight" => on.touch(:nudged(grip, steps, 0))
      "ArrowUp" => on.touch(:nudged(grip, 0, steps))
      "ArrowDown" => on.touch(:nudged(grip, 0, -steps))
      "Enter" | " " => on.touch(:entered(grip))
      else => return
    }

    event.prevent_default()
    event.stop_propagation()
  }

  <g
    class="handle"
    role="button"
    tabindex="0"
    aria-label={label}
    on.pointerdown={on.touch(:pressed(grip))}
    on.focus={if page.exists(".handle:focus-visible") { on.touch(:tabbed_to) }}
    on.keydown={press_key(event)}
    ...
  >
    <title>{label}</title>
    children()
  </g>
}

// More of a handle to press, for a part of it that another handle may cover. In SVG only what's
// drawn later can lie on top, so this goes after both, and names its own by `handle_id`.
pub view RaisedReach(grip: Grip, handle_id: Str, on.touch: Touch, ...rect) {
  // A press has to focus the handle, so that the arrow keys can carry on. The tabindex lets a press
  // focus this without making it a stop for Tab, and it then passes the focus on.
  <rect
    class="raised-reach"
    tabindex="-1"
    on.pointerdown={on.touch(:pressed(grip))}
    on.focus={Window.focus(handle_id)}
    ...
  />
}
