import icons { Icon }
import ../chart/sheet
import ../desk/draft { Draft }
import ../desk/work { Work }
import ../rules/tolerance
import ../words/notation { miles_text }

pub view AnswerForm(edit current: Work, on.sail) {
  // Once there's been a try, the complaint follows the draft until it's mended.
  var has_tried = false
  live complaint = if @has_tried { @current.written.complaint(@current.posed) } else { none }

  fn submit() {
    @has_tried = true
    on.sail()
  }

  <form class="answer" autocomplete="off" on.submit={submit()}>
    <h3>"Your answer"</h3>
    if @current.posed.asks_for_position() {
      <PositionFields written={edit @current.written}/>
    } else {
      <PlanFields current={edit @current}/>
    }
    if @complaint is some(text) { <p class="alert danger" role="alert">{text}</p> }
    <button class="primary" id="sail"><Icon name={icons.sailboat}/>"Sail it"</button>
  </form>
}

view PositionFields(edit written: Draft) {
  <div class="figures">
    <label>
      "Latitude"
      <span class="input">
        "{sheet.degrees_north}°"
        <input aria-label="Latitude minutes" inputmode="decimal" value={edit @written.latitude}/>
        "′N"
      </span>
    </label>
    <label>
      "Longitude"
      <span class="input">
        "{sheet.degrees_west}°"
        <input aria-label="Longitude minutes" inputmode="decimal" value={edit @written.longitude}/>
        "′W"
      </span>
    </label>
  </div>
  <small>
    "Drag the pin, or type the minutes. Be within {miles_text(F64(tolerance.position_tolerance))}."
  </small>
}

view PlanFields(edit current: Work) {
  live is_passage = @current.posed.question is :passage(_)

  // By the second click of a double click, the same button is the next waypoint's.
  fn remove(index: Int, event: PointerEvent) {
    if event.click_count < 2 { @current.remove_waypoint(index) }
  }

  for i in 0..@current.written.legs.size {
    which = if @is_passage { ", leg {i + 1}" } else { "" }
    if @is_passage {
      <div class="leg">
        if i + 1 == @current.written.legs.size {
          <strong>"Leg {i + 1}, to {@current.posed.goal.name}"</strong>
        } else {
          <strong>"Leg {i + 1}, to waypoint {i + 1}"</strong>
          <button
            type="button"
            class="link"
            aria-label="Remove waypoint {i + 1}"
            on.click={remove(i, event)}
          >
            "Remove"
          </button>
        }
      </div>
    }
    <div class="figures">
      <label class="input">
        "Heading"
        <input
          aria-label="Heading by compass{which}"
          inputmode="numeric"
          value={edit @current.written.legs[i].heading}
        />
        "°C"
      </label>
      <label class="input">
        "Time"
        <input
          aria-label="Time in minutes{which}"
          inputmode="numeric"
          value={edit @current.written.legs[i].minutes}
        />
        "min"
      </label>
    </div>
  }
  if @is_passage {
    <button
      type="button"
      disabled={not @current.written.has_room_for_waypoint()}
      on.click={@current.add_waypoint()}
    >
      <Icon name={icons.plus}/>"Add a waypoint"
    </button>
  }
  <small>"Be within {tolerance.heading_tolerance}°, and 2 minutes or 5%. Touch no hazard."</small>
}
