import icons { Icon }
import ../chart/sheet
import ../desk/draft { Draft }
import ../rules/marking
import ../rules/problem { Problem }
import ../rules/vector { miles_text }

pub view AnswerForm(posed: Problem, edit written: Draft, on.sail) {
  // Once there's been a try, the complaint follows the draft until it's mended.
  var has_tried = false
  live complaint = if @has_tried { @written.complaint(posed) } else { none }

  fn submit() {
    @has_tried = true
    on.sail()
  }

  <form class="answer" autocomplete="off" on.submit={submit()}>
    <h3>"Your answer"</h3>
    if posed.asks_for_position() {
      <PositionFields written={edit @written}/>
    } else {
      <PlanFields posed={posed} written={edit @written}/>
    }
    if @complaint is some(text) { <p class="alert danger" role="alert">{text}</p> }
    <button class="primary" id="sail"><Icon name={icons.sailboat}/>"Sail it"</button>
  </form>
}

view PositionFields(edit written: Draft) {
  <div class="figures">
    <label>
      "Latitude"
      <span class="input">
        "{sheet.degrees_north}°"
        <input aria-label="Latitude minutes" inputmode="decimal" value={edit @written.latitude}/>
        "′N"
      </span>
    </label>
    <label>
      "Longitude"
      <span class="input">
        "{sheet.degrees_west}°"
        <input aria-label="Longitude minutes" inputmode="decimal" value={edit @written.longitude}/>
        "′W"
      </span>
    </label>
  </div>
  <small>
    "Drag the pin, or type the minutes. Be within {miles_text(F64(marking.position_tolerance))}."
  </small>
}

view PlanFields(posed: Problem, edit written: Draft) {
  live is_passage = posed.question is :passage(_)

  for i in 0..@written.legs.size {
    which = if @is_passage { ", leg {i + 1}" } else { "" }
    if @is_passage {
      <div class="leg">
        if i + 1 == @written.legs.size {
          <strong>"Leg {i + 1}, to {posed.goal.name}"</strong>
        } else {
          <strong>"Leg {i + 1}, to waypoint {i + 1}"</strong>
          <button
            type="button"
            class="link"
            aria-label="Remove waypoint {i + 1}"
            on.click={@written.remove_waypoint(i)}
          >
            "Remove"
          </button>
        }
      </div>
    }
    <div class="figures">
      <label class="input">
        "Heading"
        <input
          aria-label="Heading by compass{which}"
          inputmode="numeric"
          value={edit @written.legs[i].heading}
        />
        "°C"
      </label>
      <label class="input">
        "Time"
        <input
          aria-label="Time in minutes{which}"
          inputmode="numeric"
          value={edit @written.legs[i].minutes}
        />
        "min"
      </label>
    </div>
  }
  if @is_passage {
    <button
      type="button"
      disabled={not @written.has_room_for_waypoint()}
      on.click={@written.add_waypoint(posed)}
    >
      <Icon name={icons.plus}/>"Add a waypoint"
    </button>
  }
  <small>"Be within {marking.heading_tolerance}°, and 2 minutes or 5%. Touch no hazard."</small>
}
