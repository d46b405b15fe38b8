import icons { Icon }
import ../desk/work { Command, Work }

pub view Toolbar(edit current: Work, edit shows_readouts: Bool) {
  <div class="toolbar dark" role="group" aria-label="Drawing">
    for command in Command.all {
      is_main = command is :rule_line | :swing_arc
      <button
        class.icon={not is_main}
        aria-label={command.label}
        data-tip={tip(command)}
        disabled={not @current.can(command)}
        on.click={@current.run(command)}
      >
        match command {
          :rule_line => <Icon name={icons.pencil_ruler}/>
          :swing_arc => <Icon name={icons.drafting_compass}/>
          :undo => <Icon name={icons.undo_2}/>
          :redo => <Icon name={icons.redo_2}/>
          :rub_out => <Icon name={icons.eraser}/>
        }
        if is_main { {command.label} }
      </button>
    }
    <label data-tip="Turn these off to read the rose and the latitude scale, as in the exam">
      <input type="checkbox" role="switch" checked={edit @shows_readouts}/>
      "Readouts"
    </label>
  </div>
}

fn tip(command: Command) -> Text {
  match command {
    :rule_line => "Draw along the whole edge of the rules (L)"
    :swing_arc => "Draw a circle round the needle of the dividers (A)"
    else => command.label
  }
}
