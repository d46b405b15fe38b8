// The page's state, and how its parts are laid out.
import site
import widgets/shortcuts
import widgets/tabs
import widgets/tooltips
import ./address
import ./desk/work { Command, Work }
import ./rules/setter { Paper }
import ./rules/syllabus { Assignment, Exercise }
import ./views/briefing_card { Briefing, Method }
import ./views/chart_table { ChartTable }
import ./views/masthead { Masthead }
import ./views/toolbar { Toolbar }

const config = site.Config { base: "./" }

var opening = address.assignment(Assignment { chart: 1, exercise: :heading, level: :crew })
var paper = Paper(@opening.chart)
var current = Work(@paper, @opening)

// Work on other problems is kept, so that looking at another tab loses nothing.
var shelved = Map<Assignment, Work>()

var shows_readouts = true
var listener = shortcuts.Listener()

const commands = Command.all.map(it => shortcuts.Command { id: it, label: it.label, keys: it.keys })

fn press_key(event: KeyEvent) {
  if @listener.press(event, commands) is some(command) and @current.can(command) {
    @current.run(command)
  }
}

fn open(assignment: Assignment) {
  @shelved[@current.assignment] = @current
  if assignment.chart != @paper.printed.number { @paper = Paper(assignment.chart) }
  @current = @shelved.swap_remove(assignment) else Work(@paper, assignment)
  address.show(assignment)
}

view Page() {
  <div class="app" on.keydown={press_key(event)}>
    <Masthead assignment={@current.assignment} on.choose={open(value)}></Masthead>
    <main class="table">
      <ChartTable
        key={@current.assignment}
        printed={@paper.printed}
        current={edit @current}
        shows_readouts={@shows_readouts}
      />
      <Toolbar current={edit @current} shows_readouts={edit @shows_readouts}/>
    </main>
    <Notebook/>
    <tooltips.Tooltips/>
  </div>
}

view Notebook() {
  <aside class="notebook">
    <tabs.Tabs
      id="exercises"
      aria-label="Exercises"
      items={Exercise.all}
      selected={@current.assignment.exercise}
      on.select={open(Assignment { ..@current.assignment, exercise: value })}
    >
      view label(exercise) { {exercise.label} }
    </tabs.Tabs>
    <tabs.Panel id="exercises">
      <div class="stack" key={@current.assignment}>
        <h2>{@current.assignment.exercise.title}</h2>
        <Briefing posed={@current.posed}/>
        <Method posed={@current.posed}/>
      </div>
    </tabs.Panel>
  </aside>
}
