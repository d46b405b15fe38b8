// The page's state, and how its parts are laid out.
import site
import widgets/tabs
import ./address
import ./desk/work { Work }
import ./rules/setter { Paper }
import ./rules/syllabus { Assignment, Exercise }
import ./views/briefing_card { Briefing, Method }
import ./views/chart_table { ChartTable }
import ./views/masthead { Masthead }

const config = site.Config { base: "./" }

var opening = address.assignment(Assignment { chart: 1, exercise: :heading, level: :crew })
var paper = Paper(@opening.chart)
var current = Work(@paper, @opening)

// Work on other problems is kept, so that looking at another tab loses nothing.
var shelved = Map<Assignment, Work>()

fn open(assignment: Assignment) {
  @shelved[@current.assignment] = @current
  if assignment.chart != @paper.printed.number { @paper = Paper(assignment.chart) }
  @current = @shelved.swap_remove(assignment) else Work(@paper, assignment)
  address.show(assignment)
}

view Page() {
  <div class="app">
    <Masthead assignment={@current.assignment} on.choose={open(value)}></Masthead>
    <main class="table">
      <ChartTable key={@current.assignment} printed={@paper.printed} work={edit @current}/>
    </main>
    <Notebook/>
  </div>
}

view Notebook() {
  <aside class="notebook">
    <tabs.Tabs
      id="exercises"
      aria-label="Exercises"
      items={Exercise.all}
      selected={@current.assignment.exercise}
      on.select={open(Assignment { ..@current.assignment, exercise: value })}
    >
      view label(exercise) { {exercise.label} }
    </tabs.Tabs>
    <tabs.Panel id="exercises">
      <div class="stack" key={@current.assignment}>
        <h2>{@current.assignment.exercise.title}</h2>
        <Briefing posed={@current.posed}/>
        <Method posed={@current.posed}/>
      </div>
    </tabs.Panel>
  </aside>
}
