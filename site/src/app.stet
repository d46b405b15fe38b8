// The page's state, and how its parts are laid out.
import icons { Icon }
import site
import widgets/shortcuts
import widgets/tabs
import widgets/tooltips
import ./address
import ./desk/draft { Draft }
import ./desk/work { Command, Work }
import ./ledger
import ./rules/logbook { Entry }
import ./rules/syllabus { Assignment, Exercise }
import ./saved
import ./views/answer_form { AnswerForm }
import ./views/booklet { Booklet }
import ./views/briefing_card { Briefing, BriefingAgain, Method }
import ./views/chart_table { ChartTable }
import ./views/debrief_card { DebriefCard }
import ./views/help_page { HelpPage }
import ./views/logbook_page { LogbookPage }
import ./views/masthead { Masthead }
import ./views/model_answer { WorkedSums }
import ./views/playback
import ./views/toolbar { Toolbar }

const config = site.Config { base: "./" }

// Every entry that's added to the logbook is the record of a debrief, and only sailing adds one.
claim never uses ledger.write except [saved.note_sailed]
claim never uses saved.note_sailed except [sail_and_log]

// Nor is any answer sailed without being logged.
claim never uses Work.sail except [sail_and_log]

// Code that went round `ledger.write` couldn't make up an entry either.
claim never uses Entry.new except [Work.log_entry]

// Undo finds a waypoint by its index, so each one that's added or removed has to be a step.
claim never uses Draft.add_waypoint except [Work.add_waypoint, Draft.new]
claim never uses Draft.remove_waypoint except [Work.remove_waypoint]
claim never uses Draft.restore_waypoint except [Work.run]

type Reading = logbook | help

var current = saved.resumed(Work(address.assignment(saved.last_opened)))

// Work on other problems is kept, so that looking at another tab loses nothing.
var shelved = Map<Assignment, Work>()

var shows_readouts = true
var reading: Reading? = none
var listener = shortcuts.Listener()

const commands = Command.all.map(it => shortcuts.Command { id: it, label: it.label, keys: it.keys })

fn press_key(event: KeyEvent) {
  if @listener.press(event, commands) is some(command) and @current.can(command) {
    @current.run(command)
  }
}

fn open(assignment: Assignment) {
  @shelved[@current.assignment] = @current
  @current = @shelved.swap_remove(assignment) else saved.resumed(@current.another(assignment))
  playback.skip_to_end()
}

task keep_place {
  restart on @current.assignment

  address.show(@current.assignment)
  saved.note_opened(@current.assignment)
}

task keep_plot {
  restart on @current.assignment, @current.plot()

  saved.note_plotted(@current)
}

// The browser may keep this page while its tab is on another, and show it again at Back or Forward.
// Work that's been overtaken is replaced whole, since its Undo would bring back an older plot.
task catch_up {
  loop {
    await Window.wait_for(["pageshow"])
    @shelved.retain((assignment, _) => not saved.has_later_plot(assignment))
    if saved.has_later_plot(@current.assignment) {
      @current = saved.resumed(@current.another(@current.assignment))
    }
  }
}

fn sail_and_log() {
  claim saved.note_sailed.calls.size == if succeeds { 1 } else { 0 }

  @current.sail()
  saved.note_sailed(@current)
}

fn sail() {
  // The form shows the complaint.
  sail_and_log() catch _ { return }
  playback.begin()

  // On a phone, the form is below the chart.
  Window.scroll_into_view("table")
}

fn return_to_plot() {
  @current.return_to_plot()
  Window.focus("sail")
}

view Page() {
  <div class="app" on.keydown={press_key(event)}>
    <Masthead assignment={@current.assignment} on.choose={open(value)}>
      <button class="ghost" aria-label="Logbook" on.click={@reading = :logbook}>
        <Icon name={icons.book_open}/><span class="wide-only">"Logbook"</span>
      </button>
      <button class="ghost" aria-label="Help" on.click={@reading = :help}>
        <Icon name={icons.life_buoy}/><span class="wide-only">"Help"</span>
      </button>
    </Masthead>
    <main class="table" id="table">
      // A new key ends any drag, and shows the whole chart again.
      <ChartTable
        key={(@current.assignment, @current.debrief is none)}
        current={edit @current}
        shows_readouts={@shows_readouts}
      />
      if @current.debrief is some(debrief) {
        <playback.Controls minutes={debrief.minutes_afloat()}/>
      } else {
        <Toolbar current={edit @current} shows_readouts={edit @shows_readouts}/>
      }
    </main>
    <Notebook/>
    <OpenBooklet/>
    <tooltips.Tooltips/>
  </div>
}

view Notebook() {
  <aside class="notebook">
    <tabs.Tabs
      id="exercises"
      aria-label="Exercises"
      items={Exercise.all}
      selected={@current.assignment.exercise}
      on.select={open(Assignment { ..@current.assignment, exercise: value })}
    >
      view label(exercise) {
        {exercise.label}
        if saved.has_passed(Assignment { ..@current.assignment, exercise }) {
          <span class="tick success" role="img" aria-label="passed">
            <Icon name={icons.check}/>
          </span>
        }
      }
    </tabs.Tabs>
    <tabs.Panel id="exercises">
      <div class="stack" key={@current.assignment}>
        <h2>{@current.assignment.exercise.title}</h2>
        if @current.debrief is some(debrief) {
          <DebriefCard
            posed={@current.posed}
            debrief={debrief}
            on.retry={return_to_plot()}
            on.next={open(@current.assignment.next())}
          />
          <BriefingAgain posed={@current.posed}/>
          <label>
            <input type="checkbox" role="switch" checked={edit @current.shows_working}/>
            "Show the working"
          </label>
          if @current.shows_working {
            <WorkedSums posed={@current.posed} right_answer={debrief.right_answer}/>
          }
        } else {
          <Briefing posed={@current.posed}/>
          <AnswerForm current={edit @current} on.sail={sail()}/>
          <Method posed={@current.posed} is_new={saved.is_new_to(@current.assignment.exercise)}/>
        }
      </div>
    </tabs.Panel>
  </aside>
}

view OpenBooklet() {
  shown = @reading else return

  match shown {
    :logbook => <Booklet title="Your logbook" on.close={@reading = none}>
      <LogbookPage
        entries={ledger.entries}
        retrieval={ledger.retrieval}
        on.choose={
          open(value)
          @reading = none
        }
      />
    </Booklet>
    :help => <Booklet title="At the chart table" on.close={@reading = none}>
      <HelpPage commands={commands}/>
    </Booklet>
  }
}
