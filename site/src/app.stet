// The page's state, and how its parts are laid out.
import icons { Icon }
import site
import widgets/shortcuts
import widgets/tabs
import widgets/tooltips
import ./address
import ./bookmark
import ./desk/draft { Draft }
import ./desk/work { Command, Work }
import ./ledger
import ./plots
import ./rules/logbook { Entry }
import ./rules/syllabus { Assignment, Exercise }
import ./views/answer_form { AnswerForm }
import ./views/booklet { Booklet }
import ./views/briefing_card { Briefing, BriefingAgain, Method }
import ./views/chart_table { ChartTable }
import ./views/debrief_card { DebriefCard }
import ./views/help_page { HelpPage }
import ./views/logbook_page { LogbookPage }
import ./views/masthead { Masthead }
import ./views/model_answer { WorkedSums }
import ./views/playback
import ./views/toolbar { Toolbar }

const config = site.Config { base: "./" }

// Every entry that's added to the logbook is the record of a debrief, and only sailing adds one.
claim never uses ledger.write except [note_sailed]
claim never uses note_sailed except [sail_and_log]

// Nor is any answer sailed without being logged.
claim never uses Work.sail except [sail_and_log]

// Code that went round `ledger.write` couldn't make up an entry either.
claim never uses Entry.new except [Work.log_entry]

// Undo finds a waypoint by its index, so each one that's added or removed has to be a step.
claim never uses Draft.add_waypoint except [Work.add_waypoint, Draft.new]
claim never uses Draft.remove_waypoint except [Work.remove_waypoint]
claim never uses Draft.restore_waypoint except [Work.run]

type Reading = logbook | help

var current = plots.resumed(Work(address.assignment(bookmark.last_opened)))

var shows_readouts = true
var reading: Reading? = none
var listener = shortcuts.Listener()

const commands = Command.all.map(it => shortcuts.Command { id: it, label: it.label, keys: it.keys })

fn press_key(event: KeyEvent) {
  if @listener.press(event, commands) is some(command) and @current.can(command) {
    @current.run(command)
  }
}

fn open(assignment: Assignment) {
  @current = plots.turn_to(assignment, @current)
  playback.skip_to_end()
}

task keep_place {
  restart on @current.assignment

  address.show(@current.assignment)
  bookmark.note_opened(@current.assignment)
}

// plots.stet says how these two tasks keep work through a reload, Back and Forward.
task store_plot {
  restart on @current.assignment, @current.plot()

  plots.store(@current)
}

task catch_up {
  loop {
    await Window.wait_for(["pageshow"])
    if plots.catch_up(@current) is some(later) { @current = later }
  }
}

fn sail_and_log() {
  claim note_sailed.calls.size == if succeeds { 1 } else { 0 }

  @current.sail()
  note_sailed(@current)
}

fn note_sailed(sailed: Work) {
  claim before ledger.write(entry) { sailed.is_recorded_by(entry) }
  claim ledger.write.calls.size == if sailed.debrief is none { 0 } else { 1 }

  if sailed.log_entry(Clock.now()) is some(entry) { ledger.write(entry) }
}

fn sail() {
  // The form shows the complaint.
  sail_and_log() catch _ { return }
  playback.begin()

  // On a phone, the form is below the chart.
  Window.scroll_into_view("table")
}

fn return_to_plot() {
  @current.return_to_plot()
  Window.focus("sail")
}

view Page() {
  <div class="app" on.keydown={press_key(event)}>
    <Masthead assignment={@current.assignment} on.choose={open(value)}>
      <button class="ghost" aria-label="Logbook" on.click={@reading = :logbook}>
        <Icon name={icons.book_open}/><span class="wide-only">"Logbook"</span>
      </button>
      <button class="ghost" aria-label="Help" on.click={@reading = :help}>
        <Icon name={icons.life_buoy}/><span class="wide-only">"Help"</span>
      </button>
    </Masthead>
    <main class="table" id="table">
      // A new key ends any drag, and shows the whole chart again.
      <ChartTable
        key={(@current.assignment, @current.debrief is none)}
        current={edit @current}
        shows_readouts={@shows_readouts}
      />
      if @current.debrief is some(debrief) {
        <playback.Controls minutes={debrief.minutes_afloat()}/>
      } else {
        <Toolbar current={edit @current} shows_readouts={edit @shows_readouts}/>
      }
    </main>
    <Notebook/>
    <OpenBooklet/>
    <tooltips.Tooltips/>
  </div>
}

view Notebook() {
  <aside class="notebook">
    <tabs.Tabs
      id="exercises"
      aria-label="Exercises"
      items={Exercise.all}
      selected={@current.assignment.exercise}
      on.select={open(Assignment { ..@current.assignment, exercise: value })}
    >
      view label(exercise) {
        {exercise.label}
        if logbook.has_passed(ledger.entries, Assignment { ..@current.assignment, exercise }) {
          <span class="tick success" role="img" aria-label="passed">
            <Icon name={icons.check}/>
          </span>
        }
      }
    </tabs.Tabs>
    <tabs.Panel id="exercises">
      <div class="stack" key={@current.assignment}>
        <h2>{@current.assignment.exercise.title}</h2>
        if @current.debrief is some(debrief) {
          <DebriefCard
            posed={@current.posed}
            debrief={debrief}
            on.retry={return_to_plot()}
            on.next={open(@current.assignment.next())}
          />
          <BriefingAgain posed={@current.posed}/>
          <label>
            <input type="checkbox" role="switch" checked={edit @current.shows_working}/>
            "Show the working"
          </label>
          if @current.shows_working {
            <WorkedSums posed={@current.posed} right_answer={debrief.right_answer}/>
          }
        } else {
          <Briefing posed={@current.posed}/>
          <AnswerForm current={edit @current} on.sail={sail()}/>
          <Method
            posed={@current.posed}
            is_new={logbook.is_new_to(ledger.entries, @current.assignment.exercise)}
          />
        }
      </div>
    </tabs.Panel>
  </aside>
}

view OpenBooklet() {
  shown = @reading else return

  match shown {
    :logbook => <Booklet title="Your logbook" on.close={@reading = none}>
      <LogbookPage
        entries={ledger.entries}
        retrieval={ledger.retrieval}
        on.choose={
          open(value)
          @reading = none
        }
      />
    </Booklet>
    :help => <Booklet title="At the chart table" on.close={@reading = none}>
      <HelpPage commands={commands}/>
    </Booklet>
  }
}
