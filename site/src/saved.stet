// What's kept in the browser from one visit to the next.
import json
import storage
import ./desk/work { Plot, Work }
import ./kept_pages
import ./ledger
import ./rules/logbook
import ./rules/syllabus { Assignment, Exercise }

live bookmark = storage.slot("bookmark", Assignment { chart: 1, exercise: :heading, level: :crew })

pub live last_opened = @bookmark.value

pub fn note_opened(assignment: Assignment) { @bookmark.set(assignment) }

// Each tab keeps its own plots, until it's closed.
fn plot_key(of: Assignment) -> Text { "plot/{of.chart}/{of.exercise.name}/{of.level.name}" }

fn stored_plot(of: Assignment) -> Text? { Storage.get(:session, plot_key(of)) }

// What was stored for each problem when this page last had its plot open.
var last_seen = Map<Assignment, Text?>()

// If the browser has no room, the plot is still there until the page is reloaded.
pub fn note_plotted(plotted: Work) {
  _ = Storage.set(:session, plot_key(plotted.assignment), json.encode(plotted.plot()))
  stored = stored_plot(plotted.assignment)
  if @last_seen.get(plotted.assignment) is some(earlier) and earlier != stored {
    kept_pages.drop_all()
  }

  @last_seen[plotted.assignment] = stored
}

// Whether another page in this tab's history has stored later work on the problem.
pub fn has_later_plot(of: Assignment) -> Bool { @last_seen.get(of) != some(stored_plot(of)) }

// Gives fresh work whatever was plotted on its problem before a reload, or on another page.
pub fn resumed(take fresh: Work) -> Work {
  text = stored_plot(fresh.assignment) else return fresh
  if json.try_decode<Plot>(text) is some(earlier) { fresh.resume(earlier) }
  fresh
}

pub fn note_sailed(sailed: Work) {
  claim before ledger.write(entry) { sailed.is_recorded_by(entry) }
  claim ledger.write.calls.size == if sailed.debrief is none { 0 } else { 1 }

  if sailed.log_entry(Clock.now()) is some(entry) { ledger.write(entry) }
}

pub fn has_passed(assignment: Assignment) -> Bool { logbook.has_passed(ledger.entries, assignment) }

pub fn is_new_to(exercise: Exercise) -> Bool {
  not ledger.entries.any(it => it.assignment.exercise == exercise and it.has_passed)
}
