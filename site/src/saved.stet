// What's kept in the browser from one visit to the next.
import page
import storage
import ./rules/logbook { Entry }
import ./rules/marking { Debrief }
import ./rules/syllabus { Assignment, Exercise }
import ./words/report

live log = storage.records<Entry>("logbook")
live bookmark = storage.slot("bookmark", Assignment { chart: 1, exercise: :heading, level: :crew })

pub live entries = @log.all.values()
pub live last_opened = @bookmark.value

pub fn note_opened(assignment: Assignment) { @bookmark.set(assignment) }

pub fn note_sailed(assignment: Assignment, debrief: Debrief) {
  entry = Entry {
    sailed_at: Clock.now(),
    assignment,
    has_passed: debrief.verdict is :passed,
    headline: report.headline(debrief.verdict),
    slips: debrief.mistakes.map(it => it.slip),
  }

  @log.set(page.uuid(), entry)
}

pub fn has_passed(assignment: Assignment) -> Bool {
  @entries.any(it => it.assignment == assignment and it.has_passed)
}

pub fn is_new_to(exercise: Exercise) -> Bool {
  not @entries.any(it => it.assignment.exercise == exercise and it.has_passed)
}
