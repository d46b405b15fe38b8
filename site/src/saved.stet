// What's kept in the browser from one visit to the next.
import page
import storage
import ./desk/work { Work }
import ./rules/logbook { Entry }
import ./rules/syllabus { Assignment, Exercise }

live log = storage.records<Entry>("logbook")
live bookmark = storage.slot("bookmark", Assignment { chart: 1, exercise: :heading, level: :crew })

pub live entries = @log.all.values()
pub live last_opened = @bookmark.value

pub fn note_opened(assignment: Assignment) { @bookmark.set(assignment) }

pub fn note_sailed(sailed: Work) {
  claim before write(entry) { sailed.is_recorded_by(entry) }
  claim write.calls.size == if sailed.debrief is none { 0 } else { 1 }

  if sailed.log_entry(Clock.now()) is some(entry) { write(entry) }
}

// The claims only see what goes through here, so nothing else should change `log`.
fn write(entry: Entry) { @log.set(page.uuid(), entry) }

pub fn has_passed(assignment: Assignment) -> Bool { logbook.has_passed(@entries, assignment) }

pub fn is_new_to(exercise: Exercise) -> Bool {
  not @entries.any(it => it.assignment.exercise == exercise and it.has_passed)
}
