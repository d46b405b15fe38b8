// The problem that was last open in this browser, which is where the next visit starts.
import storage
import ./rules/syllabus { Assignment }

live slot = storage.slot("bookmark", Assignment { chart: 1, exercise: :heading, level: :crew })

pub live last_opened = @slot.value

pub fn note_opened(assignment: Assignment) { @slot.set(assignment) }
