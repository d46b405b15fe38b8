// The record of every answer that's been sailed, and what it adds up to.
import json { Json }
import ./slip { Slip }
import ./syllabus { Assignment, Exercise }

pub type Entry {
  pub readonly sailed_at: Moment,
  pub readonly assignment: Assignment,
  pub readonly has_passed: Bool,
  pub readonly headline: Text,
  pub readonly slips: List<Slip>,
}

pub Entry is Json

// This is the one way for other modules to make an entry, and app.stet limits who may call it.
pub fn Entry.new(
  sailed_at: Moment,
  assignment: Assignment,
  has_passed: Bool,
  headline: Str,
  slips: [Slip],
) -> Entry {
  Entry { sailed_at, assignment, has_passed, headline, slips }
}

// How far the browser has got with reading the stored entries.
pub type Retrieval = pending | refused | finished(unreadable: Size)

// These count problems, and not tries, so sailing the same answer again changes nothing.
pub data Tally { tried: Int, passed: Int, passed_first_time: Int }
pub data Habit { key made: Slip, problems: Int }

// Whether this very problem has been passed, which earns a tick on its tab.
pub fn has_passed(entries: [Entry], assignment: Assignment) -> Bool {
  claim result == any entry in entries {
    logged = entry.assignment
    entry.has_passed
      and (logged.chart, logged.exercise, logged.level)
        == (assignment.chart, assignment.exercise, assignment.level)
  }

  entries.any(it => it.assignment == assignment and it.has_passed)
}

// Whether this kind of exercise has yet to be passed, on any chart and at any level.
pub fn is_new_to(entries: [Entry], exercise: Exercise) -> Bool {
  not entries.any(it => it.assignment.exercise == exercise and it.has_passed)
}

pub fn tally(entries: [Entry]) -> Tally {
  var first_tries = Map<Assignment, Bool>()
  for entry in entries.sorted_by(it => it.sailed_at) {
    if not first_tries.has(entry.assignment) { first_tries[entry.assignment] = entry.has_passed }
  }

  Tally {
    tried: first_tries.size,
    passed: count_problems(entries.filter(it => it.has_passed)),
    passed_first_time: first_tries.count((_, has_passed) => has_passed),
  }
}

// The slips that have fitted the answers to more than one problem, with the commonest first.
pub fn habits(entries: [Entry]) -> List<Habit> {
  counted = Slip.all.map(made => Habit {
    made,
    problems: count_problems(entries.filter(it => it.slips.has(made))),
  })

  counted.filter(it => it.problems > 1).sorted_by(it => -it.problems)
}

fn count_problems(entries: [Entry]) -> Int { Set.of(entries.map(it => it.assignment)).size }
