// What Undo and Redo give back. These rules compare one call with the next.
part of work

// Undo straight after Add or Remove gives back the route and every figure, and leaves the marks.
pub proof fn undo_takes_back_add(before: Work) {
  claim if after_adding(before) returns added { is_brought_back(before, added, :undo) }
}

pub proof fn undo_takes_back_remove(before: Work, index: Int) {
  claim if after_removing(before, index) returns removed { is_brought_back(before, removed, :undo) }
}

// Redo straight after Undo loses nothing, whatever was typed or dragged before that Undo.
pub proof fn redo_takes_back_undo(before: Work) {
  claim if before.can(:undo) and after(before, :undo) returns undone {
    is_brought_back(before, undone, :redo)
  }
}

spec fn is_brought_back(before: Work, changed: Work, command: Command) -> Bool {
  (changed.debrief is not none or changed.can(command))
    and if after(changed, command) returns back { identical(back.plot(), before.plot()) }
}

// A claim can't edit a value, so it takes each step through one of these.
fn after_adding(take current: Work) -> Work {
  current.add_waypoint()
  current
}

fn after_removing(take current: Work, index: Int) -> Work {
  current.remove_waypoint(index)
  current
}

fn after(take current: Work, command: Command) -> Work {
  current.run(command)
  current
}
