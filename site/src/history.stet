// Undo and Redo. Only this file records a step.
import extra/undo { History }
import ./names { Visit }
import ./open_moment
import ./work { Source, Work }

var steps = History<Visit>.new(100)

// Where the last step led. Its work is brought up to date as it's left, since a note, Keep it and
// another tab all change that without a step.
var here = Visit { work: open_moment.current }

// The moments that have had a step of their own since they were last forgotten.
var stepped = Set<Source>()

pub live can_undo = @steps.can_undo()
pub live can_redo = @steps.can_redo()

// Adds a step for a change that has been made.
pub fn record(before: Work, after: Visit) {
  @steps.record(Visit { ..@here, work: before })
  @here = after
  if after.work.source == before.source { @stepped.add(before.source) }
}

// A step that's refused is put back, so that it can be tried again.
pub fn undo() {
  @here.work = open_moment.current
  left = Work { ..@here.work, title: names.after_undo(@here) }
  if @steps.undo(edit @here) and not revisit(@here, left) { @steps.redo(edit @here) }
}

pub fn redo() {
  left = open_moment.current
  @here.work = left
  if @steps.redo(edit @here) and not revisit(@here, left) { @steps.undo(edit @here) }
}

// Notes stay as they were last typed, and another moment opens with its latest work. Returns false
// if the page has to stay where it is.
fn revisit(visit: Visit, left: Work) -> Bool {
  latest = open_moment.latest_on(visit.work.source) else visit.work
  next = if latest.source == open_moment.source {
    Work { ..visit.work, notes: latest.notes }
  } else {
    Work { ..latest, title: names.on_return(visit, latest) }
  }

  open_moment.go_to(next, left)
}

pub fn clear() { @steps.clear() }

pub fn mark_forgotten(moment: Source) { _ = @stepped.swap_remove(moment) }

pub fn has_step_since_forgotten(moment: Source) -> Bool { @stepped.has(moment) }
