// Every way to change the analyst's work. Each goes through `perform`, which first takes in what
// other tabs have saved.
import format { Flat }
import storage
import ./forgetting { Forgotten }
import ./history
import ./invent
import ./limits { Limits }
import ./names { NameField, Visit }
import ./notices
import ./open_moment
import ./saving
import ./shown
import ./study { Study, toggled }
import ./version { Version }
import ./work { Source, Work }

live open_watch = storage.watch(saving.open_key, on.outside_change: catch_up())
live shelf_watch = storage.watch(saving.shelf_key, on.outside_change: catch_up())

pub fn flip(chain: Size) { accept_only(toggled(shown.accepted, chain)) }

pub fn accept_only(chains: [Size]) { decide(Work { ..shown.current, accepted: chains.list() }) }

pub fn accept_best() {
  accept_only(shown.best)
  if shown.best.is_empty() { notices.say_all_old_is_best() }
}

pub fn set_limits(next: Limits) { decide(Work { ..shown.current, limits: Flat(next) }) }

pub fn toggle_example(chain: Size) {
  decide(Work { ..shown.current, examples: toggled(shown.examples, chain) })
}

fn decide(next: Work) {
  if next != shown.current { perform(:decide(next)) }
}

pub fn write_note(chain: Size, note: Text) {
  var next = copy shown.current
  next.notes[chain] = note
  perform(:write_note(next))
}

pub fn open(moment: Work) { perform(:open(moment)) }

// Returns false if the page has had to stay where it was.
pub fn load(study: Study, field: NameField) -> Bool {
  perform(:load(study, field))
  shown.source == Source.of(study)
}

pub fn undo() { perform(:undo) }
pub fn redo() { perform(:redo) }
pub fn forget(moment: Work) { perform(:forget(moment)) }
pub fn keep(forgotten: Forgotten) { perform(:keep(forgotten)) }

type Change =
  | decide(Work)
  | write_note(Work)
  | open(Work)
  | load(Study, NameField)
  | undo
  | redo
  | forget(Work)
  | keep(Forgotten)

fn perform(change: Change) {
  // A decision or a note is made on what she saw, even if another tab has saved since.
  seen = open_moment.version
  catch_up()
  match change {
    :decide(work) => {
      open_moment.set(Version { ..seen, work })
      history.record(seen.work, Visit { work })
    }

    // Typing isn't a step for Undo, since the field has an undo of its own.
    :write_note(work) => open_moment.set(Version { ..seen, work })

    // A moment that has been open before keeps its work and its name.
    :open(fresh) => enter(Visit { work: open_moment.latest_on(fresh.source) else fresh })
    :load(study, field) => {
      known = open_moment.latest_on(Source.of(study)) else invent.sample_of(study)
      enter(names.loaded(study, known, field))
    }
    :undo => history.undo()
    :redo => history.redo()
    :forget(listed) => forgetting.drop(listed)
    :keep(forgotten) => forgetting.bring_back(forgotten)
  }
}

// Opens a moment, renames one, or both, as one step of Undo.
fn enter(next: Visit) {
  left = shown.current
  if next.work == left or not open_moment.go_to(next.work, left) { return }
  history.record(left, next)
  if next.work.source != left.source { notices.say_opened(next.work.title, left.title) }
}

// A tab hears of another's save a moment late, so a change can't count on the watches for this.
fn catch_up() {
  // Undo mustn't erase what another tab has done.
  if open_moment.follow_other_tabs() { history.clear() }
}
