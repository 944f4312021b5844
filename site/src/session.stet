// Every way to change the analyst's work.
import format { Flat }
import storage
import extra/undo { History }
import widgets/toasts
import ./invent
import ./keep_it
import ./limits { Limits }
import ./names { NameField, Visit }
import ./notices
import ./open_moment
import ./saving
import ./shown
import ./study { Study, toggled }
import ./version { Version }
import ./work { Source, Work }

var history = History<Visit>.new(100)

// The moments that have had a step of Undo since they were last forgotten.
var stepped = Set<Source>()

live open_watch = storage.watch(saving.open_key, on.outside_change: catch_up())
live shelf_watch = storage.watch(saving.shelf_key, on.outside_change: catch_up())

// Where the last step led. Its work is brought up to date as it's left, since a note, Keep it and
// another tab all change that without a step.
var here = Visit { work: shown.current }

pub live can_undo = @history.can_undo()
pub live can_redo = @history.can_redo()

pub fn flip(chain: Size) { accept_only(toggled(shown.accepted, chain)) }

pub fn accept_only(chains: [Size]) {
  commit(Visit { work: Work { ..shown.current, accepted: chains.list() } })
}

pub fn accept_best() {
  accept_only(shown.best)
  if shown.best.is_empty() { notices.say_all_old_is_best() }
}

pub fn set_limits(next: Limits) {
  commit(Visit { work: Work { ..shown.current, limits: Flat(next) } })
}

pub fn toggle_example(chain: Size) {
  commit(Visit { work: Work { ..shown.current, examples: toggled(shown.examples, chain) } })
}

// Typing isn't a step for Undo, since the field has an undo of its own.
pub fn write_note(chain: Size, note: Text) {
  var next = copy shown.current
  next.notes[chain] = note
  change_to(next)
}

// A moment that has been open before keeps its work and its name.
pub fn open(fresh: Work) {
  catch_up()
  _ = enter(Visit { work: open_moment.latest_on(fresh.source) else fresh })
}

// Returns false if the page has to stay where it is.
pub fn load(study: Study, field: NameField) -> Bool {
  catch_up()
  enter(
    names.loaded(study, open_moment.latest_on(Source.of(study)) else invent.sample_of(study), field)
  )
}

fn enter(next: Visit) -> Bool {
  left = shown.current
  if not commit(next) { return false }
  if next.work.source != left.source { notices.say_opened(next.work.title, left.title) }

  true
}

pub action forget(work: Work) {
  overlap if running

  catch_up()
  forgotten = saving.kept.latest(work.source) else return
  if not saving.erase(work.source) {
    toasts.show("This browser wouldn’t forget {work.title}.", kind: :error)
    return
  }

  _ = @stepped.swap_remove(work.source)
  open_moment.retry_if_unsaved()
  var offer = "Forgot {work.title}."
  while await toasts.show_with_button(offer, "Keep it") {
    if bring_back(forgotten) { return }
    offer = "There’s no room to keep {work.title}. Forget another moment first."
  }
}

// Returns false if there's no room.
fn bring_back(forgotten: Work) -> Bool {
  catch_up()
  since = open_moment.latest_on(forgotten.source) else forgotten
  work = keep_it.restored(forgotten, since) else {
    why = "You’ve done new work on {since.title} since, so the earlier work can’t come back."
    toasts.show(why, kind: :warning, duration: 20s)
    return true
  }

  // Undo or Redo of those steps would erase what comes back.
  if @stepped.has(work.source) { @history.clear() }
  if work.source != shown.source { return saving.write_to_shelf(Version { work, base: since }) }
  change_to(work)
  true
}

pub fn undo() {
  catch_up()
  @here.work = shown.current
  left = Work { ..shown.current, title: names.after_undo(@here) }
  if @history.undo(edit @here) and not revisit(@here, left) { @history.redo(edit @here) }
}

pub fn redo() {
  catch_up()
  @here.work = shown.current
  if @history.redo(edit @here) and not revisit(@here, shown.current) { @history.undo(edit @here) }
}

// Notes stay as they were last typed, and another moment opens with its latest work.
fn revisit(visit: Visit, left: Work) -> Bool {
  latest = open_moment.latest_on(visit.work.source) else visit.work
  next = if latest.source == shown.source {
    Work { ..visit.work, notes: latest.notes }
  } else {
    Work { ..latest, title: names.on_return(visit, latest) }
  }

  open_moment.go_to(next, left)
}

fn commit(next: Visit) -> ignorable Bool {
  before = shown.current
  if next.work == before { return true }
  if next.work.source == before.source {
    change_to(next.work)
  } else if not open_moment.go_to(next.work, before) {
    return false
  }

  @history.record(Visit { ..@here, work: before })
  @here = next
  if next.work.source == before.source { @stepped.add(before.source) }
  true
}

// Takes in what other tabs have saved. Every save begins with this, since a tab may not have heard.
fn catch_up() {
  // Undo mustn't erase what another tab has done.
  if open_moment.follow_other_tabs() { @history.clear() }
}

// `next` is a new version of the open moment.
fn change_to(next: Work) {
  base = open_moment.version.base
  catch_up()
  open_moment.set(Version { work: next, base })
}
