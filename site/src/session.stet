// The page's state, and every way to change it.
import format { Flat }
import storage
import extra/undo { History }
import widgets/toasts
import ./best { best_blend }
import ./breaches
import ./invent
import ./invent
import ./keep_it
import ./lessons
import ./limits { Limits }
import ./names { NameField, Visit }
import ./saving
import ./scores { Scores }
import ./study { Study, toggled }
import ./version { Version }
import ./work { Source, Work }

var history = History<Visit>.new(100)

var chosen: Size? = none

// The moments that have had a step of Undo since they were last forgotten.
var stepped = Set<Source>()

// What this tab shows, for as long as a reload would show something else.
var unsaved: Version? = none

live open_watch = storage.watch(saving.open_key, on.outside_change: catch_up())
live shelf_watch = storage.watch(saving.shelf_key, on.outside_change: catch_up())

live first_moment = invent.sample(:morning)

// What a reload would show.
live saved = saving.kept.open else saving.kept.latest(@first_moment.source) else @first_moment
live version = @unsaved else Version.of(@saved)

pub live current = @version.work
pub live title = @current.title
pub live source = @current.source
pub live study = @source.kept_study()
pub live accepted = @current.accepted
pub live examples = @current.examples
pub live notes = @current.notes
pub live limits = @current.limits.value
pub live suggestions = lessons.suggestions(@study)
pub live headings = lessons.headings(@study)
pub live scores = Scores.of(@study, @accepted)
pub live limits_warning = breaches.limits_warning(@study, @accepted, @limits)
pub live best = best_blend(@study, @limits)
pub live earlier_work = saving.kept.others(@source)
pub live is_unsaved = @unsaved is not none
pub live can_undo = @history.can_undo()
pub live can_redo = @history.can_redo()

// Where the last step led. Its work is brought up to date as it's left, since a note, Keep it and
// another tab all change that without a step.
var here = Visit { work: @current }

// The counts of accepted chains and the presets' buttons rely on this.
tested claim @current.is_about(@study)

// Another tab may load a moment with fewer chains.
pub live selected = if @chosen is some(chain) and @study.chains().has(chain) {
  @chosen
} else {
  none
}

pub fn select(chain: Size?) { @chosen = chain }

// Steps through the chains by letter, and goes round at either end.
pub fn select_neighbor(step: Int) {
  count = @study.chains().size
  if count == 0 { return }
  start: Int = @selected.map(chain => Int(chain)) else (if step > 0 { -1 } else { 0 })
  @chosen = Size((start + step).floor_mod(count))
}

pub fn flip(chain: Size) { accept_only(toggled(@accepted, chain)) }

pub fn accept_only(chains: [Size]) {
  commit(Visit { work: Work { ..@current, accepted: chains.list() } })
}

pub fn accept_best() {
  accept_only(@best)
  if @best.is_empty() { toasts.show("Nothing beats All old.") }
}

pub fn set_limits(next: Limits) {
  commit(Visit { work: Work { ..@current, limits: Flat(next) } })
}

pub fn toggle_example(chain: Size) {
  commit(Visit { work: Work { ..@current, examples: toggled(@examples, chain) } })
}

// Typing isn't a step for Undo, since the field has an undo of its own.
pub fn write_note(chain: Size, note: Text) {
  var next = copy @current
  next.notes[chain] = note
  change_to(next)
}

// A moment that has been open before keeps its work and its name.
pub fn open(fresh: Work) {
  catch_up()
  _ = enter(Visit { work: latest_on(fresh.source) else fresh })
}

// Returns false if the page has to stay where it is.
pub fn load(study: Study, field: NameField) -> Bool {
  catch_up()
  enter(names.loaded(study, latest_on(Source.of(study)) else invent.sample_of(study), field))
}

fn enter(next: Visit) -> Bool {
  left = @current
  if not commit(next) { return false }
  if next.work.source != left.source {
    toasts.show("Opened {next.work.title}. Undo can bring back {left.title}.")
  }

  true
}

pub action forget(work: Work) {
  overlap if running

  catch_up()
  forgotten = saving.kept.latest(work.source) else return
  if not saving.write(saving.kept.forgetting(work.source)) {
    toasts.show("This browser wouldn’t forget {work.title}.", kind: :error)
    return
  }

  _ = @stepped.swap_remove(work.source)
  retry_save()
  var offer = "Forgot {work.title}."
  while await toasts.show_with_button(offer, "Keep it") {
    if bring_back(forgotten) { return }
    offer = "There’s no room to keep {work.title}. Forget another moment first."
  }
}

// Returns false if there's no room.
fn bring_back(forgotten: Work) -> Bool {
  catch_up()
  since = latest_on(forgotten.source) else forgotten
  work = keep_it.restored(forgotten, since) else {
    why = "You’ve done new work on {since.title} since, so the earlier work can’t come back."
    toasts.show(why, kind: :warning, duration: 20s)
    return true
  }

  // Undo or Redo of those steps would erase what comes back.
  if @stepped.has(work.source) { @history.clear() }
  if work.source != @source { return shelve(Version { work, base: since }) }
  change_to(work)
  true
}

pub fn undo() {
  catch_up()
  @here.work = @current
  left = Work { ..@current, title: names.after_undo(@here) }
  if @history.undo(edit @here) and not revisit(@here, left) { @history.redo(edit @here) }
}

pub fn redo() {
  catch_up()
  @here.work = @current
  if @history.redo(edit @here) and not revisit(@here, @current) { @history.undo(edit @here) }
}

// Notes stay as they were last typed, and another moment opens with its latest work.
fn revisit(visit: Visit, left: Work) -> Bool {
  latest = latest_on(visit.work.source) else visit.work
  next = if latest.source == @source {
    Work { ..visit.work, notes: latest.notes }
  } else {
    Work { ..latest, title: names.on_return(visit, latest) }
  }

  show(next, left)
}

fn commit(next: Visit) -> ignorable Bool {
  before = @current
  if next.work == before { return true }
  if not show(next.work, before) { return false }
  @history.record(Visit { ..@here, work: before })
  @here = next
  if next.work.source == before.source { @stepped.add(before.source) }
  true
}

// The open moment is only replaced by another once it's shelved, as `left`.
fn show(next: Work, left: Work) -> Bool {
  if next.source == @source {
    change_to(next)
    return true
  }

  if not shelve(Version { ..@version, work: left }) {
    retry_save()
    explain_stay()
    return false
  }

  explain_stay.stop()
  @chosen = none
  save(Version { work: next, base: saving.kept.latest(next.source) else next })
  true
}

// Pressing Undo again and again leaves one toast, and not a pile.
action explain_stay() {
  restart if running

  no_room = "There’s no room to keep {@title} in this browser, so it’s still open."
  why = if @version.is_behind(saving.kept) {
    "{@title} isn’t saved, and another tab has saved since. Export it if you need it, and reload."
  } else if @earlier_work.is_empty() {
    "{no_room} The menu has no earlier moment to Forget, but you can Export this one."
  } else {
    "{no_room} To make room, choose Forget in the menu of moments."
  }

  _ = await toasts.show_with_button(why, "OK", kind: :error, duration: 20s)
}

// Takes in what other tabs have saved. Every save begins with this, since a tab may not have heard.
fn catch_up() {
  if not saving.read_again() { return }

  // Undo mustn't erase what another tab has done.
  @history.clear()
  if @unsaved is some(mine) {
    next = mine.following(saving.kept)
    @unsaved = if next.work == @saved { none } else { next }
  }
}

// `next` is a new version of the open moment.
fn change_to(next: Work) {
  base = @version.base
  catch_up()
  save(Version { work: next, base })
}

fn save(next: Version) {
  is_saved = next.work == @saved
    or (not next.is_behind(saving.kept) and saving.write(saving.kept.saving(next.work)))
  @unsaved = if is_saved { none } else { next }
}

fn retry_save() {
  if @unsaved is some(mine) { save(mine) }
}

// Returns false if there's no room, or if another tab has newer work on that moment.
fn shelve(left: Version) -> Bool {
  not left.is_behind(saving.kept) and saving.write(saving.kept.shelving(left.work))
}

// This explains the sign, which stays when it's dismissed.
task announce_unsaved {
  run while @is_unsaved

  _ = await toasts.show_with_button(
    "Your changes couldn’t be saved on this device.",
    "OK",
    kind: :warning,
    duration: 0s,
  )
}

fn latest_on(moment: Source) -> Work? {
  if moment == @source { @current } else { saving.kept.latest(moment) }
}
