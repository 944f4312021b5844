// The page's state, and every way to change it.
import format { Flat }
import storage
import extra/undo { History }
import widgets/toasts
import ./best { best_blend }
import ./breaches
import ./lessons
import ./limits { Limits }
import ./scores { Scores }
import ./shelf { Shelf }
import ./work { Source, Work, toggled }

var history = History<Work>.new(100)
var chosen: Size? = none

// Undo mustn't erase what another tab has done.
live saved = storage.slot(
  "work",
  Work.sample(:morning),
  from_text: Work.from_saved,
  on.outside_change: @history.clear(),
)

// While a save has failed, `saved` doesn't follow other tabs. If one of them changes the shelf
// then, it may have newer work on the open moment than this tab does.
var is_behind = false

live shelved = storage.slot(
  "shelf",
  Shelf {},
  from_text: Shelf.from_saved,
  on.outside_change: @is_behind = @saved.has_failed,
)

pub live current = @saved.value
pub live title = @current.title
pub live source = @current.source
pub live study = @source.study() else panic("only a source that reads is ever kept")
pub live accepted = @current.accepted
pub live examples = @current.examples
pub live notes = @current.notes
pub live limits = @current.limits.value
pub live suggestions = lessons.suggestions(@study)
pub live headings = lessons.headings(@study)
pub live scores = Scores.of(@study, @accepted)
pub live limits_warning = breaches.limits_warning(@study, @accepted, @limits)
pub live best = best_blend(@study, @limits)
pub live earlier_work = @shelved.value.works.filter(it => it.source != @source)
pub live can_undo = @history.can_undo()
pub live can_redo = @history.can_redo()

// The counts of accepted chains and the presets' buttons rely on this.
tested claim @current.is_about(@study)

// Another tab may load a moment with fewer chains.
pub live selected = if @chosen is some(chain) and @study.chains().has(chain) {
  @chosen
} else {
  none
}

pub fn select(chain: Size?) { @chosen = chain }

// Steps through the chains by letter, and goes round at either end.
pub fn select_neighbor(step: Int) {
  count = @study.chains().size
  if count == 0 { return }
  start: Int = @selected.map(chain => Int(chain)) else (if step > 0 { -1 } else { 0 })
  @chosen = Size((start + step).floor_mod(count))
}

pub fn flip(chain: Size) { accept_only(toggled(@accepted, chain)) }

pub fn accept_only(chains: [Size]) { commit(Work { ..@current, accepted: chains.list() }) }

pub fn accept_best() {
  accept_only(@best)
  if @best.is_empty() { toasts.show("Nothing beats All old.") }
}

pub fn set_limits(next: Limits) { commit(Work { ..@current, limits: Flat(next) }) }

pub fn toggle_example(chain: Size) {
  commit(Work { ..@current, examples: toggled(@examples, chain) })
}

// Typing isn't a step for Undo, since the field has an undo of its own.
pub fn write_note(chain: Size, note: Text) { save(it => it.notes[chain] = copy note) }

// A moment that has been open before keeps the decisions about it. Returns false if the page has to
// stay where it is.
pub fn open(next: Work) -> ignorable Bool {
  left = @current
  if not commit(Work { ..(latest_on(next.source) else next), title: next.title }) { return false }
  if next.source != left.source {
    toasts.show("Opened {next.title}. Undo can bring back {left.title}.")
  }

  true
}

pub action forget(work: Work) {
  overlap if running

  @shelved.change(it => it.forget(work.source))
  retry_save()
  var offer = "Forgot {work.title}."
  while await toasts.show_with_button(offer, "Keep it") {
    if @shelved.value.find(work.source) is not none or shelve(work) { return }
    offer = "There’s no room to keep {work.title}. Forget another moment first."
  }
}

pub fn undo() {
  var earlier = copy @current
  if @history.undo(edit earlier) and not show(earlier) { @history.redo(edit earlier) }
}

pub fn redo() {
  var later = copy @current
  if @history.redo(edit later) and not show(later) { @history.undo(edit later) }
}

fn commit(next: Work) -> ignorable Bool {
  before = @current
  if next == before { return true }
  if not show(next) { return false }
  @history.record(before)
  true
}

// A moment is only replaced once it's shelved, and its notes stay as they were last typed.
fn show(next: Work) -> Bool {
  shown = Work { ..next, notes: (latest_on(next.source) else next).notes }
  if next.source != @source {
    retry_save()
    if @is_behind or not shelve(@current) {
      explain_stay()
      return false
    }

    explain_stay.stop()
    @chosen = none
  }

  save(it => it = copy shown)
  true
}

// Pressing Undo again and again leaves one toast, and not a pile.
action explain_stay() {
  restart if running

  no_room = "There’s no room to keep {@title} in this browser, so it’s still open."
  why = if @is_behind {
    "{@title} isn’t saved, and another tab has saved since. Export it if you need it, and reload."
  } else if @earlier_work.is_empty() {
    "{no_room} The menu has no earlier moment to Forget, but you can Export this one."
  } else {
    "{no_room} To make room, choose Forget in the menu of moments."
  }

  _ = await toasts.show_with_button(why, "OK", kind: :error, duration: 20s)
}

// This uses `change`, since after a failed save `set` would erase what another tab has saved.
fn save(make_change: pure fn(edit Work)) {
  @saved.change(make_change)
  if not @saved.has_failed { @is_behind = false }
}

fn retry_save() {
  if @saved.has_failed {
    save(_ => {})
  }
}

// Returns false if there's no room. The work is then taken off again, since the slot would include
// it in every later save, and so make Forget fail too.
fn shelve(work: Work) -> Bool {
  before = @shelved.change(it => {
    was = copy it
    it.put(work)
    was
  })

  if not @shelved.has_failed or @shelved.value == before { return true }
  @shelved.change(it => it = copy before)
  false
}

fn latest_on(moment: Source) -> Work? {
  if moment == @source { @current } else { @shelved.value.find(moment) }
}
