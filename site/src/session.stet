// The page's state, and every way to change it.
import storage
import extra/undo { History }
import widgets/toasts
import ./lessons
import ./scores { Scores }
import ./shelf { Shelf }
import ./work { Source, Work, toggled }

var history = History<Work>.new(100)
var chosen: Size? = none

// Undo mustn't erase what another tab has done.
live saved = storage.slot(
  "work",
  Work.sample(:morning),
  from_text: Work.from_saved,
  on.outside_change: @history.clear(),
)

live shelved = storage.slot("shelf", Shelf {}, from_text: Shelf.from_saved)

pub live current = @saved.value
pub live title = @current.title
pub live source = @current.source
pub live study = @source.study() else panic("only a source that reads is ever kept")
pub live accepted = @current.accepted
pub live examples = @current.examples
pub live notes = @current.notes
pub live suggestions = lessons.suggestions(@study)
pub live headings = lessons.headings(@study)
pub live scores = Scores.of(@study, @accepted)
pub live earlier_work = @shelved.value.works.filter(it => it.source != @source)
pub live can_undo = @history.can_undo()
pub live can_redo = @history.can_redo()

// The counts of accepted chains and the presets' buttons rely on this.
tested claim @current.is_about(@study)

// Another tab may load a moment with fewer chains.
pub live selected = if @chosen is some(chain) and @study.chains().has(chain) {
  @chosen
} else {
  none
}

pub fn select(chain: Size?) { @chosen = chain }

// Steps through the chains by letter, and goes round at either end.
pub fn select_neighbor(step: Int) {
  count = @study.chains().size
  if count == 0 { return }
  start: Int = @selected.map(chain => Int(chain)) else (if step > 0 { -1 } else { 0 })
  @chosen = Size((start + step).floor_mod(count))
}

pub fn flip(chain: Size) { accept_only(toggled(@accepted, chain)) }

pub fn accept_only(chains: [Size]) { commit(Work { ..@current, accepted: chains.list() }) }

pub fn toggle_example(chain: Size) {
  commit(Work { ..@current, examples: toggled(@examples, chain) })
}

// Typing isn't a step for Undo, since the field has an undo of its own.
pub fn write_note(chain: Size, note: Text) { @saved.change(it => it.notes[chain] = copy note) }

// A moment that has been open before keeps the decisions about it.
pub fn open(next: Work) {
  if next.source != @source {
    toasts.show("Opened {next.title}. Undo can bring back {@title}.")
  }

  commit(Work { ..(latest_on(next.source) else next), title: next.title })
}

pub action forget(work: Work) {
  overlap if running

  @shelved.change(it => it.forget(work.source))
  if await toasts.show_with_button("Forgot {work.title}.", "Keep it") {
    @shelved.change(it => if it.find(work.source) is none { it.put(work) })
  }
}

pub fn undo() {
  var earlier = copy @current
  if @history.undo(edit earlier) { show(earlier) }
}

pub fn redo() {
  var later = copy @current
  if @history.redo(edit later) { show(later) }
}

fn commit(next: Work) {
  if next == @current { return }
  @history.record(@current)
  show(next)
}

// A moment is shelved before it's replaced, and its notes stay as they were last typed.
fn show(next: Work) {
  last_typed = (latest_on(next.source) else next).notes
  if next.source != @source {
    left = @current
    @shelved.change(it => it.put(left))
    @chosen = none
  }

  @saved.set(Work { ..next, notes: last_typed })
}

fn latest_on(moment: Source) -> Work? {
  if moment == @source { @current } else { @shelved.value.find(moment) }
}
