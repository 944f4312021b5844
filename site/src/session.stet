// The page's state, and every way to change it.
import storage
import extra/undo { History }
import widgets/toasts
import ./totals { Totals }
import ./work { Work, toggled }

var history = History<Work>.new(100)
var chosen: Size? = none

// Undo mustn't erase what another tab has done.
live saved = storage.slot(
  "work",
  Work.sample(:morning),
  from_text: Work.from_saved,
  on.outside_change: @history.clear(),
)

pub live title = @saved.value.title
pub live source = @saved.value.source
pub live study = @source.study() else panic("only a source that reads is ever kept")
pub live accepted = @saved.value.accepted
pub live totals = Totals.of(@study, @accepted)
pub live can_undo = @history.can_undo()
pub live can_redo = @history.can_redo()

// Another tab may load a moment with fewer chains.
pub live selected = if @chosen is some(chain) and @study.chains().has(chain) {
  @chosen
} else {
  none
}

pub fn select(chain: Size?) { @chosen = chain }

pub fn flip(chain: Size) { accept_only(toggled(@accepted, chain)) }

pub fn accept_only(chains: [Size]) { commit(Work { ..@saved.value, accepted: chains.list() }) }

// Opening the moment that's already open keeps the decisions about it.
pub fn open(next: Work) {
  if next.source == @source { return commit(Work { ..@saved.value, title: next.title }) }
  toasts.show("Opened {next.title}. Undo goes back to {@title}.")
  commit(next)
}

pub fn undo() {
  var earlier = copy @saved.value
  if @history.undo(edit earlier) { show(earlier) }
}

pub fn redo() {
  var later = copy @saved.value
  if @history.redo(edit later) { show(later) }
}

fn commit(next: Work) {
  if next == @saved.value { return }
  @history.record(@saved.value)
  show(next)
}

fn show(next: Work) {
  if next.source != @source { @chosen = none }
  @saved.set(next)
}
