// The page's state, and every way to change it.
import storage
import ./totals { Totals }
import ./work { Work, toggled }

live saved = storage.slot("work", Work.sample(:morning), from_text: Work.from_saved)
live source = @saved.value.source

pub live title = @saved.value.title
pub live study = @source.study() else panic("only a source that reads is ever kept")
pub live accepted = @saved.value.accepted
pub live totals = Totals.of(@study, @accepted)

// Another tab may load a moment with fewer chains.
var chosen: Size? = none

pub live selected = if @chosen is some(chain) and @study.chains().has(chain) {
  @chosen
} else {
  none
}

pub fn select(chain: Size?) { @chosen = chain }

pub fn flip(chain: Size) { accept_only(toggled(@accepted, chain)) }

pub fn accept_only(chains: [Size]) { @saved.set(Work { ..@saved.value, accepted: chains.list() }) }
