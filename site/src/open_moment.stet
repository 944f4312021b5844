// The moment that this tab has open. Only this file changes it, and each change is saved if it can
// be. Nothing here records a step of Undo.
import ./invent
import ./notices
import ./saving
import ./selection
import ./version { Version }
import ./work { Source, Work }

// What this tab shows, for as long as a reload would show something else.
var unsaved: Version? = none

live first_moment = invent.sample(:morning)

// What a reload would show.
live saved = saving.kept.open else saving.kept.latest(@first_moment.source) else @first_moment

pub live version = @unsaved else Version.of(@saved)
pub live current = @version.work
pub live source = @current.source
pub live is_unsaved = @unsaved is not none
pub live is_behind = @version.is_behind(saving.kept)

// The latest work that this tab knows of on a moment, saved or not.
pub fn latest_on(moment: Source) -> Work? {
  if moment == @source { @current } else { saving.kept.latest(moment) }
}

// Takes in what other tabs have saved, and returns whether there was anything.
pub fn follow_other_tabs() -> Bool {
  if not saving.read_again() { return false }
  if @unsaved is some(mine) {
    next = mine.following(saving.kept)
    @unsaved = if next.work == @saved { none } else { next }
  }

  true
}

// Puts this in place of what's open, whether or not it can be saved.
pub fn set(next: Version) {
  is_saved = next.work == @saved or saving.write_open(next)
  @unsaved = if is_saved { none } else { next }
}

pub fn retry_if_unsaved() {
  if @unsaved is some(mine) { set(mine) }
}

// Opens this work. If it's on another moment, the open one has to go on the shelf first, as `left`.
// Returns false if it can't, and the page then stays where it is and says why.
pub fn go_to(next: Work, left: Work) -> Bool {
  if next.source == @source {
    set(Version { ..@version, work: next })
    return true
  }

  if not saving.write_to_shelf(Version { ..@version, work: left }) {
    retry_if_unsaved()
    notices.explain_stay()
    return false
  }

  notices.withdraw_stay()
  selection.select(none)
  set(Version { work: next, base: saving.kept.latest(next.source) else next })
  true
}
