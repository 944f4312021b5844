// Forget, and the offer to take it back. keep_it.stet says what then comes back.
import widgets/toasts
import ./history
import ./keep_it
import ./open_moment
import ./saving
import ./session
import ./version { Version }
import ./work { Work }

// `label` is what the menu called it.
pub data Forgotten { work: Work, label: Text }

pub fn drop(listed: Work) {
  work = saving.kept.latest(listed.source) else return
  if not saving.erase(work.source) {
    toasts.show("This browser wouldn’t forget {listed.title}.", kind: :error)
    return
  }

  history.mark_forgotten(work.source)
  open_moment.retry_if_unsaved()
  offer(Forgotten { work, label: listed.title }, "Forgot {listed.title}.")
}

action offer(forgotten: Forgotten, message: Text) {
  overlap if running

  if await toasts.show_with_button(message, "Keep it") { session.keep(forgotten) }
}

// If it can't, it says why, and offers again if that's for lack of room.
pub fn bring_back(forgotten: Forgotten) {
  since = open_moment.latest_on(forgotten.work.source) else forgotten.work
  work = keep_it.restored(forgotten.work, since) else {
    why = "You’ve done new work on {since.title} since, so the earlier work can’t come back."
    toasts.show(why, kind: :warning, duration: 20s)
    return
  }

  // Undo or Redo of those steps would erase what comes back.
  if history.has_step_since_forgotten(work.source) { history.clear() }
  if work.source == open_moment.source {
    open_moment.set(Version { ..open_moment.version, work })
  } else if not saving.write_to_shelf(Version { work, base: since }) {
    offer(forgotten, "There’s no room to keep {forgotten.label}. Forget another moment first.")
  }
}
