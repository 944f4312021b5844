// What Keep it brings back, when a forgotten moment has been opened again.
import ./names
import ./work { Work }

// `since` is the moment as it is now. Returns none if that has new work, which has to stay.
pub fn restored(forgotten: Work, since: Work) -> Work? {
  fresh = Work.on(since.title, since.source.kept_study())
  if not have_same_work(since, fresh) and not have_same_work(since, forgotten) { return none }
  Work { ..forgotten, title: names.after_keep_it(forgotten, fresh) }
}

// Names don't count, and a note that has been erased is no note.
fn have_same_work(a: Work, b: Work) -> Bool {
  (a.accepted, a.examples, a.limits) == (b.accepted, b.examples, b.limits)
    and (a.notes.keys() + b.notes.keys()).all(
      chain => (a.notes.get(chain) else "").trim() == (b.notes.get(chain) else "").trim()
    )
}
