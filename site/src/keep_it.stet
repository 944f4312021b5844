// What Keep it brings back, when a forgotten moment has been opened again.
import ./invent { is_as_invented }
import ./work { Work, edited, untitled }

// `since` is the moment as it is now. Returns none if that has new work, which has to stay. A name
// that has been typed since stays too.
pub fn restored(forgotten: Work, since: Work) -> Work? {
  fresh = Work.on(since.title, since.source.kept_study())
  if not have_same_work(since, fresh) and not have_same_work(since, forgotten) { return none }
  is_named_by_page =
    is_as_invented(fresh) or since.title == untitled or since.title.ends_with(edited)
  Work { ..forgotten, title: if is_named_by_page { forgotten.title } else { since.title } }
}

// Names don't count, and a note that has been erased is no note.
fn have_same_work(a: Work, b: Work) -> Bool {
  (a.accepted, a.examples, a.limits) == (b.accepted, b.examples, b.limits)
    and (a.notes.keys() + b.notes.keys()).all(
      chain => (a.notes.get(chain) else "").trim() == (b.notes.get(chain) else "").trim()
    )
}
