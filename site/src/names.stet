// The rule for a moment's name. A moment keeps its own name however it's reached, until the analyst
// types another in Load plans or takes that back.
import ./invent { is_as_invented }
import ./study { Study }
import ./work { Source, Work }

const untitled = "Untitled moment"

// This tells changed sheets from the moment whose name they still have.
const edited = " (edited)"

// The name in Load plans. The sheets there began as the moment `origin`, whose name is `offered`.
pub data NameField { text: Text, offered: Text, origin: Source? }

// A name that's blank or left alone isn't a typed one.
fn NameField.typed(self) -> Text? {
  if @text.is_blank() or @text.trim() == @offered { none } else { @text.trim() }
}

// What the page calls a new moment when no name is typed.
fn NameField.made_up(self, moment: Source) -> Text {
  name: Text = if @text.is_blank() { untitled } else { @offered }
  is_taken = name == @offered and moment != @origin
  if is_taken and not name.ends_with(edited) { name + edited } else { name }
}

// A moment after one step of Undo. If the step renamed it, `former_title` is the name that it had.
pub data Visit { work: Work, former_title: Text? = none }

// What Load plans opens. `known` is the moment with these sheets that's open, kept or a sample.
pub fn loaded(study: Study, known: Work?, field: NameField) -> Visit {
  own = known
    else return Visit { work: Work.on(field.typed() else field.made_up(Source.of(study)), study) }

  title = field.typed() else own.title
  Visit {
    work: Work { ..own, title },
    former_title: if title == own.title { none } else { own.title },
  }
}

// The name that Undo leaves the moment with, since it takes back a renaming along with the opening.
pub fn after_undo(visit: Visit) -> Text { visit.former_title else visit.work.title }

// The name when Undo or Redo comes back to a visit from another moment. Only a visit that renamed
// the moment names it again.
pub fn on_return(visit: Visit, latest: Work) -> Text {
  if visit.former_title is none { latest.title } else { visit.work.title }
}

// The name that Keep it leaves. `fresh` is the moment as it has been named since, with no work on
// it. That name stays only if the analyst chose it.
pub fn after_keep_it(forgotten: Work, fresh: Work) -> Text {
  is_made_up = is_as_invented(fresh) or fresh.title == untitled or fresh.title.ends_with(edited)
  if is_made_up { forgotten.title } else { fresh.title }
}
