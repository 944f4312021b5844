// The work on each moment that the analyst has left, so that opening another loses nothing.
import json { Json }
import ./invent { is_as_invented }
import ./work { Source, Work }

// The latest to be left comes first.
pub data Shelf { works: List<Work> = [] }

pub Shelf is Json { is_saved = true }

// One entry that has been spoiled by hand doesn't hide the rest.
pub fn Shelf.from_saved(text: Str) -> Shelf? {
  Shelf { works: (try json.try_decode<Shelf>(text)).works.filter(work => work.is_sound()) }
}

pub fn Shelf.find(self, moment: Source) -> Work? { @works.first_where(it => it.source == moment) }

// Takes the place of any older work on the same moment. There's no need to keep an invented moment
// that hasn't been touched.
pub fn Shelf.put(edit self, work: Work) {
  claim identical(@find(work.source), if is_as_invented(work) { none } else { some(work) })
  claim every other: Source {
    other == work.source or identical(@find(other), old @find(other))
  }

  claim every other in old @works { other.source == work.source or @works.has(other) }

  @forget(work.source)
  if not is_as_invented(work) { @works.insert(0, work) }
}

pub fn Shelf.forget(edit self, moment: Source) {
  claim @works == (old @works).filter(it => it.source != moment)
  claim every other: Source {
    identical(@find(other), if other == moment { none } else { old @find(other) })
  }

  @works.retain(it => it.source != moment)
}
