// All that the browser keeps, and what each kind of save does to it.
//
// A save writes the shelf and then the open moment, and the room may run out in between. So each
// claim is about that halfway state too.
import ./invent { is_as_invented }
import ./shelf { Shelf }
import ./work { Source, Work }

// The shelf may also have the open moment, as it was last left. That copy doesn't count, but it
// holds the room for leaving again.
pub data Kept { open: Work?, shelf: Shelf }

// The latest saved work on a moment.
pub fn Kept.latest(self, moment: Source) -> Work? {
  if @open is some(work) and work.source == moment { work } else { @shelf.find(moment) }
}

// Makes this the open moment, and shelves any other that was.
pub fn Kept.saving(self, work: Work) -> Kept {
  claim result.open == work
  claim spares_others(self, result, work.source)
  claim identical(halfway(self, result).latest(work.source), @latest(work.source))

  Kept { open: work, shelf: @shelf_beside(work.source) }
}

// Puts this on the shelf. Another version can't stay open, since it would count as the latest.
pub fn Kept.shelving(self, work: Work) -> Kept {
  claim has_work(result, work)
  claim spares_others(self, result, work.source)
  claim has_work(halfway(self, result), work)
    or identical(halfway(self, result).latest(work.source), @latest(work.source))

  var shelf = copy @shelf
  shelf.put(work)
  Kept { open: if @open == work { work } else { @open_beside(work.source) }, shelf }
}

pub fn Kept.forgetting(self, moment: Source) -> Kept {
  claim result.latest(moment) is none
  claim spares_others(self, result, moment)

  var shelf = copy @shelf
  shelf.forget(moment)
  Kept { open: @open_beside(moment), shelf }
}

// The latest work on every moment but this one.
pub fn Kept.others(self, moment: Source) -> List<Work> {
  @shelf_beside(moment).works.filter(it => it.source != moment)
}

// The open work, unless it's on this moment.
fn Kept.open_beside(self, moment: Source) -> Work? {
  if @open?.source == moment { none } else { @open }
}

// The shelf as it has to be before this moment can be the open one.
fn Kept.shelf_beside(self, moment: Source) -> Shelf {
  var shelf = copy @shelf
  if @open_beside(moment) is some(work) { shelf.put(work) }
  shelf
}

spec fn halfway(before: Kept, after: Kept) -> Kept {
  Kept { open: before.open, shelf: after.shelf }
}

// An invented moment that hasn't been touched needs no saving, but no other version may be left.
spec fn has_work(kept: Kept, work: Work) -> Bool {
  if kept.latest(work.source) is some(latest) {
    identical(latest, work)
  } else {
    is_as_invented(work)
  }
}

// Every other moment has the work that it had, however far the save gets.
spec fn spares_others(before: Kept, after: Kept, moment: Source) -> Bool {
  every other: Source {
    if other != moment {
      if before.latest(other) is some(work) {
        has_work(after, work) and has_work(halfway(before, after), work)
      } else {
        after.latest(other) is none and halfway(before, after).latest(other) is none
      }
    }
  }
}
