// Reads and writes the browser's storage. This doesn't use `storage.slot`, since a slot whose save
// has failed holds a value that isn't saved, and stops following other tabs.
import json
import ./kept { Kept }
import ./shelf { Shelf }
import ./version { Version }
import ./work { Source, Work }

pub const open_key = "work"
pub const shelf_key = "shelf"

// Each key's text as this tab last read or wrote it, and what that says.
var open_text = Storage.get(:local, open_key)
var shelf_text = Storage.get(:local, shelf_key)
var open = Work.from_saved(@open_text else "")
var shelved = Shelf.from_saved(@shelf_text else "")

pub live kept = Kept { open: @open, shelf: @shelved else Shelf {} }

// Returns whether another tab has saved anything since this one last looked.
pub fn read_again() -> Bool {
  (new_open, new_shelf) = (Storage.get(:local, open_key), Storage.get(:local, shelf_key))
  (has_open_changed, has_shelf_changed) = (new_open != @open_text, new_shelf != @shelf_text)
  if has_open_changed {
    (@open_text, @open) = (new_open, Work.from_saved(new_open else ""))
  }

  if has_shelf_changed {
    (@shelf_text, @shelved) = (new_shelf, Shelf.from_saved(new_shelf else ""))
  }

  has_open_changed or has_shelf_changed
}

// These two return false if there's no room, or if another tab has newer work on that moment.
pub fn write_open(version: Version) -> Bool {
  not version.is_behind(@kept) and write(@kept.saving(version.work))
}

pub fn write_to_shelf(version: Version) -> Bool {
  not version.is_behind(@kept) and write(@kept.shelving(version.work))
}

// Returns false if the browser refuses.
pub fn erase(moment: Source) -> Bool { write(@kept.forgetting(moment)) }

// Returns false if there's no room. The shelf goes first, as Kept's claims take it to.
fn write(next: Kept) -> Bool {
  if next.shelf != @kept.shelf {
    text = json.encode(next.shelf)
    if not store(shelf_key, text, unread: if @shelved is none { @shelf_text } else { none }) {
      return false
    }

    (@shelf_text, @shelved) = (text, next.shelf)
  }

  if next.open != @open {
    text = next.open.map(work => json.encode(work))
    if not store(open_key, text, unread: if @open is none { @open_text } else { none }) {
      return false
    }

    (@open_text, @open) = (text, next.open)
  }

  true
}

// Text that couldn't be read is put aside if there's room, since it might be mended by hand.
fn store(key: Str, text: Str?, unread: Str?) -> Bool {
  if not Storage.set(:local, key, text) { return false }
  if unread is not none { _ = Storage.set(:local, "{key}.unread", unread) }
  true
}
