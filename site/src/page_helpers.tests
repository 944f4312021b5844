// Opens the page on a moment of the test's choosing, and reads it back.
import json
import test_tabs { BrowserTab, becomes_true, css, open_blank_tab }
import ./helpers { small_town }
import ./invent { is_as_invented }
import ./shelf { Shelf }
import ./study { Study }
import ./work { Source, Work }

pub const note_field = "Note for the report"

pub fn open_on(study: Study) -> BrowserTab {
  tab = open_blank_tab()
  tab.store(:local, "work", json.encode(Work.on("Small town", study)))
  tab.visit("/")
  tab
}

pub fn open_small_town() -> BrowserTab { open_on(small_town()) }

// The riders who have a car, the change in waiting, and the change in empty driving.
pub fn figures(tab: BrowserTab) -> List<Text> {
  tab.texts(css(".scoreboard > :not(#worst) .figure"))
}

// The blend's worst delay, and whose it is.
pub fn worst_delay(tab: BrowserTab) -> List<Text> { tab.texts(css("#worst dd")) }

pub fn listed_letters(tab: BrowserTab) -> Text { tab.texts(css(".chain-table .letter")).join("") }

pub fn accepted_letters(tab: BrowserTab) -> Text {
  tab.texts(css(".chain-table .letter.accepted")).join("")
}

pub fn pick(tab: BrowserTab, item: Str) {
  tab.click(css("#moment"))
  tab.click(css("[role=menuitem]", showing: item))
}

pub fn set_limit(tab: BrowserTab, field: Str, entry: Str) {
  tab.type(field, entry)
  tab.press_in(field, "enter")
}

// What the scoreboard says of a blend that's over its limits, and Export too if it's open.
pub fn warnings(tab: BrowserTab) -> List<Text> { tab.texts(css(".limits-warning")) }

// Pasting is far quicker than typing.
pub fn fill(tab: BrowserTab, field: Str, text: Str) {
  tab.type(field, "")
  tab.paste(field, text)
}

// Goes through Load plans, and leaves alone whatever isn't given.
pub fn load(tab: BrowserTab, sheets: Source? = none, new_plan: Str? = none, name: Str? = none) {
  tab.click("Load plans")
  if sheets is some(all) {
    fill(tab, "City", all.city)
    fill(tab, "Old plan", all.old_plan)
    fill(tab, "New plan", all.new_plan)
  }

  if new_plan is some(text) { fill(tab, "New plan", text) }
  if name is some(text) { fill(tab, "Name of this moment", text) }
  tab.click("Untangle these")
}

pub fn open_chain(tab: BrowserTab, letter: Str) {
  tab.click(css("[aria-label^='Chain {letter},']"))
}

// Both of these need Export to be open.
pub fn downloaded_plan(tab: BrowserTab) -> Text { download(tab, "Download the plan (CSV)") }
pub fn downloaded_report(tab: BrowserTab) -> Text { download(tab, "Download the report (HTML)") }

// Presses the button, and returns the one file that comes of it, with any byte-order mark.
fn download(tab: BrowserTab, button: Str) -> Text {
  earlier = tab.downloads().size
  tab.click(button)
  expect becomes_true(5s, () => tab.downloads().size == earlier + 1)
  tab.downloads()[earlier].body.utf8_lossy()
}

// Chromium gives a site this many characters, for its keys and their values together.
const quota = 5 * 1024 * 1024

// This much is filled once and left, since writing it at every step is slow.
const ballast = quota - 100_000

// Unlike `set_storage_full`, this still allows a save that fits, or that frees room.
pub fn leave_room(tab: BrowserTab, characters: Int) {
  make_room(tab)
  keys = tab.stored_keys(:local)
  if not keys.has("ballast") {
    tab.store(:local, "ballast", "x".repeat(ballast - "ballast".size))
  }

  used = keys
    .filter(key => key != "ballast")
    .sum(key => "{key}{tab.stored(:local, key) else ""}".char_count())
  tab.store(:local, "filler", "x".repeat(quota - ballast - used - "filler".size - characters))
}

pub fn make_room(tab: BrowserTab) { tab.store(:local, "filler", none) }

pub fn open_title(tab: BrowserTab) -> Text { tab.texts(css("#moment"))[0] }

pub fn forget_in(tab: BrowserTab, name: Str) {
  pick(tab, "Forget")
  tab.click(css("[role=menuitem]", showing: "Forget {name}"))
}

// A tab hears of another's saves a moment later.
pub fn hear(listener: BrowserTab, speaker: BrowserTab) {
  expect becomes_true(
    5s,
    () => ["work", "shelf"].all(key => listener.stored(:local, key) == speaker.stored(:local, key)),
  )
}

// What a new tab would find: the moment that was open, and then those that were left.
pub fn stored_works(tab: BrowserTab) -> List<Work> {
  in_use = Work.from_saved(tab.stored(:local, "work") else "")
  left = (Shelf.from_saved(tab.stored(:local, "shelf") else "") else Shelf {}).works
  if in_use is some(work) { [work].list() + left } else { left }
}

pub fn shows_unsaved(tab: BrowserTab) -> Bool { tab.is_visible("Not saved") }

// The open moment's name, its accepted chains, the note on chain A, and the longest delay.
pub fn work_shown(tab: BrowserTab) -> (Text, Text, Text, Text) {
  open_chain(tab, "A")
  (open_title(tab), accepted_letters(tab), tab.value(note_field), tab.value("Longest delay"))
}

// The work that a new tab would find under this title.
pub fn stored_work(tab: BrowserTab, name: Str) -> Work? {
  stored_works(tab).first_where(it => it.title == name and not is_as_invented(it))
}

pub fn note_of(work: Work?) -> Text { work?.notes.get(0) else "" }

// Each moment that's kept in the menu, with how far it has got.
pub fn kept_in_menu(tab: BrowserTab) -> List<Text> {
  tab.click(css("#moment"))
  items = tab.texts(css("[role=menuitem]", showing: "accepted"))
  tab.press("escape")
  items
}
