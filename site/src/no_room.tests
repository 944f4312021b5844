// A browser with little or no room, in one tab. two_tabs.tests adds a second.
import random
import test_tabs { BoundingBox, BrowserTab, css, open_tab, wait }
import ./helpers { looped_city, short_town, small_town }
import ./page_helpers {
  accepted_letters, downloaded_plan, downloaded_report, fill, forget_in, leave_room, load,
  make_room, note_field, note_of, open_chain, open_on, open_small_town, open_title, pick, set_limit,
  shows_unsaved, stored_work, stored_works, work_shown,
}
import ./town_steps { TownStep, take_step }
import ./words { letter }
import ./work { Source, Work }

with test_tabs

test "the page stays on a moment that there's no room to keep, until there is" {
  set_time_limit(2m)
  tab = open_on(looped_city(200, 20))
  tab.click("Accept chain A")
  leave_room(tab, 2000)
  pick(tab, "Quiet night")
  (shown, said) = (open_title(tab), tab.screen())
  tab.reload()
  expect (open_title(tab), accepted_letters(tab)) == ("Small town", "A")
  expect shown == "Small town" and not said.contains("Opened")
  expect said.contains("no room to keep Small town") and said.contains("Forget")

  make_room(tab)
  pick(tab, "Quiet night")
  expect open_title(tab) == "Quiet night" and tab.screen().contains("Opened")
  pick(tab, "Small town")
  expect accepted_letters(tab) == "A"
}

test "an invented moment that hasn't been touched can be left with no room at all" {
  tab = open_tab("/")
  tab.set_storage_full(true)
  pick(tab, "Quiet night")
  pick(tab, "Stadium")
  expect open_title(tab).starts_with("Stadium")
}

fn no_room_notices(tab: BrowserTab) -> Int {
  tab.count(css("[data-kind=error]", showing: "Forget"))
}

test "an Undo or a Redo that's refused for lack of room can be made later" {
  set_time_limit(2m)
  tab = open_small_town()
  load(tab, sheets: Source.of(short_town()), name: "Short town")
  for (button, from, to) in [
    ("Undo", "Short town", "Small town"), ("Redo", "Small town", "Short town"),
  ] {
    open_chain(tab, "A")
    tab.paste(note_field, "x".repeat(200))
    leave_room(tab, 50)
    tab.click(button)
    tab.click(button)
    pick(tab, "Quiet night")
    expect (open_title(tab), no_room_notices(tab), tab.count(css("#chain-panel"))) == (from, 1, 1)
    make_room(tab)
    tab.click(button)
    expect (open_title(tab), no_room_notices(tab)) == (to, 0) and tab.is_disabled(button)
  }
}

test "with no room, Load plans keeps its draft, Export works, and Forget makes room" {
  set_time_limit(2m)
  tab = open_on(looped_city(40, 20))
  load(tab, sheets: Source.of(short_town()), name: "Short town")
  leave_room(tab, 50)
  load(tab, sheets: Source.of(small_town()), name: "Draft")
  expect (no_room_notices(tab), tab.value("City")) == (1, Source.of(small_town()).city)
  tab.click("Keep draft")
  expect open_title(tab) == "Short town"

  tab.click("Export")
  expect downloaded_plan(tab).contains("Hope") and downloaded_report(tab).contains("Hope")
  tab.click("Close")

  forget_in(tab, "Small town")
  load(tab)
  expect stored_work(tab, "Draft") == Work.on("Draft", small_town())
  expect stored_work(tab, "Short town") is not none and stored_work(tab, "Small town") is none
}

test "a reload opens the work that was saved on leaving, and not an older version" {
  set_time_limit(2m)
  tab = open_tab("/")
  open_chain(tab, "A")
  fill(tab, note_field, "a".repeat(200))
  pick(tab, "Quiet night")
  pick(tab, "28 riders")
  open_chain(tab, "A")
  leave_room(tab, 20)
  fill(tab, note_field, "b".repeat(300))
  tab.click("Accept chain B")
  pick(tab, "Rainy rush hour")
  expect open_title(tab) == "Rainy rush hour"

  tab.reload()
  expect work_shown(tab) == ("Weekday morning", "B", "b".repeat(300), "")
  pick(tab, "Quiet night")
  make_room(tab)
  tab.reload()
  pick(tab, "28 riders")
  expect work_shown(tab) == ("Weekday morning", "B", "b".repeat(300), "")
}

test "Forget is saved though it frees too little, and Keep it says when the room has gone" {
  set_time_limit(2m)
  tab = open_small_town()
  load(tab, sheets: Source.of(looped_city(40, 20)), name: "Loops")
  leave_room(tab, 50)
  pick(tab, "Quiet night")
  forget_in(tab, "Small town")
  expect stored_work(tab, "Small town") is none

  leave_room(tab, 50)
  tab.click("Keep it")
  expect tab.screen().contains("There’s no room to keep Small town.")
  make_room(tab)
  tab.click("Keep it")
  expect stored_work(tab, "Small town") is not none
}

test "Forget saves a note that there was no room for" {
  set_time_limit(2m)
  tab = open_small_town()
  load(tab, sheets: Source.of(short_town()), name: "Short town")
  leave_room(tab, 50)
  open_chain(tab, "A")
  tab.paste(note_field, "x".repeat(200))
  expect note_of(stored_work(tab, "Short town")) == ""
  forget_in(tab, "Small town")
  expect note_of(stored_work(tab, "Short town")) == "x".repeat(200)
}

test "a moment that was left for one that opened unsaved can be forgotten, to make room" {
  set_time_limit(2m)
  tab = open_small_town()
  leave_room(tab, 1200)
  pick(tab, "Rainy rush hour")
  expect stored_works(tab).map(it => it.title) == ["Small town", "Small town"]
  forget_in(tab, "Small town")
  expect stored_works(tab).is_empty()
  tab.reload()
  expect open_title(tab) == "Weekday morning"
}

test "a Forget that the browser refuses says so, and has nothing to take back" {
  tab = open_tab("/")
  tab.click("Accept chain A")
  pick(tab, "Quiet night")
  tab.set_storage_full(true)
  forget_in(tab, "Weekday morning")
  expect tab.is_visible("This browser wouldn’t forget Weekday morning.")
  expect not tab.is_visible("Keep it")
  pick(tab, "28 riders")
  expect accepted_letters(tab) == "A"
}

test "a sign shows for as long as a change is unsaved, whatever is dismissed" {
  set_time_limit(2m)
  tab = open_tab("/")
  tab.click("Accept chain A")
  expect not shows_unsaved(tab)

  leave_room(tab, 0)
  tab.click("Accept chain B")
  tab.click("Dismiss")
  expect shows_unsaved(tab) and tab.count("Dismiss") == 0
  tab.click("Accept chain C")
  expect shows_unsaved(tab)
  open_chain(tab, "A")
  tab.paste(note_field, "Mine")
  expect shows_unsaved(tab)
  set_limit(tab, "Longest delay", "60")
  wait(10m)
  expect shows_unsaved(tab)

  make_room(tab)
  tab.click("Accept chain D")
  expect not shows_unsaved(tab)
  tab.reload()
  expect work_shown(tab) == ("Weekday morning", "ABCD", "Mine", "60")
}

test "the sign and its notice go when the change is taken back" {
  tab = open_tab("/")
  tab.set_storage_full(true)
  tab.click("Accept chain B")
  notice = "Your changes couldn’t be saved on this device."
  expect shows_unsaved(tab) and tab.is_visible(notice)
  tab.click("Undo")
  expect not shows_unsaved(tab) and not tab.is_visible(notice)
}

// Where the map is on the page, however far that has scrolled.
fn map_place(tab: BrowserTab) -> List<F64> {
  (map, top) = (tab.bounding_box(css("#map")), tab.bounding_box(css(".top-bar")))
  [map.x, map.y - top.y, map.width, map.height].map(it => it.round())
}

fn are_apart(a: BoundingBox, b: BoundingBox) -> Bool {
  a.x + a.width <= b.x or b.x + b.width <= a.x or a.y + a.height <= b.y or b.y + b.height <= a.y
}

test "the sign stays in view as the page scrolls, covers no control, and doesn't move the map" {
  set_time_limit(2m)
  tab = open_tab("/")
  width = each(320, 390, 800, 1050, 1280)
  tab.resize(width, 700)
  before = map_place(tab)
  tab.set_storage_full(true)
  tab.click("Accept chain B")
  tab.click("Dismiss")
  for control in ["Accept chain J", "Longest delay", "Export"] {
    tab.focus(control)
    sign = tab.bounding_box(css(".unsaved"))
    expect 0.0 <= sign.x <= F64(width) - sign.width and 0.0 <= sign.y <= 700.0 - sign.height
    expect tab.bounding_boxes(css("button, input, select, #map")).all(it => are_apart(it, sign))
    expect map_place(tab) == before
  }
}

fn letters_of(work: Work?) -> Text { (work?.accepted else []).map(letter).join("") }

test "however little room there is, saved work stays, and a moment is only left once it's saved" {
  set_time_limit(3m)
  var rng = random.new(each(1, 2, 3))
  var steps = TownStep.all.flat_map(it => List.filled(if it == :reload { 1 } else { 4 }, it))
  rng.shuffle(edit steps)

  names = ["Small town", "Short town", "Quiet night"]
  tab = open_small_town()
  for step in steps {
    open_chain(tab, "A")
    (left, blend, note) = (open_title(tab), accepted_letters(tab), tab.value(note_field))
    before = names.map(name => stored_work(tab, name))

    // Each of these moments takes from 600 to 1,000 characters.
    leave_room(tab, [50, 50, 50, 200, 700, 1100][rng.below(6)])
    if step == :write {
      tab.paste(note_field, "and so on ".repeat(7))
    } else {
      take_step(tab, step, "")
    }

    if tab.is_visible("Cancel") { tab.click("Cancel") }

    for index, name in names {
      kept = stored_work(tab, name)
      if name == open_title(tab) {
        // Only the open moment's decisions and notes may have changed, and then to what's shown.
        if kept != before[index] and kept is some(work) {
          expect letters_of(work) == accepted_letters(tab)
        }

        expect note_of(kept).starts_with(note_of(before[index]))
        expect before[index] is none or kept is not none or name == "Quiet night"
      } else if name == left and step != :reload {
        expect (letters_of(kept), note_of(kept)) == (blend, note)
        expect kept is not none or name == "Quiet night"
      } else {
        expect kept == before[index]
      }
    }
  }
}
