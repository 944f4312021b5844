// What's saved has to outlast a lack of room, reloads and other tabs.
import test_tabs { BoundingBox, BrowserTab, css, open_blank_tab, open_tab, wait }
import ./helpers { costly_city, monday, short_town, small_town }
import ./page_helpers {
  accepted_letters, fill, forget_in, hear, leave_room, load, make_room, note_field, open_chain,
  open_small_town, open_title, pick, set_limit, shows_unsaved, stored_works, work_shown,
}
import ./work { Source }

with test_tabs

test "a reload opens the work that was saved on leaving, and not an older version" {
  set_time_limit(2m)
  tab = open_tab("/")
  open_chain(tab, "A")
  fill(tab, note_field, "a".repeat(200))
  pick(tab, "Quiet night")
  pick(tab, "28 riders")
  open_chain(tab, "A")
  leave_room(tab, 20)
  fill(tab, note_field, "b".repeat(300))
  tab.click("Accept chain B")
  pick(tab, "Rainy rush hour")
  expect open_title(tab) == "Rainy rush hour"

  tab.reload()
  expect work_shown(tab) == ("Weekday morning", "B", "b".repeat(300), "")
  pick(tab, "Quiet night")
  make_room(tab)
  tab.reload()
  pick(tab, "28 riders")
  expect work_shown(tab) == ("Weekday morning", "B", "b".repeat(300), "")
}

test "if what was open can't be read, the first moment opens with its own work" {
  set_time_limit(2m)
  tab = open_tab("/")
  tab.click("Accept chain B")
  pick(tab, "Quiet night")
  tab.store(:local, "work", "spoiled")
  tab.reload()
  expect work_shown(tab) == ("Weekday morning", "B", "", "")
  tab.click("Accept chain C")
  expect tab.stored(:local, "work.unread") == "spoiled"
}

test "a tab that opened a moment unsaved leaves the work that another has since saved on it" {
  set_time_limit(3m)
  first = open_tab("/")
  load(first, sheets: Source.of(costly_city(size: 101)), name: "Spare")
  load(first, sheets: Source.of(costly_city(size: 100)), name: "Big")
  load(first, sheets: Source.of(monday()), name: "Small")
  pick(first, "Big")
  pick(first, "Small")
  leave_room(first, 2000)
  pick(first, "Big")

  second = open_tab("/")
  forget_in(second, "Spare")
  pick(second, "Big")
  second.click("Accept chain A")
  open_chain(second, "A")
  second.click("Export as an example")
  fill(second, note_field, "Saved")
  pick(second, "Small")
  hear(first, second)
  second.close()

  pick(first, "Quiet night")
  first.reload()
  pick(first, "Big")
  expect accepted_letters(first) == "A"
  expect work_shown(first) == ("Big", "A", "Saved", "")
  pick(first, "Small")
  expect open_title(first) == "Small"
}

test "a tab with unsaved work on one moment leaves another's work on the next" {
  set_time_limit(2m)
  first = open_small_town()
  load(first, sheets: Source.of(short_town()), name: "Short town")
  pick(first, "Small town")
  open_chain(first, "A")
  leave_room(first, 50)
  fill(first, note_field, "a".repeat(200))
  make_room(first)

  second = open_tab("/")
  pick(second, "Short town")
  second.click("Accept chain B")
  hear(first, second)
  second.close()

  first.click("Accept chain D")
  first.reload()
  expect work_shown(first) == ("Small town", "D", "a".repeat(200), "")
  pick(first, "Short town")
  expect work_shown(first) == ("Short town", "B", "", "")
}

test "a tab that hasn't heard of another's save doesn't write over it" {
  set_time_limit(2m)
  tab = open_small_town()
  open_chain(tab, "A")
  theirs = Work { ..Work.on("Small town", small_town()), accepted: [2] }
  tab.store(:local, open_key, json.encode(theirs), is_heard: false)
  match each("flip", "note", "leave") {
    "flip" => tab.click("Accept chain D")
    "note" => tab.paste(note_field, "Mine")
    else => pick(tab, "Quiet night")
  }

  expect stored_works(tab).filter(it => it.source == theirs.source) == [theirs]
}

test "a moment that was left for one that opened unsaved can be forgotten, to make room" {
  set_time_limit(2m)
  tab = open_small_town()
  leave_room(tab, 1200)
  pick(tab, "Rainy rush hour")
  expect stored_works(tab).map(it => it.title) == ["Small town", "Small town"]
  forget_in(tab, "Small town")
  expect stored_works(tab).is_empty()
  tab.reload()
  expect open_title(tab) == "Weekday morning"
}

// This is as the page saved them when it used slots.
fn earlier_save(title: Str, plan: Str, accepted: Str, note: Str) -> Text {
  `{"title":"`
    + title
    + `","source":{"city":"kind,name,x,y,seconds\nrider,Ana,0,0,0\n`
    + `driver,C1,5,0,0\ndriver,C2,1,0,0\n","old_plan":"rider,driver\nAna,C1\n",`
    + `"new_plan":"rider,driver\n`
    + plan
    + `\n"},"accepted":[`
    + accepted
    + `],"examples":[0],`
    + `"notes":[[0,"`
    + note
    + `"]],"delay":60}`
}

test "work that an earlier page saved opens whole, under its name" {
  set_time_limit(2m)
  tab = open_blank_tab()
  left = [
    earlier_save("Dropped", "Ana,", "0", "Left"),
    earlier_save("Monday", "Ana,C2", "", "Older"),
  ]
  tab.store(:local, "shelf", `{"works":[` + left.join(",") + "]}")
  tab.store(:local, "work", earlier_save("Monday", "Ana,C2", "0", "Newer"))
  tab.visit("/")
  expect work_shown(tab) == ("Monday", "A", "Newer", "60")
  pick(tab, "Dropped")
  expect work_shown(tab) == ("Dropped", "A", "Left", "60")
  pick(tab, "Monday")
  expect work_shown(tab) == ("Monday", "A", "Newer", "60")
}

test "a sign shows for as long as a change is unsaved, whatever is dismissed" {
  set_time_limit(2m)
  tab = open_tab("/")
  tab.click("Accept chain A")
  expect not shows_unsaved(tab)

  leave_room(tab, 0)
  tab.click("Accept chain B")
  tab.click("Dismiss")
  expect shows_unsaved(tab) and tab.count("Dismiss") == 0
  tab.click("Accept chain C")
  expect shows_unsaved(tab)
  open_chain(tab, "A")
  tab.paste(note_field, "Mine")
  expect shows_unsaved(tab)
  set_limit(tab, "Longest delay", "60")
  wait(10m)
  expect shows_unsaved(tab)

  make_room(tab)
  tab.click("Accept chain D")
  expect not shows_unsaved(tab)
  tab.reload()
  expect work_shown(tab) == ("Weekday morning", "ABCD", "Mine", "60")
}

// Where the map is on the page, however far that has scrolled.
fn map_place(tab: BrowserTab) -> List<F64> {
  (map, top) = (tab.bounding_box(css("#map")), tab.bounding_box(css(".top-bar")))
  [map.x, map.y - top.y, map.width, map.height].map(it => it.round())
}

fn are_apart(a: BoundingBox, b: BoundingBox) -> Bool {
  a.x + a.width <= b.x or b.x + b.width <= a.x or a.y + a.height <= b.y or b.y + b.height <= a.y
}

test "the sign stays in view as the page scrolls, covers no control, and doesn't move the map" {
  set_time_limit(2m)
  tab = open_tab("/")
  width = each(320, 390, 800, 1050, 1280)
  tab.resize(width, 700)
  before = map_place(tab)
  tab.set_storage_full(true)
  tab.click("Accept chain B")
  tab.click("Dismiss")
  for control in ["Accept chain J", "Longest delay", "Export"] {
    tab.focus(control)
    sign = tab.bounding_box(css(".unsaved"))
    expect 0.0 <= sign.x <= F64(width) - sign.width and 0.0 <= sign.y <= 700.0 - sign.height
    expect tab.bounding_boxes(css("button, input, select, #map")).all(it => are_apart(it, sign))
    expect map_place(tab) == before
  }
}

test "the sign and its notice go when the change is taken back" {
  tab = open_tab("/")
  tab.set_storage_full(true)
  tab.click("Accept chain B")
  notice = "Your changes couldn’t be saved on this device."
  expect shows_unsaved(tab) and tab.is_visible(notice)
  tab.click("Undo")
  expect not shows_unsaved(tab) and not tab.is_visible(notice)
}

test "decisions outlast a reload" {
  tab = open_small_town()
  tab.click("Accept chain D")
  tab.reload()
  expect accepted_letters(tab) == "D"
}

test "saved work that makes no sense gives way to the first moment" {
  set_time_limit(2m)
  tab = open_small_town()
  saved = tab.stored(:local, "work") else panic("the town was saved")
  (right, wrong) = each(
    (`"accepted":[]`, `"accepted":[5]`),
    (`"accepted":[]`, `"accepted":[1,1]`),
    ("Ana,C1", "Ana,C2"),
  )
  tab.store(:local, "work", saved.replace(right, wrong))
  tab.reload()
  expect tab.is_visible("Weekday morning")
}
