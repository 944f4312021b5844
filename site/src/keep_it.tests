// Taking back a Forget.
import test_tabs { BrowserTab, css, open_tab }
import ./helpers { small_town }
import ./invent
import ./page_helpers {
  accepted_letters, fill, forget_in, hear, load, note_field, open_chain, open_title, pick,
  set_limit, stored_works, work_shown,
}
import ./words { letter }
import ./work { Source, Work }

with test_tabs

test "work that Undo has already brought back isn't new work" {
  forgotten = Work { ..invent.sample(:night), accepted: [1] }
  expect restored(forgotten, forgotten) == forgotten
}

fn work_on(tab: BrowserTab) {
  tab.click("Accept chain A")
  open_chain(tab, "A")
  fill(tab, note_field, "Earlier")
  set_limit(tab, "Longest delay", "60")
}

fn says_it_is_gone(tab: BrowserTab) -> Bool {
  tab.screen().contains("earlier work can’t come back")
}

fn morning_opened_afresh() -> BrowserTab {
  tab = open_tab("/")
  work_on(tab)
  pick(tab, "Quiet night")
  forget_in(tab, "Weekday morning")
  pick(tab, "Weekday morning")
  tab
}

test "Keep it brings back the work on a moment that has been opened afresh" {
  set_time_limit(2m)
  tab = morning_opened_afresh()
  tab.click("Keep it")
  expect work_shown(tab) == ("Weekday morning", "A", "Earlier", "60") and not says_it_is_gone(tab)
  tab.reload()
  expect work_shown(tab) == ("Weekday morning", "A", "Earlier", "60")
  pick(tab, "Quiet night")
  tab.click(css("#moment"))
  expect tab.is_visible("1 accepted, 1 note, 1 limit")
}

test "Keep it leaves new work as it is, and says that the earlier work can't come back" {
  set_time_limit(2m)
  tab = morning_opened_afresh()
  tab.click("Accept chain B")
  tab.click("Keep it")
  expect work_shown(tab) == ("Weekday morning", "B", "", "") and says_it_is_gone(tab)
}

test "a name typed since Forget stays when the work comes back, and can't be undone" {
  set_time_limit(2m)
  tab = open_tab("/")
  tab.click("Accept chain A")
  pick(tab, "Quiet night")
  forget_in(tab, "Weekday morning")
  pick(tab, "Weekday morning")
  load(tab, name: "Mine")
  tab.click("Keep it")
  expect (open_title(tab), accepted_letters(tab)) == ("Mine", "A") and tab.is_disabled("Undo")
}

type Kind = invented | renamed | loaded
type Place = unopened | open | left | left_and_undone | open_in_another_tab
type Since = nothing | flip_twice | erased_note | flip | example | note | limit

// Forgets a moment that has work, reaches it again, does something there, and presses Keep it.
// Either the earlier work is back, whole and under its name, or the new work is whole.
fn check_keep_it(kind: Kind, place: Place, since: Since) {
  tab = open_tab("/")
  if kind == :renamed {
    load(tab, sheets: invent.sample(:morning).source, name: "Mine")
  }

  if kind == :loaded { load(tab, sheets: Source.of(small_town()), name: "Mine") }
  work_on(tab)
  open_chain(tab, "C")
  tab.click("Export as an example")
  earlier = stored_works(tab)[0]
  pick(tab, "Quiet night")
  forget_in(tab, earlier.title)

  var expected = copy earlier
  if place != :unopened {
    other = if place == :open_in_another_tab { open_tab("/") } else { tab }
    if kind == :loaded {
      load(other, sheets: Source.of(small_town()), name: "Quiet night")
    } else {
      pick(other, "28 riders")
    }

    open_chain(other, "A")
    match since {
      :nothing => {}
      :flip_twice => for _ in 0..2 { other.click("Accept chain B") }
      :erased_note => for text in ["New", ""] { other.type(note_field, text) }
      :flip => other.click("Accept chain B")
      :example => other.click("Export as an example")
      :note => other.type(note_field, "New")
      :limit => set_limit(other, "Longest wait", "60")
    }

    if since is :flip | :example | :note | :limit { expected = stored_works(other)[0] }
    if place is :left | :left_and_undone { pick(other, "10 riders") }
    hear(tab, other)
  }

  tab.click("Keep it")
  expect says_it_is_gone(tab) == (expected != earlier)
  if place == :left_and_undone { tab.click("Undo") }
  expect stored_works(tab).first_where(it => it.source == earlier.source) == expected
  if place is not :unopened | :left {
    expect open_title(tab) == expected.title
    expect accepted_letters(tab) == expected.accepted.map(letter).join("")
  }
}

test "Keep it brings back any kind of moment, wherever that has got to" {
  set_time_limit(3m)
  check_keep_it(each(Kind.all), each(Place.all), :nothing)
}

test "any new work stays in place of the earlier, unless it has been taken back" {
  set_time_limit(3m)
  (kind, place) = each((Kind.invented, Place.open), (Kind.loaded, Place.left))
  check_keep_it(kind, place, each(Since.all[1..]))
}

test "neither Undo nor Redo erases what Keep it has brought back" {
  set_time_limit(2m)
  tab = morning_opened_afresh()
  (steps, key) = each((0, "ctrl+z"), (1, "ctrl+shift+z"), (2, "ctrl+z"))
  for _ in 0..steps { tab.click("Accept chain B") }
  if steps == 1 { tab.click("Undo") }
  tab.click("Keep it")
  tab.press_in("All old", key)
  expect open_title(tab) == if steps == 0 { "Quiet night" } else { "Weekday morning" }
  pick(tab, "28 riders")
  expect work_shown(tab) == ("Weekday morning", "A", "Earlier", "60")
}
