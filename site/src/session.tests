import random
import test_tabs { BrowserTab, becomes_true, css, open_tab }
import ./helpers { looped_city, short_town, small_town }
import ./page_helpers {
  accepted_letters, downloaded_plan, downloaded_report, forget_in, leave_room, load, make_room,
  note_field, open_chain, open_on, open_small_town, open_title, pick, stored_works,
}
import ./words { letter }
import ./work { Source }

with test_tabs

test "an invented moment is as it was left, after a look at another" {
  tab = open_tab("/")
  tab.click("Chain A, Clear gain")
  tab.click("Take new")
  tab.type(note_field, "Crossed routes")
  pick(tab, "Quiet night")
  pick(tab, "28 riders")
  tab.click("Chain A, Clear gain")
  expect (accepted_letters(tab), tab.value(note_field)) == ("A", "Crossed routes")
}

test "a loaded moment can be had back after a look at another and a reload" {
  tab = open_small_town()
  tab.click("Accept chain D")
  pick(tab, "Quiet night")
  tab.reload()
  pick(tab, "Small town")
  expect accepted_letters(tab) == "D"
}

test "work that one tab replaces is in the other's menu" {
  first = open_small_town()
  first.click("Accept chain D")
  second = open_tab("/")
  pick(second, "Quiet night")
  second.close()
  expect becomes_true(5s, () => open_title(first) == "Quiet night")
  pick(first, "1 accepted, 0 notes")
  expect (open_title(first), accepted_letters(first)) == ("Small town", "D")
}

test "earlier work can be forgotten, and that can be taken back" {
  tab = open_small_town()
  pick(tab, "Quiet night")
  forget_in(tab, "Small town")
  is_kept = each(true, false)
  if is_kept { tab.click("Keep it") }
  tab.reload()
  tab.click(css("#moment"))
  expect tab.count(css("[role=menuitem]", showing: "Small town")) == Int(is_kept)
}

type Step = flip | write | load_small | load_short | pick_night | undo | redo | reload

fn perform(tab: BrowserTab, step: Step, note: Str) {
  match step {
    :flip => tab.click("Accept chain A")
    :write => tab.type(note_field, note)
    :load_small => load(tab, sheets: Source.of(small_town()), name: "Small town")
    :load_short => load(tab, sheets: Source.of(short_town()), name: "Short town")
    :pick_night => pick(tab, "10 riders")
    :undo => tab.press_in("Take new", "ctrl+z")
    :redo => tab.press_in("Take new", "ctrl+shift+z")
    :reload => tab.reload()
  }
}

test "however a moment is reached, it has its last note, and only a flip or Undo changes its blend" {
  set_time_limit(3m)
  var rng = random.new(each(1, 2, 3))
  var steps = Step.all.flat_map(it => List.filled(if it == :undo { 6 } else { 3 }, it))
  rng.shuffle(edit steps)

  tab = open_small_town()
  open_chain(tab, "A")
  var name = "Small town", last_note = Map<Text, Text>(), last_blend = Map<Text, Text>()
  for at, step in steps {
    perform(tab, step, "{at}")
    if step == :write { last_note[name] = "{at}" }

    name = open_title(tab)
    open_chain(tab, "A")
    expect tab.value(note_field) == (last_note.get(name) else "")
    if step is not :flip | :undo | :redo {
      expect accepted_letters(tab) == (last_blend.get(name) else "")
    }

    last_blend[name] = accepted_letters(tab)
  }
}

test "the page stays on a moment that there's no room to keep, until there is" {
  set_time_limit(2m)
  tab = open_on(looped_city(200, 20))
  tab.click("Accept chain A")
  leave_room(tab, 2000)
  pick(tab, "Quiet night")
  (shown, said) = (open_title(tab), tab.screen())
  tab.reload()
  expect (open_title(tab), accepted_letters(tab)) == ("Small town", "A")
  expect shown == "Small town" and not said.contains("Opened")
  expect said.contains("no room to keep Small town") and said.contains("Forget")

  make_room(tab)
  pick(tab, "Quiet night")
  expect open_title(tab) == "Quiet night" and tab.screen().contains("Opened")
  pick(tab, "Small town")
  expect accepted_letters(tab) == "A"
}

fn no_room_notices(tab: BrowserTab) -> Int {
  tab.count(css("[data-kind=error]", showing: "Forget"))
}

test "an Undo or a Redo that's refused for lack of room can be made later" {
  set_time_limit(2m)
  tab = open_small_town()
  load(tab, sheets: Source.of(short_town()), name: "Short town")
  for (button, from, to) in [
    ("Undo", "Short town", "Small town"), ("Redo", "Small town", "Short town"),
  ] {
    open_chain(tab, "A")
    tab.paste(note_field, "x".repeat(200))
    leave_room(tab, 50)
    tab.click(button)
    tab.click(button)
    pick(tab, "Quiet night")
    expect (open_title(tab), no_room_notices(tab), tab.count(css("#chain-panel"))) == (from, 1, 1)
    make_room(tab)
    tab.click(button)
    expect (open_title(tab), no_room_notices(tab)) == (to, 0) and tab.is_disabled(button)
  }
}

test "with no room, Load plans keeps its draft, Export works, and Forget makes room" {
  set_time_limit(2m)
  tab = open_on(looped_city(40, 20))
  load(tab, sheets: Source.of(short_town()), name: "Short town")
  leave_room(tab, 50)
  load(tab, sheets: Source.of(small_town()), name: "Draft")
  expect (no_room_notices(tab), tab.value("City")) == (1, Source.of(small_town()).city)
  tab.click("Keep draft")
  expect open_title(tab) == "Short town"

  tab.click("Export")
  expect downloaded_plan(tab).contains("Hope") and downloaded_report(tab).contains("Hope")
  tab.click("Close")

  forget_in(tab, "Small town")
  load(tab)
  expect stored_work(tab, "Draft") == Work.on("Draft", small_town())
  expect stored_work(tab, "Short town") is not none and stored_work(tab, "Small town") is none
}

test "Forget is saved though it frees too little, and Keep it says when the room has gone" {
  set_time_limit(2m)
  tab = open_small_town()
  load(tab, sheets: Source.of(looped_city(40, 20)), name: "Loops")
  leave_room(tab, 50)
  pick(tab, "Quiet night")
  forget_in(tab, "Small town")
  expect stored_work(tab, "Small town") is none

  leave_room(tab, 50)
  tab.click("Keep it")
  expect tab.screen().contains("There’s no room to keep Small town.")
  make_room(tab)
  tab.click("Keep it")
  expect stored_work(tab, "Small town") is not none
}

test "Forget saves a note that there was no room for" {
  set_time_limit(2m)
  tab = open_small_town()
  load(tab, sheets: Source.of(short_town()), name: "Short town")
  leave_room(tab, 50)
  open_chain(tab, "A")
  tab.paste(note_field, "x".repeat(200))
  expect note_of(stored_work(tab, "Short town")) == ""
  forget_in(tab, "Small town")
  expect note_of(stored_work(tab, "Short town")) == "x".repeat(200)
}

test "an invented moment that hasn't been touched can be left with no room at all" {
  tab = open_tab("/")
  tab.set_storage_full(true)
  pick(tab, "Quiet night")
  pick(tab, "Stadium")
  expect open_title(tab).starts_with("Stadium")
}

// The work that a new tab would find under this title.
fn stored_work(tab: BrowserTab, name: Str) -> Work? {
  stored_works(tab).first_where(it => it.title == name and not it.is_as_invented())
}

test "however little room there is, saved work stays, and a moment is only left once it's saved" {
  set_time_limit(3m)
  var rng = random.new(each(1, 2, 3))
  var steps = Step.all.flat_map(it => List.filled(if it == :reload { 1 } else { 4 }, it))
  rng.shuffle(edit steps)

  names = ["Small town", "Short town", "Quiet night"]
  tab = open_small_town()
  for step in steps {
    open_chain(tab, "A")
    (left, blend, note) = (open_title(tab), accepted_letters(tab), tab.value(note_field))
    before = names.map(name => stored_work(tab, name))

    // Each of these moments takes from 600 to 1,000 characters.
    leave_room(tab, [50, 50, 50, 200, 700, 1100][rng.below(6)])
    if step == :write {
      tab.paste(note_field, "and so on ".repeat(7))
    } else {
      perform(tab, step, "")
    }

    if tab.is_visible("Cancel") { tab.click("Cancel") }

    for index, name in names {
      kept = stored_work(tab, name)
      if name == open_title(tab) {
        // Only the open moment's decisions and notes may have changed, and then to what's shown.
        if kept != before[index] and kept is some(work) {
          expect letters_of(work) == accepted_letters(tab)
        }

        expect note_of(kept).starts_with(note_of(before[index]))
        expect before[index] is none or kept is not none or name == "Quiet night"
      } else if name == left and step != :reload {
        expect (letters_of(kept), note_of(kept)) == (blend, note)
        expect kept is not none or name == "Quiet night"
      } else {
        expect kept == before[index]
      }
    }
  }
}

fn letters_of(work: Work?) -> Text { (work?.accepted else []).map(letter).join("") }
fn note_of(work: Work?) -> Text { work?.notes.get(0) else "" }

test "a tab that couldn't save doesn't erase what another has saved since" {
  set_time_limit(2m)
  first = open_small_town()
  open_chain(first, "A")
  leave_room(first, 0)
  first.click("Accept chain D")
  make_room(first)

  second = open_tab("/")
  open_chain(second, "A")
  second.type(note_field, "Saved")
  load(second, sheets: Source.of(short_town()), name: "Short town")
  second.close()

  perform(first, each(Step.flip, Step.write, Step.pick_night, Step.undo), "Unsaved")
  expect note_of(stored_work(first, "Small town")) == "Saved"
  expect stored_work(first, "Short town") is not none
}

test "a note stays with its own chain, through Undo, another moment and a reload" {
  tab = open_small_town()
  tab.click("Chain A, Clear gain")
  tab.click("Take new")
  tab.type(note_field, "Crossed routes")
  tab.click("Chain B, Strands a rider")
  expect tab.value(note_field) == ""
  tab.click("Undo")
  pick(tab, "Invent another")
  tab.click("Undo")
  tab.reload()
  tab.click("Chain A, Clear gain")
  expect (tab.value(note_field), accepted_letters(tab)) == ("Crossed routes", "")
}
