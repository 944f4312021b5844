// A moment's name only changes when the analyst changes it.
import random
import test_tabs { open_tab, wait }
import ./helpers { monday, paying_town, slow_town }
import ./invent
import ./keep_it
import ./page_helpers {
  accepted_letters, fill, kept_in_menu, load, note_field, open_chain, open_on, open_title, pick,
  set_limit, stored_works, work_shown,
}
import ./work { Source, Work }

with test_tabs

test "Keep it brings back a moment's name, unless another has been typed since" {
  forgotten = Work { ..invent.sample(:night), title: "Mine", accepted: [1] }
  (since, name) = each(
    ("Quiet night", "Mine"),
    ("Monday (edited)", "Mine"),
    ("Untitled moment", "Mine"),
    ("Typed", "Typed"),
  )
  expect keep_it.restored(forgotten, Work { ..invent.sample(:night), title: since })
    == Work { ..forgotten, title: name }
}

fn mondays_sheets() -> Source { Source.of(monday()) }

fn changed_sheets() -> Source {
  Source { ..mondays_sheets(), new_plan: "rider,driver\nAna,\n" }
}

test "changed sheets under the same name are marked as edited, once, and have no limits" {
  set_time_limit(2m)
  tab = open_tab("/")
  set_limit(tab, "Longest delay", "60")
  load(tab, sheets: Source.of(paying_town(ben: "123e4567-e89b-12d3-a456-426614174000")))
  expect open_title(tab) == "Weekday morning (edited)"
  expect tab.is_visible("Opened Weekday morning (edited). Undo can bring back Weekday morning.")
  expect tab.value("Longest delay") == ""
  load(tab, new_plan: "rider,driver")
  expect open_title(tab) == "Weekday morning (edited)"
}

test "a name is left as it is if it's new, or if the sheets say what they did" {
  set_time_limit(2m)
  tab = open_on(slow_town())
  load(tab)
  expect open_title(tab) == "Small town"
  load(tab, new_plan: "rider,driver\n\nCy,C3\nAna,C2")
  expect open_title(tab) == "Small town"
  load(tab, new_plan: "rider,driver", name: "Mine")
  expect open_title(tab) == "Mine"
}

test "a kept moment's sheets open under its own name, unless another is typed" {
  set_time_limit(2m)
  tab = open_tab("/")
  load(tab, sheets: Source.of(monday()), name: "Monday")
  tab.click("Accept chain A")
  open_chain(tab, "A")
  fill(tab, note_field, "Mine")
  pick(tab, "Quiet night")
  load(tab, sheets: mondays_sheets())
  expect work_shown(tab) == ("Monday", "A", "Mine", "")
  expect tab.is_visible("Opened Monday. Undo can bring back Quiet night.")

  pick(tab, "Quiet night")
  load(tab, sheets: mondays_sheets(), name: "Tuesday")
  expect work_shown(tab) == ("Tuesday", "A", "Mine", "") and kept_in_menu(tab).is_empty()
  tab.click("Undo")
  expect (open_title(tab), kept_in_menu(tab)) == ("Quiet night", ["Monday 1 accepted, 1 note"])
  tab.click("Redo")
  expect work_shown(tab) == ("Tuesday", "A", "Mine", "")
}

test "sheets that are changed and changed back are the first moment again" {
  set_time_limit(2m)
  tab = open_tab("/")
  load(tab, sheets: Source.of(monday()), name: "Monday")
  load(tab, sheets: changed_sheets())
  expect open_title(tab) == "Monday (edited)"
  load(tab, sheets: mondays_sheets())
  expect (open_title(tab), kept_in_menu(tab)) == ("Monday", ["Monday (edited) 0 accepted, 0 notes"])
}

test "an invented moment opens under the name that it was given" {
  set_time_limit(2m)
  name = "For Tuesday’s meeting"
  tab = open_tab("/")
  load(tab, name: name)
  tab.click("Accept chain B")
  pick(tab, "Quiet night")
  pick(tab, "Weekday morning")
  expect (open_title(tab), accepted_letters(tab)) == (name, "B")
  tab.click("Undo")
  expect (open_title(tab), kept_in_menu(tab)) == ("Quiet night", ["{name} 1 accepted, 0 notes"])
}

test "renaming the open moment is one step of Undo, and opens nothing" {
  tab = open_tab("/")
  load(tab, name: "  Mine ")
  expect open_title(tab) == "Mine" and stored_works(tab)[0].title == "Mine"
  expect not tab.screen().contains("Opened")
  tab.click("Undo")
  expect open_title(tab) == "Weekday morning" and tab.is_disabled("Undo")
  tab.click("Redo")
  expect open_title(tab) == "Mine"
}

type Step = pick_invented | load_alone | load_blank | load_named | undo | redo

// A step of Undo: where it led from and to, and any name that it replaced, with the new one.
data Move { from: Int, to: Int, renaming: (Text, Text)? }

test "however a moment is reached, only typing a name or taking that back renames it" {
  set_time_limit(3m)
  var rng = random.new(each(1, 2, 3))
  var steps =
    Step.all.flat_map(it => List.filled(if it is :load_alone | :undo { 6 } else { 3 }, it))
  rng.shuffle(edit steps)

  invented = [invent.sample(:morning), invent.sample(:night)]
  sheets = invented.map(it => it.source) + [mondays_sheets(), changed_sheets()]
  var names = Map.of([0, 1], at => (at, invented[at].title))
  var open = 0, done = List<Move>(), undone = List<Move>()
  tab = open_tab("/")
  for at, step in steps {
    var to = rng.below(if step == :pick_invented { 2 } else { 4 })
    var renaming: (Text, Text)? = none
    match step {
      :pick_invented => pick(tab, ["28 riders", "10 riders"][to])
      :load_alone => {
        load(tab, sheets: sheets[to])
        if not names.has(to) {
          names[to] = "{names[open].replace(" (edited)", "")} (edited)"
        }
      }
      :load_blank => {
        load(tab, sheets: sheets[to], name: " ")
        if not names.has(to) {
          names[to] = if names[open] == "Untitled moment" {
            "Untitled moment (edited)"
          } else {
            "Untitled moment"
          }
        }
      }
      :load_named => {
        load(tab, sheets: sheets[to], name: "N{at}")
        renaming = names.get(to).map(former => (former, "N{at}"))
        names[to] = "N{at}"
      }
      :undo => {
        move = done.pop() else continue
        tab.click("Undo")
        if move.renaming is some((former, _)) { names[move.to] = former }
        to = move.from
        undone.push(move)
      }
      :redo => {
        move = undone.pop() else continue
        tab.click("Redo")
        if move.renaming is some((_, typed)) { names[move.to] = typed }
        to = move.to
        done.push(move)
      }
    }

    if step is not :undo | :redo and (to != open or renaming is not none) {
      done.push(Move { from: open, to, renaming })
      undone.clear()
    }

    open = to
    expect open_title(tab) == names[open]
    kept = stored_works(tab) + invented
    for moment, name in names {
      expect kept.first_where(it => it.source == sheets[moment])?.title == name
    }

    // The toasts would pile up over the dialog's buttons.
    wait(6s)
  }
}

test "a draft whose name was left alone follows a renaming that's taken back" {
  tab = open_tab("/")
  load(tab, sheets: invent.sample(:morning).source, name: "Mine")
  tab.click("Load plans")
  tab.press_in("Name of this moment", "escape")
  tab.click("Undo")
  tab.click("Load plans")
  expect tab.value("Name of this moment") == "Weekday morning"
}
