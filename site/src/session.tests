import random
import test_tabs { BrowserTab, css, open_tab }
import ./helpers { short_town, small_town }
import ./page_helpers { accepted_letters, open_small_town }
import ./study { Study }
import ./work { Source }

with test_tabs

fn pick(tab: BrowserTab, item: Str) {
  tab.click(css("#moment"))
  tab.click(css("[role=menuitem]", showing: item))
}

test "an invented moment is as it was left, after a look at another" {
  tab = open_tab("/")
  tab.click("Chain A, Clear gain")
  tab.click("Take new")
  tab.type("Note for the report", "Crossed routes")
  pick(tab, "Quiet night")
  pick(tab, "28 riders")
  tab.click("Chain A, Clear gain")
  expect (accepted_letters(tab), tab.value("Note for the report")) == ("A", "Crossed routes")
}

test "a loaded moment can be had back after a look at another and a reload" {
  tab = open_small_town()
  tab.click("Accept chain D")
  pick(tab, "Quiet night")
  tab.reload()
  pick(tab, "Small town")
  expect accepted_letters(tab) == "D"
}

fn load(tab: BrowserTab, name: Str, moment: Study) {
  sheets = Source.of(moment)
  tab.click("Load plans")
  tab.type("City", sheets.city)
  tab.type("Old plan", sheets.old_plan)
  tab.type("New plan", sheets.new_plan)
  tab.type("Name of this moment", name)
  tab.click("Untangle these")
}

type Step = flip | write | load_small | load_short | pick_night | undo | undo_twice | redo | reload

fn perform(tab: BrowserTab, step: Step, note: Str) {
  match step {
    :flip => tab.click("Accept chain A")
    :write => tab.type("Note for the report", note)
    :load_small => load(tab, "Small town", small_town())
    :load_short => load(tab, "Short town", short_town())
    :pick_night => pick(tab, "10 riders")
    :undo => tab.press_in("Take new", "ctrl+z")
    :undo_twice => for _ in 0..2 { tab.press("ctrl+z") }
    :redo => tab.press_in("Take new", "ctrl+shift+z")
    :reload => tab.reload()
  }
}

fn open_first_chain(tab: BrowserTab) { tab.click(css("[aria-label^='Chain A,']")) }

test "however a moment is reached, it has its last note, and only a flip or Undo changes its blend" {
  set_time_limit(3m)
  var rng = random.new(each(1, 2, 3)), steps = Step.all.flat_map(it => List.filled(3, it))
  rng.shuffle(edit steps)

  tab = open_small_town()
  open_first_chain(tab)
  var name = "Small town", last_note = Map<Text, Text>(), last_blend = Map<Text, Text>()
  for at, step in steps {
    perform(tab, step, "Note {at}")
    if step == :write { last_note[name] = "Note {at}" }

    name = tab.texts(css("#moment"))[0]
    open_first_chain(tab)
    expect tab.value("Note for the report") == (last_note.get(name) else "")
    if step is not :flip | :undo | :undo_twice | :redo {
      expect accepted_letters(tab) == (last_blend.get(name) else "")
    }

    last_blend[name] = accepted_letters(tab)
  }
}
