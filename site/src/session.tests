// A moment comes back as it was left, however it is reached.
import random
import test_tabs { open_tab }
import ./page_helpers {
  accepted_letters, note_field, open_chain, open_small_town, open_title, pick,
}
import ./town_steps { TownStep, take_step }

with test_tabs

test "an invented moment is as it was left, after a look at another" {
  tab = open_tab("/")
  tab.click("Chain A, Clear gain")
  tab.click("Take new")
  tab.type(note_field, "Crossed routes")
  pick(tab, "Quiet night")
  pick(tab, "28 riders")
  tab.click("Chain A, Clear gain")
  expect (accepted_letters(tab), tab.value(note_field)) == ("A", "Crossed routes")
}

test "a loaded moment can be had back after a look at another and a reload" {
  tab = open_small_town()
  tab.click("Accept chain D")
  pick(tab, "Quiet night")
  tab.reload()
  pick(tab, "Small town")
  expect accepted_letters(tab) == "D"
}

test "however a moment is reached, it has its last note, and only a flip or Undo changes its blend" {
  set_time_limit(3m)
  var rng = random.new(each(1, 2, 3))
  var steps = TownStep.all.flat_map(it => List.filled(if it == :undo { 6 } else { 3 }, it))
  rng.shuffle(edit steps)

  tab = open_small_town()
  open_chain(tab, "A")
  var name = "Small town", last_note = Map<Text, Text>(), last_blend = Map<Text, Text>()
  for at, step in steps {
    take_step(tab, step, "{at}")
    if step == :write { last_note[name] = "{at}" }

    name = open_title(tab)
    open_chain(tab, "A")
    expect tab.value(note_field) == (last_note.get(name) else "")
    if step is not :flip | :undo | :redo {
      expect accepted_letters(tab) == (last_blend.get(name) else "")
    }

    last_blend[name] = accepted_letters(tab)
  }
}

test "a note stays with its own chain, through Undo, another moment and a reload" {
  tab = open_small_town()
  tab.click("Chain A, Clear gain")
  tab.click("Take new")
  tab.type(note_field, "Crossed routes")
  tab.click("Chain B, Strands a rider")
  expect tab.value(note_field) == ""
  tab.click("Undo")
  pick(tab, "Invent another")
  tab.click("Undo")
  tab.reload()
  tab.click("Chain A, Clear gain")
  expect (tab.value(note_field), accepted_letters(tab)) == ("Crossed routes", "")
}
