// Two tabs share what's saved, and neither may write over the other's work.
import json
import random
import test_tabs { BrowserTab, becomes_true, css, open_tab }
import ./helpers { costly_city, monday, short_town, small_town }
import ./invent { Setting }
import ./page_helpers {
  accepted_letters, fill, forget_in, hear, kept_in_menu, leave_room, listed_letters, load,
  make_room, note_field, note_of, open_chain, open_small_town, open_title, pick, shows_unsaved,
  stored_work, stored_works, work_shown,
}
import ./saving { open_key }
import ./town_steps { TownStep, take_step }
import ./words { letter }
import ./work { Source, Work }

with test_tabs

test "two tabs share the work, and neither can undo the other's" {
  first = open_small_town()
  second = open_tab("/")
  first.click("Accept chain A")
  first.click("Chain E, Clear loss")
  expect becomes_true(5s, () => accepted_letters(second) == "A")
  second.click("Accept chain C")
  expect becomes_true(5s, () => accepted_letters(first) == "AC")
  expect first.is_disabled("Undo")

  // This moment has no chain E.
  pick(second, "Quiet night")
  expect becomes_true(5s, () => listed_letters(first) == "ABCD")
  expect first.count(css("#chain-panel")) == 0
}

test "work that one tab replaces is in the other's menu" {
  first = open_small_town()
  first.click("Accept chain D")
  second = open_tab("/")
  pick(second, "Quiet night")
  second.close()
  expect becomes_true(5s, () => open_title(first) == "Quiet night")
  pick(first, "1 accepted, 0 notes")
  expect (open_title(first), accepted_letters(first)) == ("Small town", "D")
}

test "a tab that hasn't heard of another's save doesn't write over it" {
  set_time_limit(2m)
  tab = open_small_town()
  open_chain(tab, "A")
  theirs = Work { ..Work.on("Small town", small_town()), accepted: [2] }
  tab.store(:local, open_key, json.encode(theirs), is_heard: false)
  match each("flip", "note", "leave") {
    "flip" => tab.click("Accept chain D")
    "note" => tab.paste(note_field, "Mine")
    else => pick(tab, "Quiet night")
  }

  expect stored_works(tab).filter(it => it.source == theirs.source) == [theirs]
}

test "a tab that couldn't save doesn't erase what another has saved since" {
  set_time_limit(2m)
  first = open_small_town()
  open_chain(first, "A")
  leave_room(first, 0)
  first.click("Accept chain D")
  make_room(first)

  second = open_tab("/")
  open_chain(second, "A")
  second.type(note_field, "Saved")
  load(second, sheets: Source.of(short_town()), name: "Short town")
  second.close()

  take_step(
    first,
    each(TownStep.flip, TownStep.write, TownStep.pick_night, TownStep.undo),
    "Unsaved",
  )
  expect note_of(stored_work(first, "Small town")) == "Saved"
  expect stored_work(first, "Short town") is not none
}

test "a tab that opened a moment unsaved leaves the work that another has since saved on it" {
  set_time_limit(3m)
  first = open_tab("/")
  load(first, sheets: Source.of(costly_city(size: 101)), name: "Spare")
  load(first, sheets: Source.of(costly_city(size: 100)), name: "Big")
  load(first, sheets: Source.of(monday()), name: "Small")
  pick(first, "Big")
  pick(first, "Small")
  leave_room(first, 2000)
  pick(first, "Big")

  second = open_tab("/")
  forget_in(second, "Spare")
  pick(second, "Big")
  second.click("Accept chain A")
  open_chain(second, "A")
  second.click("Export as an example")
  fill(second, note_field, "Saved")
  pick(second, "Small")
  hear(first, second)
  second.close()

  pick(first, "Quiet night")
  first.reload()
  pick(first, "Big")
  expect accepted_letters(first) == "A"
  expect work_shown(first) == ("Big", "A", "Saved", "")
  pick(first, "Small")
  expect open_title(first) == "Small"
}

test "a tab with unsaved work on one moment leaves another's work on the next" {
  set_time_limit(2m)
  first = open_small_town()
  load(first, sheets: Source.of(short_town()), name: "Short town")
  pick(first, "Small town")
  open_chain(first, "A")
  leave_room(first, 50)
  fill(first, note_field, "a".repeat(200))
  make_room(first)

  second = open_tab("/")
  pick(second, "Short town")
  second.click("Accept chain B")
  hear(first, second)
  second.close()

  first.click("Accept chain D")
  first.reload()
  expect work_shown(first) == ("Small town", "D", "a".repeat(200), "")
  pick(first, "Short town")
  expect work_shown(first) == ("Short town", "B", "", "")
}

test "a tab says why it can't leave: first for lack of room, and then for another's newer work" {
  set_time_limit(2m)
  first = open_tab("/")
  leave_room(first, 0)
  first.click("Accept chain A")
  pick(first, "Quiet night")
  expect open_title(first) == "Weekday morning"
  expect first.is_visible(
    "There’s no room to keep Weekday morning in this browser, so it’s still open. "
      + "The menu has no earlier moment to Forget, but you can Export this one."
  )

  make_room(first)
  second = open_tab("/")
  second.click("Accept chain B")
  hear(first, second)
  pick(first, "Quiet night")
  expect (open_title(first), accepted_letters(first)) == ("Weekday morning", "A")
  expect shows_unsaved(first)
  expect first.is_visible(
    "Weekday morning isn’t saved, and another tab has saved since. "
      + "Export it if you need it, and reload."
  )

  first.reload()
  expect accepted_letters(first) == "B"
}

test "a Forget in another tab leaves the open moment as it is, and clears Undo" {
  set_time_limit(2m)
  first = open_tab("/")
  first.click("Accept chain A")
  pick(first, "Quiet night")
  first.click("Accept chain B")
  second = open_tab("/")
  forget_in(second, "Weekday morning")
  expect becomes_true(5s, () => first.is_disabled("Undo"))
  expect (open_title(first), accepted_letters(first)) == ("Quiet night", "B")
  expect kept_in_menu(first).is_empty()
}

// The rest of this file is one test, in which two tabs take drawn steps with a drawn amount of
// room.

const moments: List<Setting> = [:night, :morning, :stadium]

// It's an example in each of those moments, so it has a field for a note.
const noted_chain = "D"

// What has been done to a moment: its accepted chains, and the length of the note on chain D.
data Progress { letters: Text = "", note: Int = 0 }

fn saved_progress(tab: BrowserTab) -> Map<Setting, Progress> {
  works = stored_works(tab)
  Map.of(moments, moment => {
    work = works.first_where(it => it.title == moment.title) else return (moment, Progress {})
    (
      moment,
      Progress {
        letters: work.accepted.map(letter).join(""),
        note: (work.notes.get(3) else "").size,
      },
    )
  })
}

// `base` is what was saved of the moment when the tab last showed just that.
data Shown { moment: Setting, progress: Progress, base: Progress }

// Reads what the tab shows, and checks its sign. `before` is what it last showed, unless it's new.
fn look(tab: BrowserTab, saved: Map<Setting, Progress>, before: Shown?) -> Shown {
  if tab.count(css("#chain-panel")) == 0 { open_chain(tab, noted_chain) }
  title = open_title(tab)
  moment = moments.first_where(it => it.title == title) else panic("no other is opened")
  progress = Progress { letters: accepted_letters(tab), note: tab.value(note_field).size }

  // The sign is there just when a reload would show something else.
  reopened = Work.from_saved(tab.stored(:local, "work") else "")?.title else "Weekday morning"
  expect shows_unsaved(tab) == (title != reopened or progress != saved[moment])

  is_ahead = before?.moment == moment and progress != saved[moment]
  Shown { moment, progress, base: if is_ahead and before is some(it) { it.base } else { progress } }
}

type Step = flip | lengthen | clear | pick_one | forget | undo | reload

fn perform(tab: BrowserTab, step: Step, moment: Setting) {
  match step {
    :flip => tab.click("Accept chain B")
    :lengthen => tab.paste(note_field, "x".repeat(100))
    :clear => tab.type(note_field, "")
    :pick_one => pick(tab, "{moment.riders} riders")
    :undo => tab.press_in("Take new", "ctrl+z")
    :reload => tab.reload()
    :forget => {
      tab.click(css("#moment"))
      is_listed = tab.count(css("[role=menuitem]", showing: moment.title)) == 2
      tab.press("escape")
      if is_listed { forget_in(tab, moment.title) }
    }
  }
}

// A step is drawn from these, so one that's repeated comes more often.
const mix: List<Step> = [
  :flip, :flip, :lengthen, :lengthen, :lengthen, :clear, :pick_one, :pick_one, :pick_one, :pick_one,
  :forget, :undo, :reload,
]

// One step, with what its tab showed and what was saved, before it and after.
data Turn {
  step: Step,
  target: Setting,
  has_room: Bool,
  was: Shown,
  now: Shown,
  saved_before: Map<Setting, Progress>,
  saved_after: Map<Setting, Progress>,

  // The moments that weren't in storage at all, which isn't the same as being saved blank.
  missing: List<Setting>,
}

fn Turn.has_left(self) -> Bool { @now.moment != @was.moment }

// Whether the tab began the step with no newer work from the other tab in its way.
fn Turn.was_up_to_date(self) -> Bool {
  @saved_before[@was.moment] == @was.base or @missing.has(@was.moment)
}

// Undo can go back to a moment that has been forgotten.
fn Turn.brought_back(self, moment: Setting) -> Bool {
  @step == :undo and @has_left() and moment == @now.moment and @missing.has(moment)
}

// Saved work is only dropped by Forget, and only changed by a tab that had its latest version open.
fn Turn.check_saved_work_stays(self) {
  for moment in moments {
    if @saved_after[moment] == @saved_before[moment] or @brought_back(moment) { continue }
    if @step == :forget and moment == @target and moment != @was.moment {
      expect @saved_after[moment] == Progress {}
    } else {
      expect moment == @was.moment and @was_up_to_date()
      expect @saved_after[moment] == if @has_left() { @was.progress } else { @now.progress }
    }
  }
}

fn Turn.check_latest_work_opens(self) {
  if (@has_left() or @step == :reload) and not @brought_back(@now.moment) {
    expect @now.progress == @saved_after[@now.moment]
  }
}

fn Turn.check_changes_are_saved_on_leaving(self) {
  if @has_left() and @step != :reload and @was.progress != @was.base {
    expect @saved_after[@was.moment] == @was.progress
  }
}

// A page that refused every step would pass the other checks.
fn Turn.check_room_is_used(self) {
  if not @has_room or not @was_up_to_date() { return }
  if @step == :flip { expect @now.progress == @saved_after[@now.moment] }
  if @step == :pick_one { expect @now.moment == @target }
}

// Every moment starts with a note, so that each has work to lose.
fn open_with_notes() -> BrowserTab {
  tab = open_tab("/")
  for moment in moments {
    perform(tab, :pick_one, moment)
    open_chain(tab, noted_chain)
    fill(tab, note_field, "x".repeat(300))
  }

  tab
}

// A session is slow, so there are few, and three are kept for what they have caught. Any change to
// `mix` or to the order of the draws gives these seeds other sessions.
const seeds = [
  // The page once left a moment whose change it hadn't saved, and didn't show "Not saved".
  3,
  // It once put an older version of a moment in place of the saved one.
  6,
  // This is an ordinary session, which has caught nothing yet.
  1,
  // One tab takes back every decision while the other has an unsaved note. That blank save is newer
  // work too, and mustn't be taken for a Forget.
  16,
]

test "whatever the room and the other tab, saved work only gives way to Forget or to a change of it" {
  set_time_limit(5m)
  var rng = random.new(each(seeds))
  tabs = [open_with_notes(), open_tab("/")]
  var saved = saved_progress(tabs[0])
  var shown = tabs.map(tab => look(tab, saved, none))
  for _ in 0..40 {
    (actor, step, target) = (rng.below(2), mix[rng.below(mix.size)], moments[rng.below(3)])
    (tab, other, was) = (tabs[actor], tabs[1 - actor], shown[actor])
    has_room = rng.below(3) == 0
    if has_room { make_room(tab) } else { leave_room(tab, 50) }
    titles = stored_works(tab).map(work => work.title)
    missing = moments.filter(it => not titles.has(it.title))

    perform(tab, step, target)
    hear(other, tab)
    saved_before = replace(edit saved, saved_progress(tab))
    now = look(tab, saved, if step == :reload { none } else { was })

    turn = Turn { step, target, has_room, was, now, saved_before, saved_after: saved, missing }
    turn.check_saved_work_stays()
    turn.check_latest_work_opens()
    turn.check_changes_are_saved_on_leaving()
    turn.check_room_is_used()

    shown[actor] = now
    shown[1 - actor] = look(other, saved, shown[1 - actor])
  }
}
