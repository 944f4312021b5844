// What a reload opens. See also no_room.tests and two_tabs.tests.
import test_tabs { open_blank_tab, open_tab }
import ./page_helpers { accepted_letters, open_small_town, pick, work_shown }

with test_tabs

test "if what was open can't be read, the first moment opens with its own work" {
  set_time_limit(2m)
  tab = open_tab("/")
  tab.click("Accept chain B")
  pick(tab, "Quiet night")
  tab.store(:local, "work", "spoiled")
  tab.reload()
  expect work_shown(tab) == ("Weekday morning", "B", "", "")
  tab.click("Accept chain C")
  expect tab.stored(:local, "work.unread") == "spoiled"
}

// This is as the page saved them when it used slots.
fn earlier_save(title: Str, plan: Str, accepted: Str, note: Str) -> Text {
  `{"title":"`
    + title
    + `","source":{"city":"kind,name,x,y,seconds\nrider,Ana,0,0,0\n`
    + `driver,C1,5,0,0\ndriver,C2,1,0,0\n","old_plan":"rider,driver\nAna,C1\n",`
    + `"new_plan":"rider,driver\n`
    + plan
    + `\n"},"accepted":[`
    + accepted
    + `],"examples":[0],`
    + `"notes":[[0,"`
    + note
    + `"]],"delay":60}`
}

test "work that an earlier page saved opens whole, under its name" {
  set_time_limit(2m)
  tab = open_blank_tab()
  left = [
    earlier_save("Dropped", "Ana,", "0", "Left"),
    earlier_save("Monday", "Ana,C2", "", "Older"),
  ]
  tab.store(:local, "shelf", `{"works":[` + left.join(",") + "]}")
  tab.store(:local, "work", earlier_save("Monday", "Ana,C2", "0", "Newer"))
  tab.visit("/")
  expect work_shown(tab) == ("Monday", "A", "Newer", "60")
  pick(tab, "Dropped")
  expect work_shown(tab) == ("Dropped", "A", "Left", "60")
  pick(tab, "Monday")
  expect work_shown(tab) == ("Monday", "A", "Newer", "60")
}

test "decisions outlast a reload" {
  tab = open_small_town()
  tab.click("Accept chain D")
  tab.reload()
  expect accepted_letters(tab) == "D"
}

test "saved work that makes no sense gives way to the first moment" {
  set_time_limit(2m)
  tab = open_small_town()
  saved = tab.stored(:local, "work") else panic("the town was saved")
  (right, wrong) = each(
    (`"accepted":[]`, `"accepted":[5]`),
    (`"accepted":[]`, `"accepted":[1,1]`),
    ("Ana,C1", "Ana,C2"),
  )
  tab.store(:local, "work", saved.replace(right, wrong))
  tab.reload()
  expect tab.is_visible("Weekday morning")
}
