import test_tabs { css, open_tab }
import ./helpers { short_town }
import ./page_helpers { accepted_letters, load, open_chain, open_on, open_small_town, worst_delay }
import ./work { Source }

with test_tabs

test "each stranding chain's panel warns of its own rider, accepted or not" {
  tab = open_on(short_town())
  tab.click(each("All old", "All new"))
  for (letter, name, car) in [("B", "Cal", "K3"), ("C", "Ed", "K4"), ("E", "Ida", "K7")] {
    tab.click("Chain {letter}, Strands a rider")
    warning = "{name} is left with no car. That wait has no end, so the chain is not a saving, "
      + "however the other figures look."
    expect tab.texts(css("#chain-panel h2 span")) == [letter, "Strands a rider"]
    expect tab.texts(css(".summary.warning-box")) == [warning] and tab.is_visible(warning)
    expect tab.texts(css("li.stranded .sentence")) == ["{name} loses {car}, and gets no other."]
    expect tab.texts(css("li.stranded .new-plan .wait")) == ["no car"]
    expect tab.count(css("li.stranded .new-plan .endless")) == 1
  }

  tab.click("Chain A, Clear gain")
  expect tab.texts(css(".summary")) == ["Waiting is down 6 min, and empty driving is down 2.4 km."]
  expect tab.count(css(".warning-box, li.stranded")) == 0
}

test "a chain opens from its row, and shows each rider's wait and empty drive in both plans" {
  tab = open_small_town()
  tab.click("Chain C, Extra pickup")
  expect tab.texts(css(".sentence"))
    == ["C7 takes Fay from C6.", "C6 picks up Gus, who had no car."]
  expect tab.texts(css(".old-plan .wait")) == ["30 s", "no car"]
  expect tab.texts(css(".new-plan .wait")) == ["1 min 30 s", "3 min"]
  expect tab.texts(css(".waits .meters")) == ["0.2 km", "0.6 km", "0.4 km"]
  expect tab.texts(css(".frame .name")) == ["C7", "Fay", "C6", "Gus"]
  expect tab.attribute(css("li:first-child .new-plan .bar"), "style") == "width: 40%;"
  tab.click("Close chain")
  expect tab.count(css("#chain-panel")) == 0
}

test "a chain opens from the map, and pressing one of its plans twice is the same as once" {
  tab = open_small_town()
  tab.click(css("#chain-1 .tag"))
  expect tab.has_text(css(".warning-box"), "Dee is left with no car.")
  expect tab.count(css("#chain-panel .tone-good")) == 0
  tab.click("Take new")
  tab.click("Take new")
  expect accepted_letters(tab) == "B"
  tab.click("Keep old")
  tab.click("Keep old")
  expect accepted_letters(tab) == ""
}

test "of two riders who tie, the summary names the chain's first, and the scoreboard the city's" {
  set_time_limit(2m)
  tab = open_tab("/")
  sheets = Source {
    city: "kind,name,x,y\nrider,Ana,0,0\nrider,Ben,10,0\nrider,Cy,20,0\n"
      + "driver,C1,0,5\ndriver,C2,6,0\ndriver,C3,15,0\ndriver,C4,20,1",
    old_plan: "rider,driver\nAna,C1\nBen,C2\nCy,C3",
    new_plan: "rider,driver\nAna,C2\nBen,C3\nCy,C4",
  }

  load(tab, sheets: sheets)
  tab.click("Accept chain A")
  open_chain(tab, "A")
  summary = tab.texts(css(".summary"))[0]
  expect summary.ends_with("But Ben waits 30 s longer, and 1 other is delayed too.")
  expect worst_delay(tab) == ["+30 s", "Ana"]
}
