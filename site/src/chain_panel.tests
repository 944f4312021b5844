import test_tabs { css }
import ./helpers { short_town }
import ./page_helpers { open_on }

with test_tabs

test "each stranding chain's panel warns of its own rider, accepted or not" {
  tab = open_on(short_town())
  tab.click(each("All old", "All new"))
  for (letter, name, car) in [("B", "Cal", "K3"), ("C", "Ed", "K4"), ("E", "Ida", "K7")] {
    tab.click("Chain {letter}, Strands a rider")
    warning = "{name} is left with no car. That wait has no end, so the chain is not a saving, "
      + "however the other figures look."
    expect tab.texts(css("#chain-panel h2 span")) == [letter, "Strands a rider"]
    expect tab.texts(css(".summary.warning-box")) == [warning] and tab.is_visible(warning)
    expect tab.texts(css("li.stranded .sentence")) == ["{name} loses {car}, and gets no other."]
    expect tab.texts(css("li.stranded .new-plan .wait")) == ["no car"]
    expect tab.count(css("li.stranded .new-plan .endless")) == 1
  }

  tab.click("Chain A, Clear gain")
  expect tab.texts(css(".summary")) == ["Waiting is down 6 min, and empty driving is down 2.4 km."]
  expect tab.count(css(".warning-box, li.stranded")) == 0
}
