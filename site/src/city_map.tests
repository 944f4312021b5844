import test_tabs { css, wait }
import ./helpers { short_town }
import ./page_helpers { open_on }

with test_tabs

test "each card has its own verdict, and just the accepted chains' riders are marked stranded" {
  set_time_limit(2m)
  tab = open_on(short_town())
  tab.click("Accept chain C")
  tab.click("Accept chain E")
  tab.click("Untangled")
  wait(2s)
  expect tab.texts(css(".backing .title"))
    == ["Clear gain", "Strands a rider", "Strands a rider", "Extra pickup", "Strands a rider"]
  expect tab.count(css(".backing .verdict-strands")) == 3
  expect [0, 1, 2, 3, 4].map(chain => tab.count(css("#chain-{chain} .stranded"))) == [0, 0, 1, 0, 1]
}
