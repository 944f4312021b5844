import test_tabs { css, open_tab }

test "the help opens at its top, and explains the worst delay, the limits and Best blend"
    with test_tabs {
  tab = open_tab("/")
  tab.resize(1280, 700)
  tab.click("How it works")
  expect tab.bounding_box(css(".help h2")).y > 0.0
  topics = tab.texts(css(".help b"))
  expect topics.has("The worst delay") and topics.has("Your limits") and topics.has("Best blend")
}

test "the help says who counts in the average wait" with test_tabs {
  tab = open_tab("/")
  tab.click("How it works")
  expect tab.has_text(css(".help"), "The average wait counts the riders whom the old plan serves")
}
