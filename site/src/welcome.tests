import test_tabs { css }
import ./helpers { short_town }
import ./page_helpers { open_on, open_small_town }

with test_tabs

test "each suggestion has its own chain's gist, though a chain between them is passed over" {
  tab = open_on(short_town())
  expect tab.texts(css("#welcome li :is(.letter, b, small)")).chunks(3).map(row => row.join(" | "))
    == [
      "A | The biggest saving | −6 min waiting, −2.4 km empty",
      "C | A false economy | Strands a rider, so it’s not a saving",
      "D | Room for one more | 0 s waiting, +0.6 km empty",
    ]
}

test "the welcome counts the differences, and leads to the chains that are worth a look" {
  tab = open_small_town()
  expect tab.is_visible("8 differences, in 5 chains")
  expect tab.texts(css("#welcome small")) == [
    "−4 min waiting, −1.6 km empty",
    "Strands a rider, so it’s not a saving",
    "+1 min waiting, +0.8 km empty",
    "+1 min 45 s waiting, +0.6 km empty",
  ]
  tab.click("A false economy")
  expect tab.has_text(css("#chain-panel"), "Dee loses C4")
    and tab.is_checked("Export as an example")
}
