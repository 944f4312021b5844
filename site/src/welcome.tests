import test_tabs { css }
import ./helpers { short_town }
import ./page_helpers { open_on }

with test_tabs

test "each suggestion has its own chain's gist, though a chain between them is passed over" {
  tab = open_on(short_town())
  expect tab.texts(css("#welcome li :is(.letter, b, small)")).chunks(3).map(row => row.join(" | "))
    == [
      "A | The biggest saving | −6 min waiting, −2.4 km empty",
      "C | A false economy | Strands a rider, so it’s not a saving",
      "D | Room for one more | 0 s waiting, +0.6 km empty",
    ]
}
