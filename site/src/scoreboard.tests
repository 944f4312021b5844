import test_tabs { css }
import ./helpers { short_town }
import ./page_helpers { open_on }
import ./words

with test_tabs

// The short town's chains, as they were worked out by hand.
data Chain { letter: Text, stranded: Int, picked_up: Int, wait: Int, meters: Int }

const chains: List<Chain> = [
  Chain { letter: "A", stranded: 0, picked_up: 0, wait: -360, meters: -2400 },
  Chain { letter: "B", stranded: 1, picked_up: 1, wait: 0, meters: -1400 },
  Chain { letter: "C", stranded: 1, picked_up: 1, wait: 0, meters: -2000 },
  Chain { letter: "D", stranded: 0, picked_up: 1, wait: 0, meters: 600 },
  Chain { letter: "E", stranded: 1, picked_up: 0, wait: 0, meters: -1000 },
]

test "every blend that strands a rider warns, whether it newly serves fewer, as many or more" {
  set_time_limit(2m)
  tab = open_on(short_town())
  var blend = List<Chain>()

  // Flipping the chains in this order visits all of their blends.
  for letter in "A B A C A B A D A B A C A B A E A B A C A B A D A B A C A B A E".words() {
    tab.click("Accept chain {letter}")
    blend = chains.filter(it => blend.has(it) != (it.letter == letter))
    (stranded, picked_up) = (blend.sum(it => it.stranded), blend.sum(it => it.picked_up))
    (wait, meters) = (blend.sum(it => it.wait), blend.sum(it => it.meters))

    expect tab.texts(css("#served .figure")) == ["{6 + picked_up - stranded} of 9"]
    expect tab.texts(css("#served .danger")) == counted(stranded, "stranded")
    expect tab.texts(css("#served .success")) == counted(picked_up, "newly served")
    expect tab.is_visible("The same riders as the old plan") == (stranded + picked_up == 0)

    note = if stranded > 0 {
      "Stranding chains aren’t counted"
    } else {
      "For riders with a car in both"
    }

    expect tab.texts(css("#waiting dd")) == [words.signed_duration(wait), note]
    expect tab.is_visible(note) and tab.is_visible(css("#served .danger")) == (stranded > 0)
    expect tab.count(css("#waiting .tone-bad")) == Int(stranded > 0)
    expect tab.count(css("#waiting .tone-good")) == Int(stranded == 0 and wait < 0)

    expect tab.texts(css("#driving dd"))
      == [words.driving_figure(meters, 0).text, "8.0 km → {words.distance(8000 + meters)}"]
    expect tab.count(css("#driving .tone-good")) == Int(stranded == 0 and meters < 0)
  }
}

fn counted(count: Int, what: Str) -> List<Text> {
  if count > 0 { ["{count} {what}"] } else { [] }
}
