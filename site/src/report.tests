import format { Flat }
import ./city { City, Driver, Rider }
import ./helpers { Wish, average_town, paying_town, short_town, slow_town, small_town, study_from }
import ./limits { Limits }

fn town_report(accepted: List<Size>, examples: List<Size>, note: Str) -> Text {
  notes = Map.of(examples, chain => (chain, note.text()))
  report(Work { ..Work.on("Small town", small_town()), accepted, examples, notes }, small_town())
}

// The words alone, with one space between each two.
fn without_tags(html: Str) -> Text {
  html.split('<')
    .list()
    .map(part => (part.cut('>').1 else "").text())
    .join(" ")
    .words()
    .list()
    .map(word => word.text())
    .join(" ")
}

test "the report has the totals, the examples, every chain and every rider" {
  text = without_tags(town_report([0, 2], [2, 3], "See this"))
  expect text.contains("accepts 2 of 5 chains")
  expect text.contains(
    "Riders with a car 9 of 10 Waiting −3 min Empty driving −0.8 km Worst delay +1 min Fay "
      + "Average wait 2 min 46 s → 2 min 24 s No limits are set. Instructive"
  )
  expect text.contains("Chain C: Room for one more Accepted Gus gets a car")
  expect text.contains("C7 takes Fay from C6. Old: 30 s wait, 0.2 km New: 1 min 30 s wait, 0.6 km")
  expect text.contains("Chain D: Trade-off Not accepted")
    and text.contains("C8 is left idle. See this")
  expect not text.contains("Chain A:")
  expect text.contains(
    "A Clear gain −4 min −1.6 km Accepted B Strands a rider Not a saving −2.2 km Not accepted"
  )
  expect text.contains("Ana C2 1 min 30 s wait, 0.2 km A new") and text.ends_with("Jo no car both")
}

test "a report that strands a rider says so, and shows no saving for it" {
  html = town_report([1], [1], "")
  text = without_tags(html)
  expect text.contains(
    "Waiting 0 s Empty driving −2.2 km Worst delay Stranded Dee "
      + "Average wait 2 min 46 s → Stranded No limits are set. This blend strands 1 rider"
  )
  expect text.contains("Dee Stranded no car B new")
  expect html.contains("<rect class='stranded'")
  expect not html.cut_text("Every chain").0.contains("class='good'")
}

test "a report counts a stranding chain's delay" {
  town = slow_town()
  text = without_tags(report(Work { ..Work.on("Slow", town), accepted: [0, 1] }, town))
  expect text.contains(
    "Riders with a car 2 of 3 Waiting +9 min 30 s Empty driving +3.6 km Worst delay Stranded Ben "
      + "Average wait 40 s → Stranded No limits are set. "
      + "This blend strands 1 rider whom the old plan serves: Ben. "
      + "Stranding chains add delays, never savings."
  )
  expect text.contains("B Strands a rider Not a saving +3.8 km Accepted")
}

test "the report states the limits" {
  work = Work { ..Work.on("Any", paying_town()), limits: Flat(Limits { delay: 119, driving: 600 }) }
  expect without_tags(report(work, paying_town())).contains(
    "Worst delay None Average wait 4 min → 4 min "
      + "Longest delay: 119 s. Longest wait: no limit. Extra empty driving: 0.6 km."
  )
}

test "a note can't add markup" {
  html = town_report([], [0], "<script>alert(1)</script>")
  expect html.contains("&lt;script&gt;") and not html.contains("<script")
}

// What's between the first `start` and the next `end`.
fn part(html: Str, start: Str, end: Str) -> Text {
  (html.cut_text(start).1 else "").cut_text(end).0
}

// The words of each row of the table under this heading, after the row that names the columns.
fn rows_under(html: Str, heading: Str) -> List<Text> {
  rows = part(html, "<h2>{heading}</h2>", "</table>").split_text("<tr>").list()
  rows[2..].map(row => without_tags(row))
}

test "the report has the blend's average and each example's, accepted or not" {
  town = average_town()
  html = report(Work { ..Work.on("Any", town), accepted: [0, 3, 4], examples: [0, 1, 3] }, town)
  expect html.split_text("<article>").list().map(it => part(it, "<p class='average'>", "</p>")) == [
    "Average wait 2 min 42 s → <span class='bad'>2 min 47 s</span>",
    "Average wait 3 min 1 s → <span class='good'>2 min 31 s</span>",
    "Average wait 6 min 30 s → <span class='good'>1 min 30 s</span>",
    "",
  ]
}

test "a report warns of stranded riders though more are newly served, and praises no example" {
  town = short_town()
  html = report(Work { ..Work.on("Short", town), accepted: [0, 1, 2, 3], examples: [1, 2] }, town)
  expect without_tags(part(html, "</h1>", "<h2>"))
    == "A blend of two dispatch plans, which accepts 4 of 5 chains. "
      + "Changes are against the old plan, and waiting is summed over the riders who have a car in both. "
      + "Riders with a car 7 of 9 Waiting −6 min Empty driving −5.2 km Worst delay Stranded Cal "
      + "Average wait 4 min 15 s → Stranded No limits are set. "
      + "This blend strands 2 riders whom the old plan serves: Cal, Ed. "
      + "Stranding chains add delays, never savings."
  expect not html.cut_text("Every chain").0.contains("class='good'")

  examples = html.split_text("<article>").list()[1..]
  expect examples.map(it => without_tags(part(it, "</figure>", "<ol>"))) == [
    "Chain B: Strands a rider Accepted Cal is left with no car. {no_saving} "
      + "Average wait 7 min 20 s → Stranded",
    "Chain C: A false economy Accepted Ed is left with no car. {no_saving} "
      + "Average wait 4 min 5 s → Stranded",
  ]
}

const no_saving =
  "That wait has no end, so the chain is not a saving, however the other figures look."

test "any report has each chain's own figures, and a warning just when it strands someone" (
  wishes: List<Wish>,
  seed: u16,
  picks: u8,
) {
  study = study_from(wishes, seed)
  accepted = study.chains().filter(chain => ((picks >> (chain % 8)) & 1) == 1)
  html = report(Work { ..Work.on("Any", study), accepted, examples: study.chains() }, study)
  (rows, examples) = (rows_under(html, "Every chain"), html.split_text("<article>").list()[1..])
  expect rows.size == study.chains().size and examples.size == rows.size

  plans = study.untangled.plans
  var is_anyone_stranded = false
  for chain, riders in study.untangled.chains {
    effect = Effect.of(study, chain)
    driving = words.driving_figure(effect.meters_change, 0).text
    (letter, is_accepted) = (words.letter(chain), accepted.has(chain))
    ending = "{driving} {if is_accepted { "Accepted" } else { "Not accepted" }}"
    if riders.first_where(it => plans.new_plan.drivers[it] is none) is some(lost) {
      is_anyone_stranded = is_anyone_stranded or is_accepted
      expect rows[chain] == "{letter} Strands a rider Not a saving {ending}"
      delay = study.swaps(chain).filter_map(swap => swap.wait_change()).sum()
      others = if delay > 0 {
        " The others’ total waiting is up {words.duration(delay)}."
      } else {
        ""
      }

      expect examples[chain].contains("<p>R{lost} is left with no car. {no_saving}{others}</p>")
    } else {
      expect rows[chain]
        == "{letter} {effect.verdict().label} {words.wait_figure(effect).text} {ending}"
    }
  }

  overview = part(html, "</h1>", "<h2>")
  expect overview.contains("class='warning'") == is_anyone_stranded
  expect not (is_anyone_stranded and overview.contains("class='good'"))
}

test "a stranding chain's row has nothing green" {
  html = report(Work.on("Short", short_town()), short_town())
  rows = part(html, "<h2>Every chain</h2>", "</table>").split_text("<tr>").list()[2..]
  expect rows.map(row => row.split_text("class='good'").list().size - 1) == [2, 0, 0, 0, 0]
}

test "the report's plan has every rider once, with the blend's driver" {
  html = report(Work { ..Work.on("Short", short_town()), accepted: [0, 2, 3] }, short_town())
  expect rows_under(html, "The blended plan") == [
    "Abe K2 30 s wait, 0.2 km A new",
    "Bo K1 30 s wait, 0.2 km A new",
    "Cal K3 7 min 20 s wait, 1.6 km B old",
    "Di no car B old",
    "Ed Stranded no car C new",
    "Flo K4 30 s wait, 0.2 km C new",
    "Gil K5 1 min wait, 0.4 km C new",
    "Hope K6 2 min 30 s wait, 0.6 km D new",
    "Ida K7 3 min wait, 1.0 km E old",
  ]
}

test "every name on an example's map is within it" (wishes: List<Wish>, seed: u16, length: u8) {
  plain = study_from(wishes, seed)
  width = 4 + Int(length) % 37
  city = City {
    riders: plain.city.riders.map(it => Rider { ..it, name: it.name.pad_end(width, 'a') }),
    drivers: plain.city.drivers.map(it => Driver { ..it, name: it.name.pad_end(width, 'a') }),
  }

  study = Study(city, plain.untangled.plans.old_plan, plain.untangled.plans.new_plan)
  for chain in study.chains() {
    labels = small_map(study, chain).text().split_text("<text x='").list()[1..]
    expect labels.size > 0
    for label in labels {
      middle = label.cut('\'').0.to_float() else panic("a label has a position")

      // A letter is about 8 wide.
      shown = part(label, ">", "<").char_count()
      expect shown == (if width > 14 { 13 } else { width })
      expect 4.0 * F64(shown) <= middle <= map_width - 4.0 * F64(shown)
      expect label.contains("textLength='110.5'") == (width > 14)
    }
  }
}
