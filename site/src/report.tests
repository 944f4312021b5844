import ./helpers { small_town }

fn town_report(accepted: List<Size>, examples: List<Size>, note: Str) -> Text {
  notes = Map.of(examples, chain => (chain, note.text()))
  report(Work { ..Work.on("Small town", small_town()), accepted, examples, notes }, small_town())
}

// The words alone, with one space between each two.
fn without_tags(html: Str) -> Text {
  html.split('<')
    .list()
    .map(part => (part.cut('>').1 else "").text())
    .join(" ")
    .words()
    .list()
    .map(word => word.text())
    .join(" ")
}

test "the report has the totals, the examples, every chain and every rider" {
  text = without_tags(town_report([0, 2], [2, 3], "See this"))
  expect text.contains("accepts 2 of 5 chains")
  expect text.contains("Riders with a car 9 of 10 Waiting −3 min Empty driving −0.8 km Instructive")
  expect text.contains("Chain C: Room for one more Accepted Gus gets a car")
  expect text.contains("C7 takes Fay from C6. Old: 30 s wait, 0.2 km New: 1 min 30 s wait, 0.6 km")
  expect text.contains("Chain D: Trade-off Not accepted")
    and text.contains("C8 is left idle. See this")
  expect not text.contains("Chain A:")
  expect text.contains(
    "A Clear gain −4 min −1.6 km Accepted B Strands a rider Not a saving −2.2 km Not accepted"
  )
  expect text.contains("Ana C2 1 min 30 s wait, 0.2 km A new") and text.ends_with("Jo no car both")
}

test "a report that strands a rider says so, and shows no saving for it" {
  html = town_report([1], [1], "")
  text = without_tags(html)
  expect text.contains("Waiting 0 s Empty driving −2.2 km This blend strands 1 rider")
  expect text.contains("Dee Stranded no car B new")
  expect html.contains("<rect class='stranded'")
  expect not html.cut_text("Every chain").0.contains("class='good'")
}

test "a note can't add markup" {
  html = town_report([], [0], "<script>alert(1)</script>")
  expect html.contains("&lt;script&gt;") and not html.contains("<script")
}
