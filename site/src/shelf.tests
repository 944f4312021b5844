import ./helpers { short_town, small_town }

test "an invented moment is shelved just when it has something of the analyst's in it" {
  invented = each(invent.sample(:night), invent.another(7))
  touched = each(
    Work { ..invented, accepted: [0] },
    Work { ..invented, examples: [] },
    Work { ..invented, notes: Map.of([Size(0)], chain => (chain, "See this".text())) },
    Work { ..invented, title: "Mine" },
    Work.on(invented.title, small_town()),
  )

  var shelf = Shelf {}
  shelf.put(invented)
  expect shelf.works.is_empty()
  shelf.put(touched)
  expect shelf.works == [touched]
}

test "each moment is shelved once, with the latest first" {
  (small, short) = (Work.on("Small", small_town()), Work.on("Short", short_town()))
  var shelf = Shelf {}
  for work in [small, short, Work { ..small, accepted: [1] }] { shelf.put(work) }
  expect shelf.works == [Work { ..small, accepted: [1] }, short]
}

test "a saved entry that makes no sense is left out, and the rest are kept" {
  sound = Work.on("Small", small_town())
  spoiled = Work { ..Work.on("Short", short_town()), accepted: [5] }
  expect Shelf.from_saved(json.encode(Shelf { works: [spoiled, sound] }))
    == Shelf { works: [sound] }
}
