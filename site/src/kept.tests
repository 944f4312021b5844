import ./helpers { short_town, small_town }

fn small() -> Work { Work.on("Small", small_town()) }
fn short() -> Work { Work.on("Short", short_town()) }
fn flipped(work: Work) -> Work { Work { ..work, accepted: [0] } }

test "the open moment's work counts over its copy on the shelf, in the menu too" {
  kept = Kept { open: flipped(small()), shelf: Shelf { works: [short(), small()] } }
  expect kept.latest(small().source) == flipped(small())
  expect kept.others(small().source) == [short()]
  expect kept.others(short().source) == [flipped(small())]
}

test "saving another moment shelves the one that was open" {
  kept = Kept { open: flipped(small()), shelf: Shelf { works: [small()] } }
  expect kept.saving(short()) == Kept { open: short(), shelf: Shelf { works: [flipped(small())] } }
}

test "the open moment stays open when it's shelved, unless that's a newer version" {
  kept = Kept { open: small(), shelf: Shelf {} }
  expect kept.shelving(small()).open == small()
  expect kept.shelving(short()).open == small()
  expect kept.shelving(flipped(small())).open is none
}
