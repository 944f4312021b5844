import ./helpers { small_town }
import ./shelf { Shelf }

fn accepting(chains: List<Size>) -> Work {
  Work { ..Work.on("Small", small_town()), accepted: chains }
}

test "a version is behind just when other work on its moment has been saved since" {
  version = Version { work: accepting([1]), base: accepting([]) }
  expect not version.is_behind(Kept { open: none, shelf: Shelf {} })
  (saved, is_behind) = each((accepting([]), false), (accepting([1]), false), (accepting([2]), true))
  expect version.is_behind(Kept { open: saved, shelf: Shelf {} }) == is_behind
  expect version.is_behind(Kept { open: none, shelf: Shelf { works: [saved] } }) == is_behind
}

test "a version with no change of its own follows what's saved" {
  kept = Kept { open: accepting([2]), shelf: Shelf {} }
  expect Version.of(accepting([])).following(kept) == Version.of(accepting([2]))
}
