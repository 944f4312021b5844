import ./helpers { small_town }
import ./sheet_checks { Checks }

// The page keeps a moment as the sheets that it would write, and relies on reading those back.
test "a moment that loads can be kept, whatever its names" (start: u8, rest: Text) {
  starts = ["", "'", "' ", "''", "=", "'\t", "'\r", "\u{feff}", ";", "\t;|"]
  cell = "\"{"{starts[start % 10]}{rest}".replace("\"", "\"\"")}\""
  plan = "rider,driver\n{cell},{cell}"
  source = Source {
    city: "kind,name,x,y\nrider,{cell},0,0\ndriver,{cell},1,1",
    old_plan: plan,
    new_plan: "rider,driver",
  }

  expect Checks.of(source).all_pass() == (source.study() is not none)
  study = source.study() else return
  work = Work.on("Any", study)
  expect work.source.study() == study
  expect Work.from_saved(json.encode(work)) == work
}

test "a moment can be kept though its names look like rows with another separator" {
  (a, b) = ("\";\"", "\";\n;\"")
  source = Source {
    city: "kind,name,x,y\nrider,{a},0,0\ndriver,{b},1,1\nrider,{b},0,0\ndriver,{a},1,1",
    old_plan: "rider,driver\n{a},{b}\n{b},{a}",
    new_plan: "rider,driver",
  }

  study = source.study() else panic("these sheets load")
  expect Work.on("Any", study).source.study() == study
}

test "saved work is refused if either list has a chain twice, out of order or unknown" {
  work = Work.on("Small town", small_town())
  chains: List<Size> = each([1, 1], [2, 0], [0, 5])
  expect Work.from_saved(json.encode(Work { ..work, accepted: chains })) is none
  expect Work.from_saved(json.encode(Work { ..work, examples: chains })) is none

  sound = Work { ..work, accepted: [0, 4], examples: [4] }
  expect Work.from_saved(json.encode(sound)) == sound
}

// This is as the page saved it before there were limits.
const earlier_save =
  `{"title":"Mine","source":{"city":"kind,name,x,y,seconds\nrider,Ana,0,0,0\ndriver,C1,1,0,0\n",`
    + `"old_plan":"rider,driver\nAna,\n","new_plan":"rider,driver\nAna,C1\n"},`
    + `"accepted":[0],"examples":[0],"notes":[[0,"See this"]]}`

test "work from before there were limits opens whole, and takes no more room than it did" {
  work = Work.from_saved(earlier_save) else panic("it opens")
  expect (work.title, work.accepted, work.examples, work.notes.get(0), work.limits.value)
    == ("Mine", [0], [0], "See this", Limits {})
  expect json.encode(work).size <= earlier_save.size
}
