// The page keeps a moment as the sheets that it would write, and relies on reading those back.
test "a moment that loads can be kept, whatever its names" (start: u8, rest: Text) {
  starts = ["", "'", "' ", "''", "=", "'\t", "'\r", "\u{feff}", ";", "\t;|"]
  cell = "\"{"{starts[start % 10]}{rest}".replace("\"", "\"\"")}\""
  plan = "rider,driver\n{cell},{cell}"
  source = Source {
    city: "kind,name,x,y\nrider,{cell},0,0\ndriver,{cell},1,1",
    old_plan: plan,
    new_plan: "rider,driver",
  }

  expect source.check().all_pass() == (source.study() is not none)
  study = source.study() else return
  work = Work.on("Any", study)
  expect work.source.study() == study
  expect Work.from_saved(json.encode(work)) == work
}
