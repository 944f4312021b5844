import ./effect { Effect, Verdict }
import ./sheets

test "an invented moment has everyone on a corner of their own, and makes a valid sheet" {
  setting = Setting.all[each(0..4)]
  made = invent(setting, each(0..5)).city
  corners = made.riders.map(it => it.at) + made.drivers.map(it => it.at)
  expect Set.of(corners).size == setting.riders + setting.drivers
  expect sheets.read_city(sheets.write_city(made)) == made
}

test "the moment that the page opens with has gains, a pickup, a trade-off, a loss and a stranding" {
  study = invent(:morning, Setting.morning.seed)
  verdicts = study.chains().map(chain => Effect.of(study, chain).verdict())
  expect Verdict.all.all(verdict => verdict == :neutral or verdicts.has(verdict))
}
