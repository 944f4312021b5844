import ./helpers { Wish, small_town, study_from }

test "the small town, with chains B and D accepted" {
  expect as_csv(small_town(), [1, 3]).lines() == [
    "rider,driver,outcome,wait_seconds,empty_meters,chain,plan",
    "Ana,C1,served,210,1000,A,old",
    "Ben,C2,served,180,1000,A,old",
    "Cy,C3,served,30,200,,both",
    "Dee,,stranded,,,B,new",
    "Eli,C4,served,40,200,B,new",
    "Fay,C6,served,30,200,C,old",
    "Gus,,no car,,,C,old",
    "Hal,C9,served,90,600,D,new",
    "Ivy,C10,served,30,200,E,old",
    "Jo,,no car,,,,both",
  ]
}

expect stranding_warning(small_town(), [0, 2]) is none

expect stranding_warning(small_town(), [1])
  == "This blend strands 1 rider whom the old plan serves: Dee."

test "an exported blend loads as a plan, and differs from the old by just the accepted chains" (
  wishes: List<Wish>,
  seed: u16,
  picks: u8,
) {
  study = study_from(wishes, seed)
  accepted = study.chains().filter(chain => ((picks >> (chain % 8)) & 1) == 1)
  loaded = sheets.read_plan(as_csv(study, accepted), study.city)
  expect loaded == study.untangled.blend(accepted)
  expect Study(study.city, study.untangled.plans.old_plan, loaded).untangled.chains
    == accepted.map(chain => study.untangled.chains[chain])
}
