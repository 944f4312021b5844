import csv
import ./city { City }
import ./helpers { Wish, driver, plan_of, rider, short_town, small_town, study_from }

test "the small town, with chains B and D accepted" {
  expect as_csv(small_town(), [1, 3]).lines() == [
    "rider,driver,outcome,wait_seconds,empty_meters,chain,plan",
    "Ana,C1,served,210,1000,A,old",
    "Ben,C2,served,180,1000,A,old",
    "Cy,C3,served,30,200,,both",
    "Dee,,stranded,,,B,new",
    "Eli,C4,served,40,200,B,new",
    "Fay,C6,served,30,200,C,old",
    "Gus,,no car,,,C,old",
    "Hal,C9,served,90,600,D,new",
    "Ivy,C10,served,30,200,E,old",
    "Jo,,no car,,,,both",
  ]
}

expect stranding_warning(small_town(), [0, 2]) is none

expect stranding_warning(small_town(), [1])
  == "This blend strands 1 rider whom the old plan serves: Dee."

test "the warning names everyone who is stranded, though as many others get a car" {
  expect stranding_warning(short_town(), [1, 2, 3, 4])
    == "This blend strands 3 riders whom the old plan serves: Cal, Ed, Ida."
  expect stranding_warning(short_town(), [2, 3])
    == "This blend strands 1 rider whom the old plan serves: Ed."
}

test "the short town, where a rider who is dropped for another has no figures" {
  expect as_csv(short_town(), [0, 2, 4]).lines()[1..] == [
    "Abe,K2,served,30,200,A,new",
    "Bo,K1,served,30,200,A,new",
    "Cal,K3,served,440,1600,B,old",
    "Di,,no car,,,B,old",
    "Ed,,stranded,,,C,new",
    "Flo,K4,served,30,200,C,new",
    "Gil,K5,served,60,400,C,new",
    "Hope,,no car,,,D,old",
    "Ida,,stranded,,,E,new",
  ]
}

test "names that differ only by a spreadsheet's mark or by quotes stay apart in the export" {
  names = ["=1", "'=1", "''=1", "1", "'1", "\"1\"", "1,1", "1;1", "1\n1"]
  city = City {
    riders: names.map(name => rider(name, 0, 0, 0)),
    drivers: names.map(name => driver(name, 1, 1, 0)),
  }

  study = Study(city, plan_of([0, 1, 2, 3, 4, 5, 6, 7, 8]), plan_of([1, 0, 3, 2, 5, 4, 7, 8, 6]))
  sheet = as_csv(study, [0, 3])
  rows = csv.rows(sheet, ',')
  expect Set.of(rows.map(row => row[0])).size == 10 and Set.of(rows.map(row => row[1])).size == 10
  expect sheets.read_plan(sheet, city) == plan_of([1, 0, 2, 3, 4, 5, 7, 8, 6])
}

test "an exported blend loads as a plan, and differs from the old by just the accepted chains" (
  wishes: List<Wish>,
  seed: u16,
  picks: u8,
) {
  study = study_from(wishes, seed)
  accepted = study.chains().filter(chain => ((picks >> (chain % 8)) & 1) == 1)
  loaded = sheets.read_plan(as_csv(study, accepted), study.city)
  expect loaded == study.untangled.blend(accepted)
  expect Study(study.city, study.untangled.plans.old_plan, loaded).untangled.chains
    == accepted.map(chain => study.untangled.chains[chain])
}
