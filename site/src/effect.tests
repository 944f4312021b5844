import ./city { City }
import ./helpers { driver, plan_of, rider, small_town }

test "each chain of the small town has the effect that was worked out by hand" {
  study = small_town()
  effects = study.chains().map(chain => Effect.of(study, chain))
  expect effects.map(it => it.wait_change) == [-240, none, 60, -90, 105]
  expect effects.map(it => it.meters_change) == [-1600, -2200, 800, 400, 600]
  expect effects.map(it => it.verdict()) == [:gain, :strands, :pickup, :trade_off, :loss]
  expect easy_wins(study) == [0, 2]
}

test "giving one rider's driver to another is a stranding, though as many are served" {
  city = City {
    riders: [rider("Far", 9, 9, 0), rider("Near", 0, 1, 0)],
    drivers: [driver("C1", 0, 0, 0)],
  }

  effect = Effect.of(Study(city, plan_of([0, none]), plan_of([none, 0])), 0)
  expect (effect.stranded, effect.picked_up, effect.verdict()) == (1, 1, :strands)
  expect effect.wait_change is none
}

table expected_verdict(wait: Int, meters: Int) -> Verdict {
  0  | 0  => :neutral
  -1 | 1  => :trade_off
  1  | -1 => :trade_off
  1  | _  => :loss
  _  | 1  => :loss
  _  | _  => :gain
}

test "a tie on one measure leaves the verdict to the other" {
  (wait, meters) = (each(-1, 0, 1), each(-1, 0, 1))
  effect = Effect {
    stranded: 0,
    picked_up: 0,
    wait_change: wait,
    counted_wait: wait,
    meters_change: meters,
  }

  expect effect.verdict() == expected_verdict(wait, meters)
}
