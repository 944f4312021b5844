// The invented moments. Each is a drawn grid city, with a plan from each dispatch method.
import random { Rng }
import ./city { City, Corner, Driver, Rider, arrival }
import ./dispatch
import ./study { Study }
import ./work { Source, Work }

// `crowd` is the percentage of riders who are near one spot. Each `seed` was chosen for its
// variety.
pub table Setting | title: Str | width: Int | height: Int | riders: Size | drivers: Size
    | crowd: Int | seed: Int {
  morning | "Weekday morning"  | 24 | 17 | 28 | 31 | 15 | 4986
  night   | "Quiet night"      | 17 | 12 | 10 | 13 | 0  | 4167
  stadium | "Stadium lets out" | 27 | 19 | 40 | 39 | 50 | 768
  rush    | "Rainy rush hour"  | 38 | 27 | 72 | 80 | 20 | 61
}

// The new method would sooner leave a rider out than add this many seconds to everyone's waits.
const give_up_seconds = 420

// It also works from estimates, which are too high by up to this many seconds.
const worst_estimate = 50

const names = """
  Ada Ben Cleo Dev Eli Fay Gus Hana Ivo Jo Kai Lena Milo Nia Omar Pia Quinn Rosa Sam Tess Uma Vik
  Wren Xia Yara Zed Abe Bea Cy Dara Emil Finn Gia Hugo Ines Jude Kira Leo Maya Noor Otto Pax Rafa
  Suki Theo Ula Vera Wes Yuri Zoe Amir Bo Cora Dina Ezra Flo Gil Hope Ida Jin Kofi Lior Mae Nils
  Opal Priya Remy Sol Tariq Val Will Yan
  """

// One of the moments that the menu always lists.
pub fn sample(setting: Setting) -> Work { Work.on(setting.title, invent(setting, setting.seed)) }

// The sample with these sheets, if there's one.
pub fn sample_of(study: Study) -> Work? {
  settings = Setting.all.filter(setting => setting.riders == study.city.riders.size)
  settings.map(sample).first_where(it => it.source == Source.of(study))
}

const another_title = "Invented moment "

// What the menu's "Invent another" opens.
pub fn another(seed: Int) -> Work { Work.on("{another_title}{seed}", invent(:morning, seed)) }

// Whether it's just what the page invented under that title, with nothing of the analyst's in it.
pub fn is_as_invented(work: Work) -> Bool {
  if work.title.strip_prefix(another_title) is some(number) and number.to_int() is some(seed) {
    return work == another(seed)
  }

  Setting.all.any(setting => setting.title == work.title and work == sample(setting))
}

pub fn invent(setting: Setting, seed: Int) -> Study {
  var rng = random.new(seed)
  made = invent_city(setting, edit rng)
  estimates = made.riders.map(rider => {
    made.drivers.map(driver => arrival(rider, driver) + rng.between(0, worst_estimate))
  })

  Study(made, dispatch.first_come(made), dispatch.batched(estimates, give_up_seconds))
}

fn invent_city(setting: Setting, edit rng: Rng) -> City {
  hot_spot = anywhere(setting, edit rng)
  var taken = Set<Corner>(), riders = List<Rider>(), drivers = List<Driver>()
  for name in names.words().list().first_items(setting.riders) {
    near = if rng.below(100) < setting.crowd { some(hot_spot) } else { none }
    at = take_corner(setting, near, edit taken, edit rng)
    riders.push(Rider { name, at, waited: 5 * rng.between(0, 36) })
  }

  for number in 1..=setting.drivers {
    at = take_corner(setting, none, edit taken, edit rng)
    free_in = if rng.chance(0.3) { 5 * rng.between(6, 30) } else { 0 }
    drivers.push(Driver { name: "Car {number}", at, free_in })
  }

  City { riders, drivers }
}

// Everyone gets a corner of their own, so that nobody is hidden on the map.
fn take_corner(setting: Setting, near: Corner?, edit taken: Set<Corner>, edit rng: Rng) -> Corner {
  loop {
    corner = anywhere(setting, edit rng)
    is_too_far = near is some(spot) and city.blocks_between(corner, spot) > setting.width / 3
    if is_too_far or taken.has(corner) { continue }
    taken.add(corner)
    return corner
  }
}

fn anywhere(setting: Setting, edit rng: Rng) -> Corner {
  Corner { x: rng.between(0, setting.width), y: rng.between(0, setting.height) }
}
