import test_tabs { css, wait }
import ./city { City }
import ./helpers { driver, plan_of, rider, short_town }
import ./page_helpers { open_on }
import ./study { Study }

with test_tabs

test "each card has its own verdict, and just the accepted chains' riders are marked stranded" {
  set_time_limit(2m)
  tab = open_on(short_town())
  tab.click("Accept chain C")
  tab.click("Accept chain E")
  tab.click("Untangled")
  wait(2s)
  expect tab.texts(css(".backing .title"))
    == ["Clear gain", "Strands a rider", "Strands a rider", "Extra pickup", "Strands a rider"]
  expect tab.count(css(".backing .verdict-strands")) == 3
  expect [0, 1, 2, 3, 4].map(chain => tab.count(css("#chain-{chain} .stranded"))) == [0, 0, 1, 0, 1]
}

test "a long name at the city's edge isn't cut off" {
  (person, car) = each(
    ("Christopher Montgomery".text(), "Toyota Prius KX21 ABC".text()),
    ("W".repeat(40), "M".repeat(40)),
  )
  city = City { riders: [rider(person, 0, 0, 0)], drivers: [driver(car, 30, 0, 0)] }

  tab = open_on(Study(city, plan_of([0]), plan_of([none])))
  tab.press("j")
  (map, names) = (tab.bounding_box(css("#map")), tab.bounding_boxes(css(".frame .name")))
  expect names.size == 2
  for name in names {
    expect map.x <= name.x and name.x + name.width <= map.x + map.width
  }
}
