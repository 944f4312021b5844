import test_tabs { css, wait }
import ./city { City }
import ./helpers { driver, paying_town, plan_of, rider, short_town }
import ./page_helpers { downloaded_plan, downloaded_report, open_on }
import ./study { Study }

with test_tabs

test "each card has its own verdict, and just the accepted chains' riders are marked stranded" {
  set_time_limit(2m)
  tab = open_on(short_town())
  tab.click("Accept chain C")
  tab.click("Accept chain E")
  tab.click("Untangled")
  wait(2s)
  expect tab.texts(css(".backing .title"))
    == ["Clear gain", "Strands a rider", "Strands a rider", "Extra pickup", "Strands a rider"]
  expect tab.count(css(".backing .verdict-strands")) == 3
  expect [0, 1, 2, 3, 4].map(chain => tab.count(css("#chain-{chain} .stranded"))) == [0, 0, 1, 0, 1]
}

test "a long name at the city's edge isn't cut off" {
  (person, car) = each(
    ("Christopher Montgomery".text(), "Toyota Prius KX21 ABC".text()),
    ("W".repeat(40), "M".repeat(40)),
  )
  city = City { riders: [rider(person, 0, 0, 0)], drivers: [driver(car, 30, 0, 0)] }

  tab = open_on(Study(city, plan_of([0]), plan_of([none])))
  tab.press("j")
  (map, names) = (tab.bounding_box(css("#map")), tab.bounding_boxes(css(".frame .name")))
  expect names.size == 2
  for name in names {
    expect map.x <= name.x and name.x + name.width <= map.x + map.width
  }
}

test "a long name is shortened on the maps, and nowhere else" {
  set_time_limit(2m)
  (name, short) = ("123e4567-e89b-12d3-a456-426614174000", "123e45…174000")
  tab = open_on(paying_town(ben: name))
  tab.click("Chain A, Clear gain")
  expect tab.texts(css(".frame .name")) == ["C2", "Ana", "C1", short, "C3"]
  expect tab.texts(css(".sentence"))[1] == "C1 takes {name} from C3."
  tab.click("Untangled")
  wait(2s)
  expect tab.texts(css("#chain-0 .caption")) == ["C2", "Ana", "C1", short, "C3"]

  tab.click("Export")
  (plan, report) = (downloaded_plan(tab), downloaded_report(tab))
  expect plan.contains("\n{name},C3,") and not plan.contains(short)
  expect report.contains(">{short}</text>") and report.contains("C1 takes {name} from C3.")
}
