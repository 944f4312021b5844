import test_tabs { css, wait }
import ./city { City }
import ./helpers { driver, paying_town, plan_of, rider, short_town }
import ./page_helpers { downloaded_plan, downloaded_report, open_on, open_small_town }
import ./study { Study }

with test_tabs

test "each card has its own verdict, and just the accepted chains' riders are marked stranded" {
  set_time_limit(2m)
  tab = open_on(short_town())
  tab.click("Accept chain C")
  tab.click("Accept chain E")
  tab.click("Untangled")
  wait(2s)
  expect tab.texts(css(".backing .title"))
    == ["Clear gain", "Strands a rider", "Strands a rider", "Extra pickup", "Strands a rider"]
  expect tab.count(css(".backing .verdict-strands")) == 3
  expect [0, 1, 2, 3, 4].map(chain => tab.count(css("#chain-{chain} .stranded"))) == [0, 0, 1, 0, 1]
}

test "a long name at the city's edge isn't cut off" {
  (person, car) = each(
    ("Christopher Montgomery".text(), "Toyota Prius KX21 ABC".text()),
    ("W".repeat(40), "M".repeat(40)),
  )
  city = City { riders: [rider(person, 0, 0, 0)], drivers: [driver(car, 30, 0, 0)] }

  tab = open_on(Study(city, plan_of([0]), plan_of([none])))
  tab.press("j")
  (map, names) = (tab.bounding_box(css("#map")), tab.bounding_boxes(css(".frame .name")))
  expect names.size == 2
  for name in names {
    expect map.x <= name.x and name.x + name.width <= map.x + map.width
  }
}

test "a long name is shortened on the maps, and nowhere else" {
  set_time_limit(2m)
  (name, short) = ("123e4567-e89b-12d3-a456-426614174000", "123e45…174000")
  tab = open_on(paying_town(ben: name))
  tab.click("Chain A, Clear gain")
  expect tab.texts(css(".frame .name")) == ["C2", "Ana", "C1", short, "C3"]
  expect tab.texts(css(".sentence"))[1] == "C1 takes {name} from C3."
  tab.click("Untangled")
  wait(2s)
  expect tab.texts(css("#chain-0 .caption")) == ["C2", "Ana", "C1", short, "C3"]

  tab.click("Export")
  (plan, report) = (downloaded_plan(tab), downloaded_report(tab))
  expect plan.contains("\n{name},C3,") and not plan.contains(short)
  expect report.contains(">{short}</text>") and report.contains("C1 takes {name} from C3.")
}

test "the map draws the blend's routes solid, and marks whoever is stranded" {
  tab = open_small_town()

  // A block is 70 long, and the corner at 0, 0 is drawn at 80, 55. C8 is one block south of Hal,
  // and C9 is three.
  solid = css("#chain-3 .route.driven")
  expect tab.attribute(solid, "d")
    == "M917.5 262.5 L917.5 262.5 Q917.5 262.5 917.5 253.5 L917.5 192.5"
  tab.click("Accept chain D")
  expect tab.attribute(solid, "d")
    == "M922.5 407.5 L922.5 407.5 Q922.5 407.5 922.5 398.5 L922.5 197.5"
  expect tab.count(css("#chain-3 .route.new_plan.driven")) == 1

  expect (tab.count(css(".frame .stranded")), tab.count(css(".frame .unserved"))) == (0, 2)
  tab.click("All new")
  expect tab.attribute(css(".frame .stranded"), "transform") == "translate(80 335) scale(1.2)"
  expect (tab.count(css(".frame .unserved")), tab.count(css(".frame .idle"))) == (1, 3)
}

test "untangling puts each chain on a card, where it can be opened, and can be turned back halfway" {
  set_time_limit(2m)
  tab = open_small_town()
  in_the_city = tab.attribute(css("#chain-3 .driven"), "d")
  tab.click("Untangled")
  wait(2s)
  expect tab.texts(css("#chain-1 .backing text")) == ["Strands a rider", "Dee", "C4", "Eli", "C5"]
  expect tab.count(css(".unchanged")) == 0
  tab.click(css("#chain-2 .tag"))
  expect tab.has_text(css("#chain-panel"), "C7 takes Fay from C6.")
  tab.click("In the city")
  wait(400ms)
  tab.click("Untangled")
  wait(100ms)
  tab.click("In the city")
  wait(2s)
  expect tab.attribute(css("#chain-3 .driven"), "d") == in_the_city
  expect (tab.count(css(".backing")), tab.count(css(".unchanged"))) == (0, 1)
}
