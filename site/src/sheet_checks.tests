type Listing = missing | blank | served
type Listings = List<Listing> where 1 <= it.size <= 25

// The plan's rows are in the opposite order to the city's.
fn check_of(listings: [Listing]) -> Check {
  var city = "kind,name,x,y", rows = ""
  for at, listing in listings {
    city.add("\nrider,R{at + 1},0,0\ndriver,D{at},0,0")
    if listing == :blank { rows = "\n R{at + 1} ,{rows}" }
    if listing == :served { rows = "\nR{at + 1},D{at}{rows}" }
  }

  Checks.of(Source { city, old_plan: "rider,driver", new_plan: "rider,driver{rows}" }).new_plan
}

test "a warning names five riders, and counts the rest" {
  (count, rest) = each((5, ""), (6, " and 1 more"), (8, " and 3 more"))
  expect check_of(List.filled(count, Listing.missing))
    == :passes("Serves 0 of {count}", "Not listed, so no car: R1, R2, R3, R4, R5{rest}")
}

test "a warning is of just the riders who have no row, in the city's order" (listings: Listings) {
  var names = List<Text>()
  for at, listing in listings {
    if listing == :missing { names.push("R{at + 1}") }
  }

  :passes(_, warning) = check_of(listings) else panic("the plan loads")
  expect warning == unlisted_warning(names) and (warning is none) == names.is_empty()
}
