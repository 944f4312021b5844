// What Load plans says under each sheet: what it holds, a warning, or why it's refused.
import ./city { City }
import ./sheets { Mistake }
import ./work { Source }

// What reading one sheet found.
pub type Check = passes(finding: Text, warning: Text?) | refused(Mistake) | needs_city

pub data Checks { city: Check, old_plan: Check, new_plan: Check }

pub fn Checks.all_pass(self) -> Bool { @old_plan is :passes(_, _) and @new_plan is :passes(_, _) }

pub fn Checks.of(source: Source) -> Checks {
  city = sheets.read_city(source.city) catch mistake {
    return Checks { city: :refused(mistake), old_plan: :needs_city, new_plan: :needs_city }
  }

  riders = city.riders.size.with_noun("rider", "riders")
  drivers = city.drivers.size.with_noun("driver", "drivers")
  Checks {
    city: :passes("{riders} and {drivers}", none),
    old_plan: check_plan(source.old_plan, city),
    new_plan: check_plan(source.new_plan, city),
  }
}

fn check_plan(text: Str, city: City) -> Check {
  {
    served = sheets.read_plan(text, city).drivers.count(driver => driver is not none)
    warning = unlisted_warning(sheets.unlisted_riders(text, city))
    Check.passes("Serves {served} of {city.riders.size}", warning)
  } catch mistake {
    :refused(mistake)
  }
}

const most_named = 5

// A sheet that's cut short can hide a stranding.
fn unlisted_warning(names: [Text]) -> Text? {
  if names.is_empty() { return none }
  rest = if names.size > most_named { " and {names.size - most_named} more" } else { "" }
  "Not listed, so no car: {names[..min(names.size, most_named)].join(", ")}{rest}"
}
