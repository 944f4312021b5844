// The analyst's own limits, and how they're typed.
import json { Json }
import ./city { Seconds }
import ./words { kilometers }

pub type Meters = Int where 0 <= it <= 1_000_000 and it % 100 == 0

// Each is none for no limit. `driving` caps the whole blend's change in empty driving.
pub data Limits { delay: Seconds? = none, wait: Seconds? = none, driving: Meters? = none }

pub Limits is Json

pub table Limit | label: Str            | unit: Str | advice: Str {
  delay         | "Longest delay"       | "s"       | "Enter whole seconds, 0 to 7200."
  wait          | "Longest wait"        | "s"       | "Enter whole seconds, 0 to 7200."
  driving       | "Extra empty driving" | "km"      | "Enter 0 to 1000, with at most one decimal."
}

// That limit in seconds or meters, if it's set.
fn Limits.amount(self, limit: Limit) -> Int? {
  match limit {
    :delay => @delay
    :wait => @wait
    :driving => @driving
  }
}

// What the limit's field shows, which is blank for no limit.
pub fn Limits.entry(self, limit: Limit) -> Text {
  amount = @amount(limit) else return ""
  if limit == :driving { kilometers(amount) } else { "{amount}" }
}

// How many of them are set.
pub fn Limits.count(self) -> Size { Limit.all.count(limit => @amount(limit) is not none) }

// These limits with one of them as it's typed, or none if that's refused.
pub fn Limits.with_entry(self, limit: Limit, typed: Str) -> Limits? {
  entry = typed.trim()
  var next = self
  match limit {
    :delay => next.delay = if entry.is_empty() { none } else { some(try read_seconds(entry)) }
    :wait => next.wait = if entry.is_empty() { none } else { some(try read_seconds(entry)) }
    :driving => next.driving = if entry.is_empty() { none } else { some(try read_km(entry)) }
  }

  next
}

fn read_seconds(entry: Str) -> Seconds? { Seconds.of(try entry.parse_digits(10)) }

fn read_km(entry: Str) -> Meters? {
  (whole, decimals) = entry.cut('.')
  tenth = decimals else "0"
  if tenth.size != 1 { return none }
  Meters.of(try (try "{whole}{tenth}".parse_digits(10)).checked_mul(100))
}

// The limits in words, for the report.
pub fn Limits.sentence(self) -> Text {
  if self == Limits {} { return "No limits are set." }
  parts = Limit.all.map(limit => {
    amount = if @amount(limit) is none { "no limit" } else { "{@entry(limit)} {limit.unit}" }
    "{limit.label}: {amount}."
  })

  parts.join(" ")
}
