// How figures are worded and colored, on the page and in what it exports.
import ./averages { Average }
import ./delays { Worst }
import ./effect { Effect }
import ./totals { Totals }

pub type Tone = good | bad | plain

pub data Figure { text: Text, tone: Tone }

// A chain's change in waiting is only ever shown through this.
pub fn wait_figure(effect: Effect) -> Figure {
  claim if effect.stranded > 0 { result.text == "Not a saving" and result.tone == :bad }
  claim (result.tone == :good) == (effect.wait_change is some(change) and change < 0)
  claim if effect.wait_change is some(change) { result.text.bytes == written_change(change) }

  change = effect.wait_change else return Figure { text: "Not a saving", tone: :bad }
  Figure { text: signed_duration(change), tone: tone_of(change, effect.stranded) }
}

// A blend that strands someone gets no praise, even for its chains that do save time.
pub fn blend_wait_figure(totals: Totals) -> Figure {
  claim (result.tone == :good) == (totals.wait_change < 0 and totals.stranded <= 0)
  claim result.text.bytes == written_change(totals.wait_change)

  Figure {
    text: signed_duration(totals.wait_change),
    tone: tone_of(totals.wait_change, totals.stranded),
  }
}

// Driving less is nothing to praise if it comes of leaving someone behind.
pub fn driving_figure(meters_change: Int, stranded: Int) -> Figure {
  claim (result.tone == :good) == (meters_change < 0 and stranded <= 0)

  tone = tone_of(meters_change, stranded)
  Figure { text: signed(meters_change, distance(meters_change.abs())), tone }
}

pub fn worst_figure(worst: Worst) -> Figure {
  claim result.text.bytes == written_worst(worst)

  match worst {
    :nobody => Figure { text: "None", tone: :plain }
    :delayed(_, seconds) => Figure { text: signed_duration(seconds), tone: :bad }
    :stranded(_) => Figure { text: "Stranded", tone: :bad }
  }
}

pub spec fn written_worst(worst: Worst) -> [u8] {
  match worst {
    :nobody => "None".bytes
    :delayed(_, seconds) => written_change(seconds)
    :stranded(_) => "Stranded".bytes
  }
}

// A figure of the old plan, and what it becomes.
pub data Comparison { before: Text, after: Figure }

pub fn average_figures(average: Average) -> Comparison {
  claim is_written_average(result, average)

  after = match average.after {
    some(seconds) => Figure { text: duration(seconds), tone: tone_of(seconds - average.before, 0) }
    none => Figure { text: "Stranded", tone: :bad }
  }

  Comparison { before: duration(average.before), after }
}

pub spec fn is_written_average(written: Comparison, average: Average) -> Bool {
  written.before.bytes == written_duration(average.before) and match average.after {
    some(after) => written.after.text.bytes == written_duration(after)
      and (written.after.tone == :good) == (after < average.before)
      and (written.after.tone == :bad) == (after > average.before)
    none => written.after.text == "Stranded" and written.after.tone == :bad
  }
}

// A chain's effect in a few words.
pub fn gist(effect: Effect) -> Text {
  claim if effect.stranded > 0 { result == "Strands a rider, so it’s not a saving" }

  if effect.stranded > 0 { return "Strands a rider, so it’s not a saving" }
  driving = driving_figure(effect.meters_change, effect.stranded)
  "{wait_figure(effect).text} waiting, {driving.text} empty"
}

fn tone_of(change: Int, stranded: Int) -> Tone {
  if change > 0 { :bad } else if change < 0 and stranded <= 0 { :good } else { :plain }
}

pub fn duration(seconds: Int) -> Text {
  match (seconds / 60, seconds % 60) {
    (0, rest) => "{rest} s"
    (minutes, 0) => "{minutes} min"
    (minutes, rest) => "{minutes} min {rest} s"
  }
}

pub fn signed_duration(change: Int) -> Text {
  claim result.bytes == written_change(change)

  signed(change, duration(change.abs()))
}

// Only a saving has a minus sign.
pub spec fn written_change(change: Int) -> [u8] {
  sign = if change < 0 { "−".bytes } else if change > 0 { "+".bytes } else { [] }
  sign + written_duration(change.abs())
}

// The minutes and seconds come to the whole of it.
pub spec fn written_duration(whole: Int) -> [u8] {
  (minutes, seconds) = (whole / 60, whole % 60)
  if minutes == 0 { return signed_decimal(seconds) + " s".bytes }
  if seconds == 0 { return signed_decimal(minutes) + " min".bytes }
  signed_decimal(minutes) + " min ".bytes + signed_decimal(seconds) + " s".bytes
}

pub fn distance(meters: Int) -> Text { "{kilometers(meters)} km" }

// Every distance and every limit is a multiple of 100 m, so one decimal place is exact.
pub fn kilometers(meters: Int) -> Text { "{meters / 1000}.{meters % 1000 / 100}" }

fn signed(change: Int, amount: Str) -> Text {
  if change < 0 { "−{amount}" } else if change > 0 { "+{amount}" } else { amount }
}

// Chains are lettered as a spreadsheet's columns are, so that none is mistaken for a car's number.
pub fn letter(chain: Size) -> Text {
  last = "{Char(u8('A' + chain % 26))}"
  if chain < 26 { last } else { letter(chain / 26 - 1) + last }
}

// A long name as a map shows it. Both ends are kept, since names often differ only at one.
pub fn shortened(name: Str) -> Text {
  count = name.char_count()
  if count <= 14 { return name }
  var kept = "", at = 0
  for character in name.chars {
    if at == 6 { kept.add("…") }
    if at < 6 or at >= count - 6 { kept.push_char(character) }
    at += 1
  }

  kept
}
