// What the analyst has loaded and decided. This is what the browser keeps between visits.
import format { Flat }
import json { Json }
import ./lessons
import ./limits { Limits }
import ./sheets
import ./study { Study, is_ascending }

// A moment, as the CSV text of its city and of each plan.
pub data Source { city: Text, old_plan: Text, new_plan: Text }

pub fn Source.of(study: Study) -> Source {
  Source {
    city: sheets.write_city(study.city),
    old_plan: sheets.write_plan(study.untangled.plans.old_plan, study.city),
    new_plan: sheets.write_plan(study.untangled.plans.new_plan, study.city),
  }
}

pub fn Source.study(self) -> Study? {
  {
    city = sheets.read_city(@city)
    Study(city, sheets.read_plan(@old_plan, city), sheets.read_plan(@new_plan, city))
  } catch _ {
    none
  }
}

// The study of sheets that the page has already opened or saved.
pub fn Source.kept_study(self) -> Study {
  @study() else panic("only a source that reads is ever kept")
}

// `examples` are the chains that the report will show, and `notes` are the analyst's words on them.
// The limits are flat so that work with none takes no more room than before, in a full browser.
pub data Work {
  title: Text,
  source: Source,
  accepted: List<Size> = [],
  examples: List<Size> = [],
  notes: Map<Size, Text> = Map(),
  limits: Flat<Limits> = Flat(Limits {}),
}

pub Work is Json { is_saved = true }

pub fn Work.on(title: Str, study: Study) -> Work {
  examples = lessons.suggestions(study).map(example => example.chain).sorted()
  Work { title, source: Source.of(study), examples }
}

pub fn Work.from_saved(text: Str) -> Work? {
  work = try json.try_decode<Work>(text)
  if work.is_sound() { work } else { none }
}

// Saved text may have been edited by hand, so it's only used if it names real chains, each once.
pub fn Work.is_sound(self) -> Bool { @source.study() is some(study) and @is_about(study) }

// Whether its lists name only that study's chains, each once and in order.
pub fn Work.is_about(self, study: Study) -> Bool {
  claim if result {
    is_ascending(@accepted) and every chain in @accepted { chain < study.untangled.chains.size }
  }

  study.chains_among(@accepted) == @accepted and study.chains_among(@examples) == @examples
}
