// What the views show: the work on the open moment, and the figures that follow from it.
import ./best { best_blend }
import ./breaches
import ./lessons
import ./open_moment
import ./saving
import ./scores { Scores }

pub live current = open_moment.current
pub live title = @current.title
pub live source = open_moment.source
pub live accepted = @current.accepted
pub live examples = @current.examples
pub live notes = @current.notes
pub live limits = @current.limits.value
pub live is_unsaved = open_moment.is_unsaved
pub live earlier_work = saving.kept.others(@source)

// Each figure reads only the parts of the work that it needs, so a flip doesn't redo the slow ones.
pub live study = @source.kept_study()
pub live suggestions = lessons.suggestions(@study)
pub live headings = lessons.headings(@study)
pub live scores = Scores.of(@study, @accepted)
pub live limits_warning = breaches.limits_warning(@study, @accepted, @limits)
pub live best = best_blend(@study, @limits)

// The counts of accepted chains and the presets' buttons rely on this.
tested claim @current.is_about(@study)
