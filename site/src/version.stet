// A tab's own version of a moment, which may not be saved.
import ./kept { Kept }
import ./work { Work }

// `base` is the work that `work` was made from.
pub data Version { work: Work, base: Work }

pub fn Version.of(work: Work) -> Version { Version { work, base: work } }

// Whether saving it would erase what another tab has saved since.
pub fn Version.is_behind(self, kept: Kept) -> Bool {
  kept.latest(@work.source) is some(latest) and latest != @base and latest != @work
}

// Takes what another tab has saved of this moment, unless that would drop a change made here.
pub fn Version.following(self, kept: Kept) -> Version {
  claim @work == @base or result.work == @work
  claim result.is_behind(kept) == (@is_behind(kept) and @work != @base)

  latest = kept.latest(@work.source) else return self
  if @work == @base or @work == latest { Version.of(latest) } else { self }
}
