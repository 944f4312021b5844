// What accepting a chain does, and the verdict that the page gives it.
import ./measures {
  chain_counted_wait, chain_gains, chain_losses, chain_meters, chain_wait, strands_a_rider,
}
import ./study { Study }

// The changes are new minus old, so a saving is negative. `counted_wait` is what the chain adds to
// a blend's change in waiting.
pub type Effect {
  pub readonly stranded: Size,
  pub readonly picked_up: Size,
  pub readonly wait_change: Int?,
  pub readonly counted_wait: Int,
  pub readonly meters_change: Int,
}
  // A stranded rider's wait has no end, so there's no figure that anyone could show as a saving.
  claim (@wait_change is none) == (@stranded > 0)
  claim if @wait_change is some(change) { @counted_wait == change } else { @counted_wait >= 0 }

pub fn Effect.of(study: Study, chain: Size) -> Effect {
  claim (result.stranded > 0) == strands_a_rider(study, chain)
  claim result.stranded == chain_losses(study, chain)
  claim result.picked_up == chain_gains(study, chain)
  claim if result.wait_change is some(change) { change == chain_wait(study, chain) }
  claim result.counted_wait == chain_counted_wait(study, chain)
  claim result.meters_change == chain_meters(study, chain)

  swaps = study.swaps(chain)
  stranded = swaps.count(swap => swap.strands())
  wait = swaps.sum(swap => swap.wait_change() else 0)
  prove wait == chain_wait(study, chain)
  Effect {
    stranded,
    picked_up: swaps.count(swap => swap.picks_up()),
    wait_change: if stranded > 0 { none } else { wait },
    counted_wait: if stranded > 0 { max(wait, 0) } else { wait },
    meters_change: swaps.sum(swap => swap.meters_change()),
  }
}

pub table Verdict | label: Str {
  gain            | "Clear gain"
  pickup          | "Extra pickup"
  trade_off       | "Trade-off"
  neutral         | "No net change"
  loss            | "Clear loss"
  strands         | "Strands a rider"
}

claim every verdict: Verdict {
  (verdict.label == "Strands a rider") == (verdict == :strands)
}

pub fn Effect.verdict(self) -> Verdict {
  claim (result == :strands) == (@stranded > 0)
  claim (result == :pickup) == (@stranded == 0 and @picked_up > 0)
  claim if @wait_change is some(wait) and @picked_up == 0 {
    (least, most) = (min(wait, @meters_change), max(wait, @meters_change))
    (result == :gain) == (least < 0 and most <= 0)
      and (result == :loss) == (least >= 0 and most > 0)
      and (result == :trade_off) == (least < 0 < most)
  }

  wait = @wait_change else return :strands
  if @picked_up > 0 { return :pickup }
  is_better = wait < 0 or @meters_change < 0
  is_worse = wait > 0 or @meters_change > 0
  match (is_better, is_worse) {
    (true, false) => :gain
    (true, true) => :trade_off
    (false, false) => :neutral
    (false, true) => :loss
  }
}

// The chains that are easy to accept, since each is a clear gain or gives one more rider a driver.
pub fn easy_wins(study: Study) -> List<Size> {
  claim every chain in result { not strands_a_rider(study, chain) }
  claim every chain in study.chains() {
    (wait, meters) = (chain_wait(study, chain), chain_meters(study, chain))
    is_win = chain_gains(study, chain) > 0 or (wait <= 0 and meters <= 0 and wait + meters < 0)
    result.has(chain) == (is_win and not strands_a_rider(study, chain))
  }

  study.chains().filter(chain => Effect.of(study, chain).verdict() is :gain | :pickup)
}
